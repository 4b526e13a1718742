// What far-off values cost a user, in bytes.

import floorpack
import random
import ./helpers { bits_of, lengths, moved_lengths }

const marker = 999_999_999.0

fn lengths_after(first: [F64]) -> List<F64> { first + lengths()[first.size..] }

fn with_value_at(positions: [Int], value: F64, take values: List<F64>) -> List<F64> {
  for position in positions { values[position] = value }
  values
}

fn every_tenth(count: Size, first: Int = 0) -> List<Int> {
  List.filled_by(count, i => first + 10 * i)
}

// Also checks that both calls write the same bytes, and that every value comes back.
fn packed_size(values: [F64]) -> Int {
  patterns = bits_of(values)
  bytes = floorpack.pack(values)
  expect floorpack.pack_bits(patterns) == bytes
  expect floorpack.unpack_bits(bytes) == patterns
  bytes.size
}

// Also checks that tight packing is no larger, and that every value comes back from it.
fn size_both_ways(values: [F64]) -> Int {
  (size, tight) = (packed_size(values), floorpack.pack(values, tight: true))
  expect tight.size <= size
  expect floorpack.unpack_bits(tight) == bits_of(values)
  size
}

// Returns the positions of the values that are kept whole, in a list of one scaled block.
fn kept_whole(values: [F64]) -> List<Int> {
  bytes = floorpack.pack(values)
  count = Int(bytes.load_le16(14))
  List.filled_by(count, i => Int(bytes.load_le16(bytes.size - 4 - 10 * (count - i))))
}

test "one far-off value costs ten bytes, wherever it is" {
  far = each(531200.25, marker)
  var values = lengths()
  expect packed_size(values) == 1692
  for i in 0..values.size {
    usual = replace(edit values[i], far)
    expect packed_size(values) == 1702
    values[i] = usual
  }
}

test "one marker costs at most ten bytes in an edited plan too, wherever it is" {
  set_time_limit(120s)
  var values = moved_lengths()
  expect size_both_ways(values) == 4432
  for i in 0..values.size {
    usual = replace(edit values[i], marker)
    expect size_both_ways(values) <= 4442
    values[i] = usual
  }
}

test "markers or NaNs don't stop a block from shrinking, though they fill its sample" {
  positions = [
    0, 50, 83, 121, 149, 176, 220, 227, 264, 301, 350, 363, 406, 425, 474, 511,
    522, 568, 577, 628, 652, 687, 709, 765, 791, 807, 836, 891, 902, 942, 977, 994,
  ]

  expect size_both_ways(with_value_at(positions[..18], marker, lengths())) == 1872
  expect size_both_ways(with_value_at(positions, marker, lengths())) == 2012
  expect size_both_ways(with_value_at(positions, F64.nan(), lengths())) == 2012
  expect size_both_ways(with_value_at(positions, marker, moved_lengths())) <= 4752
}

test "far-off values can be high and low, and among failing ones" {
  expect packed_size(lengths_after([531200.25, 5412345.67, -9999.0, marker, -0.0, F64.nan()]))
    == 1752
}

test "32 far-off values are kept whole, and failing ones don't count toward them" {
  expect packed_size(lengths_after([-9999.0; 32])) == 2012
  expect packed_size(lengths_after([-9999.0, -0.0].repeat(32))) == 2012 + 320
}

test "32 is the limit for far-off values that aren't copies of one marker" {
  below = List.filled_by(33, i => -9999.0 + F64(i))
  expect packed_size(lengths_after(below[..32])) == 2012
  expect packed_size(lengths_after(below)) == 2588
  expect packed_size(lengths_after([marker; 33] + below[..32])) == 2012 + 330
  expect packed_size(lengths_after([marker; 33] + below)) == 2588 + 330
  expect packed_size(lengths_after([marker; 32] + below[..1])) == 2588 + 320
}

test "a marker that occurs more than 32 times still costs ten bytes each time" {
  expect size_both_ways(with_value_at(every_tenth(33), marker, lengths())) == 2022
  expect size_both_ways(with_value_at(every_tenth(100), marker, lengths())) == 2692
}

test "so does a low one, while that pays" {
  expect size_both_ways(with_value_at(every_tenth(33), -9999.0, lengths())) == 2022
  expect size_both_ways(with_value_at(every_tenth(100), -9999.0, lengths())) == 2588
}

test "markers at both ends don't count toward the 32" {
  var values = with_value_at(every_tenth(40), marker, lengths())
  values = with_value_at(every_tenth(40, first: 1), -9999.0, values)
  values[1023] = 531200.25
  expect size_both_ways(values) == 2502
}

// Also checks that tight packing gives the same bytes.
fn size_either_way(values: [F64]) -> Int {
  expect floorpack.pack(values, tight: true) == floorpack.pack(values)
  packed_size(values)
}

test "a marker counts toward the 32 if it occurs 32 times or fewer" {
  expect size_either_way(lengths_after([marker; 20] + [-9999.0; 20])) == 2788
  expect size_either_way(lengths_after([marker; 33] + [-9999.0; 20])) == 2222
}

test "a marker counts toward the 32 if it isn't the highest or lowest value" {
  expect size_either_way(lengths_after([531200.25; 40])) == 2092
  expect size_either_way(lengths_after([531200.25; 40] + [marker])) == 3366
}

test "markers cost ten bytes each in a short block too" {
  expect size_either_way(lengths_after([marker; 20])[..100]) == 420
  expect size_either_way(lengths_after([marker; 33])[..100]) == 508
}

test "a block that's half map coordinates needs wide offsets" {
  expect size_either_way(lengths()[..512] + lengths(origin: 53_120_000)[512..]) == 3356
}

test "values are kept whole only while that pays" {
  expect packed_size(lengths_after([90.0; 12])) == 1812
  expect packed_size(lengths_after([90.0; 13])) == 1820
}

test "equal values and a marker need no offsets" {
  expect packed_size([2.4].repeat(1023) + [marker]) == 38
}

test "a zero is far off among eastings" {
  var eastings = lengths(origin: 53_120_000)
  eastings[7] = 0.0
  expect packed_size(eastings) == 1702
}

test "a short block isn't stored raw if keeping a value whole is smaller" {
  expect packed_size([4.25, 3.6, 0.9, 2.1, 5.75, 3.05, 1.2, marker]) == 70
  expect packed_size([2.0, 2.0, 3.0]) == 16 + 12 + 10
  expect packed_size([2.0, 3.0, 4.0]) == 16 + 1 + 3 * 8
}

test "of two choices that tie, the one that keeps fewer values whole is taken" {
  // A bit for each of 640 values and 16 patches both take 160 bytes, from two bits down to none.
  expect kept_whole([3.0].repeat(15) + [0.0].repeat(625)).size == 15
  expect kept_whole([3.0].repeat(16) + [0.0].repeat(624)) == []
  expect kept_whole([marker] + [3.0].repeat(16) + [0.0].repeat(623)) == [0]
}

test "if a high value would do as well as a low one, the high one is kept whole" {
  expect kept_whole(lengths_after([-20.0, 70.0])) == [1]
}

test "up to 32 far-off values cost at most ten bytes each" (seed: u32) {
  var rng = random.new(seed)
  (count, spread) = (rng.between(33, 1024), rng.between(1, 1 << rng.below(20)))

  // Integers get no places, whichever are sampled.
  var values = List.filled_by(count, _ => F64(rng.below(spread)))
  usual_size = packed_size(values)
  far_count = rng.between(1, 32)
  for _ in 0..far_count {
    reach = 1 << rng.below(45)
    values[rng.below(count)] = F64(rng.between(-reach, reach))
  }

  expect packed_size(values) <= usual_size + 10 * far_count
}

// This doesn't take the power of ten from the package, so it fails if they sway that.
test "far-off values cost ten bytes each at the places that were typed, in an edited plan too" (
  seed: u32,
) {
  var rng = random.new(seed)
  (places, width, drifted_share) = (rng.below(5), rng.between(8, 20), 0.4 * rng.float())
  var values = List.filled_by(1024, _ => F64.from_decimal(rng.between(1, 1 << width), -places))
  var patch_count = 0
  for edit value in values {
    if not rng.chance(drifted_share) { continue }
    value = F64.from_bits(value.bits() + 1)
    patch_count += 1
  }

  // They're either one marker, or up to 32 values of any size.
  reach = 1 << rng.between(width + 1, 48)
  is_marker = rng.chance(0.5)
  for _ in 0..rng.between(1, if is_marker { 100 } else { 32 }) {
    far = if is_marker { reach } else { rng.between(-reach, reach) }
    values[rng.below(1024)] = F64.from_decimal(far, -places)
    patch_count += 1
  }

  expect packed_size(values) <= 16 + 12 + 128 * width + 10 * patch_count
}

test "the highest or lowest value costs at most ten bytes each time, however often" (seed: u32) {
  var rng = random.new(seed)
  (count, spread) = (rng.between(1, 1024), rng.between(1, 1 << rng.below(20)))
  var values = List.filled_by(count, _ => F64(rng.below(spread)))
  width = u64(spread - 1).bit_width()

  far = F64([1, -1][rng.below(2)] * (spread + rng.below(1 << rng.below(45))))
  for _ in 0..rng.below(1 << rng.below(12)) { values[rng.below(count)] = far }
  offsets_size = 32 * (count.ceil_div(4) * width).ceil_div(64)
  expect packed_size(values) <= 16 + 12 + offsets_size + 10 * values.count(value => value == far)
}

test "no choice of values to keep whole makes a short block smaller" (seed: u32) {
  var rng = random.new(seed)
  count = rng.between(1, 10)
  integers = List.filled_by(count, _ => rng.between(-1, 1) * rng.below(1 << (11 * rng.below(5))))

  var least = 1 + 8 * count
  for choice in 0..1 << count {
    var rest = List<Int>()
    for i, integer in integers {
      if (choice >> i) & 1 == 0 { rest.push(integer) }
    }

    width = u64((rest.max() else 0) - (rest.min() else 0)).bit_width()
    offsets_size = 32 * (count.ceil_div(4) * width).ceil_div(64)
    least = min(least, 12 + offsets_size + 10 * (count - rest.size))
  }

  expect packed_size(integers.map(integer => F64(integer))) == 16 + least
}
