// Compares the package with a slow writer that takes one value at a time, and shares none of its
// code. The two have to write the same bytes. For tight packing, it takes each block's power of ten
// from the package, and tries every width of drift.

import crc
import floorpack
import random
import ./samples { any_run, drifted_run, run_with_markers, run_with_tails }
import ./helpers { bits_of }

// An integer is none if its value is kept whole.
type Scaled { integers: List<Int?>, base: Int, width: Int, patch_count: Int }

fn integer_of(pattern: u64, places: Int) -> Int? {
  power = F64.from_decimal(1, places)
  limit = (1 << 51) - 1
  integer = try (F64.from_bits(pattern) * power).round_half_even().to_int(-limit, limit)
  if (F64(integer) / power).bits() == pattern { integer } else { none }
}

fn scale(patterns: [u64], places: Int) -> Scaled {
  scaled_from(patterns.map(pattern => integer_of(pattern, places)))
}

fn scaled_from(take integers: List<Int?>) -> Scaled {
  found = integers.filter_map(integer => integer)
  base = found.min() else 0
  width = u64((found.max() else 0) - base).bit_width()
  patch_count = integers.size - found.size
  Scaled { integers, base, width, patch_count }
}

fn word_count(count: Int, width: Int) -> Int { (count.ceil_div(4) * width).ceil_div(64) * 4 }

// Returns the ways to keep values whole at one end, as how many there are, and how many of those
// count toward the 32. The outermost value has this many copies.
fn choices_at_end(copies: Int) -> List<(Int, Int)> {
  few = List.filled_by(33, count => (count, count))
  if copies > 32 { few + List.filled_by(33, count => (copies + count, count)) } else { few }
}

// Tries every way to keep the lowest and highest values whole. Of those that tie, it takes the one
// with the fewest, and then with the fewest low ones.
fn keep_far_values_whole(scaled: Scaled) -> Scaled {
  var ranked = List<(Int, Int)>()
  for position, integer in scaled.integers {
    if integer is some(passing) { ranked.push((passing, position)) }
  }

  ranked.sort()
  low_choices = choices_at_end(ranked.count(((integer, _)) => integer == ranked[0].0))
  high_choices =
    choices_at_end(ranked.count(((integer, _)) => integer == ranked[ranked.size - 1].0))
  var best = (0, 0), best_rank = (Int.max_value(), 0, 0)
  for (low, low_counted) in low_choices {
    for (high, high_counted) in high_choices {
      if low_counted + high_counted > 32 or low + high >= ranked.size { continue }
      width = u64(ranked[ranked.size - 1 - high].0 - ranked[low].0).bit_width()
      size = 8 * word_count(scaled.integers.size, width) + 10 * (low + high)
      if (size, low + high, low) < best_rank {
        (best, best_rank) = ((low, high), (size, low + high, low))
      }
    }
  }

  var integers = copy scaled.integers
  for (_, position) in ranked.first_items(best.0) + ranked.last_items(best.1) {
    integers[position] = none
  }

  scaled_from(integers)
}

fn sample_of(patterns: [u64]) -> List<u64> {
  depths = [
    0, 18, 19, 25, 21, 16, 28, 3, 8, 13, 30, 11, 22, 9, 26, 31,
    10, 24, 1, 20, 12, 15, 5, 29, 23, 7, 4, 27, 6, 14, 17, 2,
  ]
  List.filled_by(32, i => {
    (start, end) = (i * patterns.size / 32, (i + 1) * patterns.size / 32)
    patterns[start + (end - start) * depths[i] / 32]
  })
}

fn first_choice(patterns: [u64]) -> Int {
  sample = sample_of(patterns)
  var best = 0, best_bits = Int.max_value()
  for places in 0..=22 {
    scaled = scale(sample, places)
    bits = 32 * scaled.width + 80 * scaled.patch_count
    if bits < best_bits { (best, best_bits) = (places, bits) }
    if 32 * scaled.width >= best_bits { break }
  }

  best
}

// The first choice stands unless it keeps some value whole, a count of the failing values favors
// another by over three bits for each value, and the block really is smaller there.
fn choose_places(patterns: [u64]) -> Int {
  (first, half) = (first_choice(patterns), patterns.size.ceil_div(2))
  sample = sample_of(patterns.first_items(half)) + sample_of(patterns.last_items(half))
  bits = List.filled_by(23, places => {
    places * (sample.size * 10 / 3) + 80 * scale(sample, places).patch_count
  })

  second = bits.find_min_by(cost => cost) else panic("there are 23")
  if bits[first] - bits[second] <= 3 * sample.size { return first }

  block = ordinary_block(patterns, first)
  keeps_any_whole = block[0] == 255 or block.load_le16(2) > 0
  if keeps_any_whole and ordinary_block(patterns, second).size < block.size {
    second
  } else {
    first
  }
}

fn bit_packed(offsets: [Int], width: Int) -> List<u8> {
  var words = List.filled(word_count(offsets.size, width), u64(0))
  for i, offset in offsets {
    for bit in 0..width {
      place = i / 4 * width + bit
      words[place / 64 * 4 + i % 4] |= ((u64(offset) >> bit) & 1) << (place % 64)
    }
  }

  var bytes = List<u8>()
  for word in words { bytes.put_le64(word) }
  bytes
}

fn scaled_block(patterns: [u64], places: Int) -> List<u8> {
  Scaled { integers, base, width, patch_count } = keep_far_values_whole(scale(patterns, places))
  var bytes: List<u8> = [u8(places), u8(width)]
  bytes.put_le16(u16(patch_count))
  bytes.put_le_i64(base)

  bytes.extend(bit_packed(integers.map(integer => (integer else base) - base), width))
  for position, integer in integers {
    if integer is none {
      bytes.put_le16(u16(position))
      bytes.put_le64(patterns[position])
    }
  }

  bytes
}

fn ordinary_block(patterns: [u64], places: Int) -> List<u8> {
  var raw: List<u8> = [255]
  for pattern in patterns { raw.put_le64(pattern) }
  scaled = scaled_block(patterns, places)
  if scaled.size < raw.size { scaled } else { raw }
}

fn plain_pack(patterns: [u64]) -> List<u8> {
  var bytes: List<u8> = ['F', 'P', 'K', 1]
  bytes.put_le64(u64(patterns.size))
  for block in patterns.chunks(1024) { bytes.extend(ordinary_block(block, choose_places(block))) }

  bytes.put_le32(crc.crc32c(0, bytes))
  bytes
}

fn compare_writers(patterns: [u64]) {
  expect floorpack.pack_bits(patterns) == plain_pack(patterns)

  values = patterns.map(pattern => F64.from_bits(pattern))
  expect floorpack.pack(values) == plain_pack(bits_of(values))
}

test "both writers agree on any bit patterns" (patterns: List<u64>) { compare_writers(patterns) }

test "both writers agree on any values" (values: List<F64>) { compare_writers(bits_of(values)) }

test "both writers agree on a short run of decimals" (seed: u32) {
  var rng = random.new(seed)
  compare_writers(any_run(edit rng, seed % 200))
}

test "both writers agree on a full block, and one after it" (seed: u32) {
  var rng = random.new(seed)
  compare_writers(any_run(edit rng, 1024) + any_run(edit rng, seed % 1025))
}

test "both writers keep the same far-off values whole in a short block" (seed: u32) {
  var rng = random.new(seed)
  compare_writers(run_with_tails(edit rng, rng.between(1, 4 << rng.below(7))))
}

test "both writers keep the same far-off values whole in a full block, and one after it" (
  seed: u32,
) {
  var rng = random.new(seed)
  compare_writers(run_with_tails(edit rng, 1024) + run_with_tails(edit rng, rng.between(1, 1024)))
}

test "both writers keep the same markers whole, however often they occur" (seed: u32) {
  var rng = random.new(seed)
  compare_writers(run_with_markers(edit rng, [1024, rng.between(34, 1024)][rng.below(2)]))
}

test "both writers agree on the walls of a flat" {
  walls = [4.25, 3.6, 0.9, 2.1, 5.75, 3.05, 1.2, 0.12, 2.85, 6.4, 0.762, 1.65].repeat(100)
  others = [F64(4.25).hypot(3.6), 0.1 + 0.2, -0.0, F64.nan()]
  compare_writers(bits_of(others + walls + others))
}

// Returns the value's decimal if its drift is under 2^k, and otherwise the value.
fn imagine(pattern: u64, places: Int, k: Int) -> u64 {
  power = F64.from_decimal(1, places)
  limit = (1 << 51) - 1
  rounded = (F64.from_bits(pattern) * power).round_half_even()
  integer = rounded.to_int(-limit, limit) else return pattern
  decimal = (F64(integer) / power).bits()
  drift = max(decimal, pattern) - min(decimal, pattern)
  if integer != 0 and drift < 1 << k { decimal } else { pattern }
}

fn compare_tight_writers(patterns: [u64]) {
  (ordinary, bytes) = (floorpack.pack_bits(patterns), floorpack.pack_bits(patterns, tight: true))
  expect floorpack.unpack_bits(bytes) == patterns
  expect bytes == ordinary or bytes.size < ordinary.size and bytes[3] == 2

  var at = 12
  for block in patterns.chunks(1024) { at += compare_tight_blocks(block, bytes[at..]) }
  expect at + 4 == bytes.size
}

// Returns the size of the block that the bytes start with.
fn compare_tight_blocks(patterns: [u64], bytes: [u8]) -> Int {
  count = patterns.size
  var places = choose_places(patterns)
  ordinary = ordinary_block(patterns, places)
  if bytes[0] == 254 { places = bytes[2 + 8 * word_count(count, bytes[1])] }

  var choices: List<List<u8>> = [ordinary], bound = Int.max_value()
  for k in 0..=15 {
    imagined = patterns.map(pattern => imagine(pattern, places, k))
    (inner, width) = (ordinary_block(imagined, places), if k == 0 { 0 } else { k + 1 })
    numbers = List.filled_by(count, i => Int.wrap(patterns[i] -% imagined[i]) + 2.pow(width) / 2)
    choices.push(concat([[254, u8(width)], bit_packed(numbers, width), inner]))
    if k > 0 { bound = min(bound, inner.size + (k + 1) * count / 8 + 48) }
  }

  stored = choices.first_where(choice => bytes.starts_with(choice)) else panic("no choice matches")
  expect stored.size <= bound
  expect stored == ordinary or stored.size < ordinary.size
  expect choices.all(choice => stored.size <= choice.size)
  stored.size
}

test "tight packing keeps its bound on any bit patterns" (patterns: List<u64>) {
  compare_tight_writers(patterns)
}

test "tight packing keeps its bound on any values" (values: List<F64>) {
  compare_tight_writers(bits_of(values))
}

test "tight packing keeps its bound in a short block" (seed: u32) {
  var rng = random.new(seed)
  compare_tight_writers(drifted_run(edit rng, rng.between(1, 4 << rng.below(7))))
}

test "tight packing keeps its bound in a full block, and one after it" (seed: u32) {
  var rng = random.new(seed)
  compare_tight_writers(drifted_run(edit rng, 1024) + drifted_run(edit rng, rng.between(1, 1024)))
}

test "tight packing keeps its bound among markers" (seed: u32) {
  var rng = random.new(seed)
  compare_tight_writers(run_with_markers(edit rng, [1024, rng.between(34, 1024)][rng.below(2)]))
}
