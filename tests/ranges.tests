// Unpacks parts of lists, and compares them with what was packed there.

import floorpack { Refusal, pack, pack_bits, unpack_bits, unpack_range, unpack_range_bits }
import random
import sim
import ./samples { any_run, drifted_run }
import ./helpers { bits_of, lengths, moved_lengths, refusal_of, reseal }

// Both calls have to give this refusal, or both have to succeed if it's none.
fn expect_refusal(bytes: [u8], start: Int, count: Int, expected: Refusal?) {
  expect refusal_of(() => unpack_range(bytes, start, count).size) == expected
  expect refusal_of(() => unpack_range_bits(bytes, start, count).size) == expected
}

test "a range may be the start of a list, its end or all of it" {
  bytes = pack(lengths(3000))
  expect unpack_range(bytes, 0, 3) == [0.0, 1.37, 2.74]
  expect unpack_range(bytes, 2999, 1) == [8.63]
  expect unpack_range(bytes, 0, 3000) == lengths(3000)
}

test "a range may cross from one block to the next" {
  expect unpack_range(pack(lengths(3000)), 1022, 4) == [0.14, 1.51, 2.88, 4.25]
}

test "a count of 0 gives no values, at any start up to the length" {
  (length, start) = each((3000, 0), (3000, 1024), (3000, 3000), (2048, 2048), (0, 0))
  bytes = pack(lengths(length))
  expect unpack_range(bytes, start, 0).is_empty() and unpack_range_bits(bytes, start, 0).is_empty()
}

test "a range that runs past the end is refused, with the list's length" {
  bytes = pack(lengths(3000))
  expect_refusal(bytes, 2999, 2, :outside_list(3000))
  expect_refusal(bytes, 3001, 0, :outside_list(3000))
  expect_refusal(pack([]), 0, 1, :outside_list(0))
  expect "{Refusal.outside_list(3000)}" == "the range is outside the list, whose length is 3000"
}

test "the largest start and count are refused, and so are negative ones" {
  bytes = pack(lengths(3000))
  wild = each(Int.max_value(), 1 << 56, -1, Int.min_value())
  other = each(Int.max_value(), 0, 1, 3000, -1, Int.min_value())
  expect_refusal(bytes, wild, other, :outside_list(3000))
  expect_refusal(bytes, other, wild, :outside_list(3000))
}

test "negative zero and a NaN keep their bits, and stay out of the range after them" {
  nan = u64(0xfff8_0000_0000_1234)
  var patterns = bits_of(lengths(3000))
  (patterns[1500], patterns[1501]) = (1 << 63, nan)
  bytes = pack_bits(patterns)
  expect unpack_range_bits(bytes, 1499, 4) == [F64(3.63).bits(), 1 << 63, nan, F64(7.74).bits()]
  expect unpack_range_bits(bytes, 1502, 1) == [F64(7.74).bits()]
  expect bits_of(unpack_range(bytes, 1499, 4)) == bits_of([3.63, -0.0, F64.nan(), 7.74])
}

test "a range may cover scaled, drifted and raw blocks" {
  var rng = random.new(1)
  patterns = bits_of(lengths() + moved_lengths()) + List.filled_by(1024, _ => rng.next())
  tight = each(true, false)
  bytes = pack_bits(patterns, tight)
  expect bytes[3] == if tight { 2 } else { 1 }
  expect unpack_range_bits(bytes, 1000, 1100) == patterns[1000..2100]
}

test "a range may begin and end on either side of a block's edge" {
  values = lengths(2050)
  bytes = pack(values)
  edges = [0, 1, 1023, 1024, 1025, 2047, 2048, 2049, 2050]
  for i, start in edges {
    for end in edges[i..] {
      expect unpack_range(bytes, start, end - start) == values[start..end]
    }
  }
}

test "any range of any list has what was packed there" (seed: u32, tight: Bool) {
  var rng = random.new(seed)
  patterns = drifted_run(edit rng, 1024) + any_run(edit rng, rng.below(1200))
  bytes = pack_bits(patterns, tight)
  start = rng.between(0, patterns.size)
  count = rng.between(0, patterns.size - start)
  expected = patterns[start..start + count]
  expect unpack_range_bits(bytes, start, count) == expected
  expect bits_of(unpack_range(bytes, start, count)) == bits_of(expected.map(F64.from_bits))
}

test "the last value is refused if the first block is damaged" {
  var bytes = pack(lengths(3000))
  bytes[1000] ^= 1
  expect_refusal(bytes, 2999, 1, :wrong_checksum)
}

// Returns three blocks with patches, in few enough bytes to damage each.
fn small_sample(tight: Bool) -> List<u8> {
  pack(
    List.filled_by(2050, i => if i % 700 == 0 { -0.0 } else if i < 1024 { 1.1 + 2.2 } else { 2.4 }),
    tight,
  )
}

test "a range is refused if the data is cut short or has a flipped bit, wherever that is" {
  (start, count) = each((1030, 4), (0, 0), (2050, 1))
  var bytes = small_sample(tight: true)
  expect bytes[3] == 2
  for at in 0..bytes.size {
    expect_refusal(bytes[..at], start, count, :truncated)

    bytes[at] ^= u8(1) << (at % 8)
    expected = refusal_of(() => unpack_bits(bytes).size)
    expect expected is not none
    expect_refusal(bytes, start, count, expected)
    bytes[at] ^= u8(1) << (at % 8)
  }
}

test "a range of forged data is refused or read just as the whole is" (seed: u32, tight: Bool) {
  var rng = random.new(seed), bytes = small_sample(tight)
  bytes[rng.between(12, bytes.size - 5)] ^= u8(1) << rng.below(8)
  reseal(edit bytes)
  start = rng.below(2040)
  all = unpack_bits(bytes) catch refusal { return expect_refusal(bytes, start, 10, refusal) }
  expect unpack_range_bits(bytes, start, 10) == all[start..start + 10]
}

test "a range sets aside memory for just its own values" {
  bytes = pack([each(2.4, 1.1 + 2.2)].repeat(100_000), tight: true)
  (start, count) = each((0, 0), (0, 1000), (50_000, 5000), (99_000, 1000))
  expect sim.bytes_allocated(() => { _ = unpack_range(bytes, start, count) }) < 8 * count + 1000
}

test "a range that's refused sets aside no memory for values" {
  var bytes = pack([2.4].repeat(100_000))
  expect sim.bytes_allocated(() => expect_refusal(bytes, 1, 100_000, :outside_list(100_000))) < 1000

  bytes.store_le64(4, 1 << 56)
  expect sim.bytes_allocated(() => expect_refusal(bytes, 0, 1 << 56, :truncated)) < 1000
}
