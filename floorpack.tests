import random
import sim
import ./tests/helpers { bits_of, reseal }

// Returns a scaled block with two patches, and then a short raw one.
fn packed_sample() -> List<u8> {
  var values = List.filled_by(1024, i => if i % 3 == 0 { 2.4 } else { 2.5 })
  (values[7], values[1023]) = (-0.0, F64.nan())
  pack(values + [1.0 / 3.0, F64.infinity()])
}

test "any values come back" (values: List<F64>) {
  expect bits_of(unpack(pack(values))) == bits_of(values)
}

test "any bit patterns come back" (patterns: List<u64>) {
  expect unpack_bits(pack_bits(patterns)) == patterns
}

test "a NaN keeps its sign and payload, in a patch and in a raw block" {
  nans: List<u64> = [
    0x7ff0_0000_0000_0001, 0x7ff8_0000_0000_0000, 0xfff8_0000_0000_0000, 0xffff_ffff_ffff_ffff,
  ]
  among_dimensions = nans + bits_of([2.4; 100])
  expect pack_bits(nans).size == 16 + 1 + 4 * 8
  expect pack_bits(among_dimensions).size == 16 + 12 + 4 * 10

  patterns = each(nans, among_dimensions)
  expect unpack_bits(pack_bits(patterns)) == patterns
  expect unpack(pack_bits(patterns))[..4].all(value => value.is_nan())
}

test "only the calls for bit patterns return a NaN's sign and payload" {
  patterns = [F64(1.5).bits(), 0xfff8_0000_0000_1234, F64(2.5).bits()]
  bytes = pack_bits(patterns)
  expect bytes.size == 41
  expect unpack_bits(bytes) == patterns and unpack_range_bits(bytes, 1, 2) == patterns[1..]
  expect unpack(bytes)[1].bits() == 0x7ff8_0000_0000_0000
  expect unpack_range(bytes, 1, 2)[0].bits() == 0x7ff8_0000_0000_0000
}

test "values and their bit patterns pack alike" {
  bytes = packed_sample()
  expect unpack_bits(bytes) == bits_of(unpack(bytes))
  expect pack_bits(unpack_bits(bytes)) == bytes
}

test "dimensions and special values come back, at the edges of rows and blocks" {
  count = each(0, 1, 2, 3, 4, 5, 31, 33, 1023, 1024, 1025, 2048, 2051)
  specials = [-0.0, F64.nan(), F64.infinity(), -F64.infinity(), F64.max_value(), F64.from_bits(1)]
  var rng = random.new(count)
  values = List.filled_by(count, i => {
    if i % 31 == 0 { specials[i % specials.size] } else { F64(rng.between(-900, 900)) / 100.0 }
  })

  expect bits_of(unpack(pack(values))) == bits_of(values)
}

test "a short last block is patched at its own positions only" {
  var values = [2.4; 1030]
  (values[10], values[1026]) = (-0.0, -0.0)
  expect bits_of(unpack(pack(values))) == bits_of(values)
}

test "a block of dimensions under 50 m shrinks to less than a quarter" (seed: u32) {
  var rng = random.new(seed)
  var values = List.filled_by(1024, _ => F64.from_decimal(rng.below(5000), -2))
  for _ in 0..20 { values[rng.below(1024)] = 50.0 * rng.float() }
  expect pack(values).size < 8 * 1024 / 4
}

test "33 windows shrink to less than a quarter, as 32 and 34 do" {
  var values = List<F64>()
  for i in 0..each(32, 33, 34) {
    (x, y) = (F64.from_decimal(i * 137 % 5000, -2), F64.from_decimal(i * 291 % 5000, -2))
    (storey, width) = (F64(i % 4), F64.from_decimal(60 + i * 7 % 90, -2))
    values.extend([storey, x, y, width])
  }

  expect pack(values).size < 8 * values.size / 4
}

test "noise grows by one byte for each block" {
  var rng = random.new(5)
  noise = List.filled_by(2500, _ => F64.from_bits(rng.next()))
  expect pack(noise).size == 8 * 2500 + 3 + 16
  expect bits_of(unpack(pack(noise))) == bits_of(noise)
}

test "a packed archive doesn't keep room for its unpacked size" {
  var bytes = pack(List.filled_by(2_100_000, i => F64(i % 5000) / 100.0))

  // Only a list that's full has to move in order to grow.
  expect sim.bytes_allocated(() => bytes.push(0)) > 0
}

test "data that's cut short anywhere is refused" {
  bytes = packed_sample()
  for size in 0..bytes.size { expect unpack(bytes[..size]) fails :truncated }
}

test "data with any one bit flipped is refused" {
  var bytes = packed_sample()
  for bit in 0..8 * bytes.size {
    bytes[bit / 8] ^= u8(1) << (bit % 8)
    expect unpack(bytes) fails _
    bytes[bit / 8] ^= u8(1) << (bit % 8)
  }
}

test "a refusal says what's wrong" {
  bytes = packed_sample()
  expect unpack("a floor plan") fails :not_packed_data
  expect unpack(concat([bytes[..3], [0], bytes[4..]])) fails :unknown_version(0)
  expect unpack(concat([bytes[..3], [3], bytes[4..]])) fails :unknown_version(3)
  expect unpack(concat([bytes[..3], [2], bytes[4..]])) fails :wrong_checksum
  expect unpack(concat([bytes[..12], [23], bytes[13..]])) fails :malformed_block(12)
  expect unpack(concat([bytes[..12], [2], bytes[13..]])) fails :wrong_checksum
  expect unpack(pack([]) + [0]) fails :trailing_bytes(16)
  expect "{Refusal.malformed_block(12)}" == "the block at byte 12 is malformed"
}

test "a forged count is refused before memory is set aside for it" {
  var bytes = pack([2.4; 1024])
  bytes.store_le64(4, each(u64(1025), 1 << 40, 1 << 56, 1 << 63, u64.max_value()))
  reseal(edit bytes)
  expect unpack(bytes) fails :truncated
}

// Returns ten thousand equal values, which take very few bytes, in this version of the format.
fn dense_sample(version: u8) -> List<u8> {
  bytes = if version == 1 {
    pack([2.4].repeat(10_000))
  } else {
    pack([1.1 + 2.2].repeat(10_000), tight: true)
  }

  expect bytes[3] == version
  bytes
}

test "damaged data can't ask for more than sixteen times its size in memory" {
  var bytes = dense_sample(version: each(1, 2))
  bytes.store_le64(4, u64(each(2 * bytes.size, 2 * bytes.size + 1, 10_001, 1 << 40)))
  expect unpack(bytes) fails _
  expect sim.bytes_allocated(() => {
    _ = unpack(bytes) catch _ {}
  }) <= 16 * bytes.size
}

test "damage is reported before a count that's over the limit" {
  var bytes = packed_sample()
  bytes[30] ^= 1
  expect unpack(bytes, max_values: 5) fails :wrong_checksum
  expect unpack_bits(bytes, max_values: 5) fails :wrong_checksum
}

test "a caller can limit the number of values" {
  bytes = packed_sample()
  expect unpack(bytes, max_values: 1026).size == 1026
  expect unpack_bits(bytes, max_values: 1026).size == 1026

  max_values = each(0, 1025)
  expect unpack(bytes, max_values) fails :too_many_values(1026)
  expect unpack_bits(bytes, max_values) fails :too_many_values(1026)
  expect unpack(pack([]), max_values).is_empty() and unpack_bits(pack([]), max_values).is_empty()
}

test "data that's over the limit is refused before memory is set aside for it" {
  bytes = dense_sample(version: each(1, 2))
  expect sim.bytes_allocated(() => {
    expect unpack(bytes, max_values: 9999) fails :too_many_values(10_000)
    expect unpack_bits(bytes, max_values: 9999) fails :too_many_values(10_000)
  }) < 1000
}
