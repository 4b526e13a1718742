import random
import ./sampling
import /tests/helpers { bits_of }

fn packed_block(values: [F64]) -> List<u8> {
  var packer = Packer(), output = List<u8>()
  packer.pack(values, sampling.first_choice(values), [], edit output)
  output
}

fn comes_back(bytes: [u8], values: [F64]) -> Bool {
  block = parse(bytes, values.size)
  var unpacked = List.filled(values.size, 77.0)
  block.unpack(edit unpacked)
  var appended: List<u64> = [77]
  block.append_to(edit appended)

  patterns = bits_of(values)
  block.byte_size == bytes.size
    and bits_of(unpacked) == patterns
    and appended[0] == 77
    and appended[1..] == patterns
}

// Returns a scaled block with no offsets, whose patches all hold zero.
fn forged(places: u8 = 0, width: u8 = 0, base: Int = 0, positions: [u16] = []) -> List<u8> {
  var bytes: List<u8> = [places, width]
  bytes.put_le16(u16(positions.size))
  bytes.put_le_i64(base)
  for position in positions {
    bytes.put_le16(position)
    bytes.put_le64(0)
  }

  bytes
}

test "a scaled block, worked by hand" {
  values = [2.5, 2.57, -0.0, 2.51, 2.53, 2.5, 2.52, 2.56]
  expected = concat([
    [2, 3, 1, 0],
    u64(250).le_bytes(),
    u64(0b011_000).le_bytes(),
    u64(0b000_111).le_bytes(),
    u64(0b010_000).le_bytes(),
    u64(0b110_001).le_bytes(),
    [2, 0],
    u64(1 << 63).le_bytes(),
  ])

  expect packed_block(values) == expected
  expect comes_back(expected, values)
}

test "a raw block, worked by hand" {
  expect packed_block([1.0]) == [255, 0, 0, 0, 0, 0, 0, 0xf0, 0x3f]
  expect comes_back(packed_block([1.0]), [1.0])
}

test "equal values need only a header" {
  values = [2.4; capacity]
  expect packed_block(values) == forged(places: 1, base: 24)
  expect comes_back(packed_block(values), values)
}

test "a block turns raw just when its patches stop paying" {
  var values = [3.0; capacity]
  for failing_count in 1..=capacity {
    values[capacity - failing_count] = -0.0
    bytes = packed_block(values)
    expect bytes.size == min(12 + 10 * failing_count, 8193)
    expect comes_back(bytes, values)
  }
}

test "the widest offsets come back" {
  var rng = random.new(3)
  limit = decimals.max_integer
  var values = List.filled_by(capacity, _ => F64(rng.between(-limit, limit)))
  (values[5], values[6]) = (F64(-limit), F64(limit))
  bytes = packed_block(values)
  expect bytes[..4] == [0, 52, 0, 0]
  expect comes_back(bytes, values)
}

test "a short block gets no patches from the block before it" {
  var packer = Packer(), output = List<u8>()
  packer.pack([F64.nan(); capacity], 0, [], edit output)
  output.clear()

  values = [1.5, 1.5, F64.infinity(), 1.5, 1.5]
  packer.pack(values, 1, [], edit output)
  expect output.size == 22
  expect comes_back(output, values)
}

test "each field is accepted up to its limit, and refused past it" {
  limit = decimals.max_integer
  expect parse(forged(places: 22, base: each(limit, -limit), positions: [0, 1, 2]), 3).byte_size
    == 42
  expect parse(forged(places: each(23, 254)), 3) fails :malformed
  expect parse(forged(width: each(53, 255)), 3) fails :malformed
  expect parse(forged(base: each(limit + 1, -limit - 1, Int.min_value())), 3) fails :malformed
  expect parse(forged(positions: [0, 1, 2, 3]), 3) fails :malformed
  expect parse(forged(positions: [3]), 3) fails :malformed
  expect parse(forged(positions: [1, 1]), 3) fails :malformed
  expect parse(forged(positions: [2, 1]), 3) fails :malformed
}
