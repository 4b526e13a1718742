// Compares the package with a slow reader that's written from the format's description, and shares
// none of its code.

import crc
import floorpack
import random
import ./samples { any_run, drifted_run }
import ./helpers { reseal }

// Reads a little-endian number of `size` bytes, and moves past it.
fn read_number(bytes: [u8], edit at: Int, size: Int) -> u64? {
  var number = u64(0)
  for i in 0..size { number |= u64(try bytes.get(at + i)) << (8 * i) }
  at += size
  number
}

fn read_offsets(bytes: [u8], edit at: Int, count: Int, width: Int) -> List<Int>? {
  var offsets = List<Int>(), stripes = 0
  for i in 0..count {
    var offset = 0
    for bit in 0..width {
      place = i / 4 * width + bit
      stripes = max(stripes, place / 64 + 1)
      byte = try bytes.get(at + place / 64 * 32 + i % 4 * 8 + place % 64 / 8)
      offset += Int((byte >> (place % 8)) & 1) << bit
    }

    offsets.push(offset)
  }

  at += 32 * stripes
  if at > bytes.size { return none }
  offsets
}

fn read_block(bytes: [u8], edit at: Int, count: Int) -> List<u64>? {
  var patterns = List<u64>()
  places = Int(try read_number(bytes, edit at, 1))
  if places == 255 {
    for _ in 0..count { patterns.push(try read_number(bytes, edit at, 8)) }
    return patterns
  }

  width = Int(try read_number(bytes, edit at, 1))
  patch_count = Int(try read_number(bytes, edit at, 2))
  base = Int.wrap(try read_number(bytes, edit at, 8))
  if places > 22 or width > 52 or base <= -(1 << 51) or base >= 1 << 51 { return none }

  for offset in try read_offsets(bytes, edit at, count, width) {
    patterns.push(F64.from_decimal(base + offset, -places).bits())
  }

  var previous = -1
  for _ in 0..patch_count {
    position = Int(try read_number(bytes, edit at, 2))
    if position <= previous or position >= count { return none }
    patterns[position] = try read_number(bytes, edit at, 8)
    previous = position
  }

  patterns
}

fn read_drifted_block(bytes: [u8], edit at: Int, count: Int) -> List<u64>? {
  width = Int(try bytes.get(at + 1))
  if width > 16 { return none }
  at += 2
  numbers = try read_offsets(bytes, edit at, count, width)
  inner = try read_block(bytes, edit at, count)
  List.filled_by(count, i => inner[i] +% u64.wrap(numbers[i] - 2.pow(width) / 2))
}

fn plain_unpack(bytes: [u8]) -> List<u64>? {
  ['F', 'P', 'K', version, ..] = bytes else return none
  if version is not 1 | 2 { return none }
  var at = 4, patterns = List<u64>()
  count = try Int.of(try read_number(bytes, edit at, 8))
  while patterns.size < count {
    next_count = min(1024, count - patterns.size)
    if version == 2 and bytes.get(at) == 254 {
      patterns.append(try read_drifted_block(bytes, edit at, next_count))
    } else {
      patterns.append(try read_block(bytes, edit at, next_count))
    }
  }

  if bytes[at..] != crc.crc32c(0, bytes[..at]).le_bytes() { return none }
  patterns
}

test "both readers restore what was packed" (seed: u32) {
  var rng = random.new(seed)
  patterns = any_run(edit rng, 1024) + any_run(edit rng, seed % 100)
  bytes = floorpack.pack_bits(patterns)
  expect floorpack.unpack_bits(bytes) == patterns
  expect plain_unpack(bytes) == patterns
}

fn compare_on_forged_data(seed: u32) {
  var rng = random.new(seed)
  original = floorpack.pack_bits(any_run(edit rng, 20 + seed % 30))
  compare_on_forgeries_of(original, edit rng)
}

// The checksum stops almost all random damage, so this corrects it to reach the code behind it.
fn compare_on_forgeries_of(original: [u8], edit rng: random.Rng) {
  for _ in 0..20 {
    var bytes = copy original
    bytes[rng.below(bytes.size - 4)] ^= u8(1) << rng.below(8)
    reseal(edit bytes)
    if plain_unpack(bytes) is some(patterns) {
      expect floorpack.unpack_bits(bytes) == patterns
    } else {
      expect floorpack.unpack_bits(bytes) fails _
    }
  }
}

test "both readers accept the same forged data, and read it alike" (seed: u32) {
  compare_on_forged_data(seed)
}

test "both readers refuse a block whose padding runs past the end" {
  compare_on_forged_data(4274124664)
}

test "both readers give any drifts the same meaning, before any block" (seed: u32) {
  var rng = random.new(seed)
  (count, width) = (rng.between(1, 100), rng.between(0, 16))
  ordinary = floorpack.pack_bits(any_run(edit rng, count))
  drifts = List.filled_by(32 * (count.ceil_div(4) * width).ceil_div(64), _ => u8(rng.below(256)))
  var bytes =
    concat(["FPK", [2], ordinary[4..12], [254, u8(width)], drifts, ordinary[12..ordinary.size - 4]])
  bytes.put_le32(crc.crc32c(0, bytes))

  expect plain_unpack(bytes) == floorpack.unpack_bits(bytes)
  compare_on_forgeries_of(bytes, edit rng)
}

test "both readers restore what was packed tightly, and agree on its forgeries" (seed: u32) {
  var rng = random.new(seed)
  patterns = drifted_run(edit rng, 1024) + drifted_run(edit rng, rng.between(1, 100))
  bytes = floorpack.pack_bits(patterns, tight: true)
  expect floorpack.unpack_bits(bytes) == patterns
  expect plain_unpack(bytes) == patterns
  compare_on_forgeries_of(floorpack.pack_bits(patterns[1024..], tight: true), edit rng)
}
