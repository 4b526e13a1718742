// Compares the package with a slow reader that's written from the format's description, and shares
// none of its code.

import crc
import floorpack
import random
import ./samples { any_run }

// Reads a little-endian number of `size` bytes, and moves past it.
fn read_number(bytes: [u8], edit at: Int, size: Int) -> u64? {
  var number = u64(0)
  for i in 0..size { number |= u64(try bytes.get(at + i)) << (8 * i) }
  at += size
  number
}

fn read_block(bytes: [u8], edit at: Int, count: Int) -> List<u64>? {
  var patterns = List<u64>()
  places = Int(try read_number(bytes, edit at, 1))
  if places == 255 {
    for _ in 0..count { patterns.push(try read_number(bytes, edit at, 8)) }
    return patterns
  }

  width = Int(try read_number(bytes, edit at, 1))
  patch_count = Int(try read_number(bytes, edit at, 2))
  base = Int.wrap(try read_number(bytes, edit at, 8))
  if places > 22 or width > 52 or base <= -(1 << 51) or base >= 1 << 51 { return none }

  var stripes = 0
  for i in 0..count {
    var offset = 0
    for bit in 0..width {
      place = i / 4 * width + bit
      stripes = max(stripes, place / 64 + 1)
      byte = try bytes.get(at + place / 64 * 32 + i % 4 * 8 + place % 64 / 8)
      offset += Int((byte >> (place % 8)) & 1) << bit
    }

    patterns.push(F64.from_decimal(base + offset, -places).bits())
  }

  at += 32 * stripes
  if at > bytes.size { return none }

  var previous = -1
  for _ in 0..patch_count {
    position = Int(try read_number(bytes, edit at, 2))
    if position <= previous or position >= count { return none }
    patterns[position] = try read_number(bytes, edit at, 8)
    previous = position
  }

  patterns
}

fn plain_unpack(bytes: [u8]) -> List<u64>? {
  if not bytes.starts_with(['F', 'P', 'K', 1]) { return none }
  var at = 4, patterns = List<u64>()
  count = try Int.of(try read_number(bytes, edit at, 8))
  while patterns.size < count {
    patterns.append(try read_block(bytes, edit at, min(1024, count - patterns.size)))
  }

  if bytes[at..] != crc.crc32c(0, bytes[..at]).le_bytes() { return none }
  patterns
}

test "both readers restore what was packed" (seed: u32) {
  var rng = random.new(seed)
  patterns = any_run(edit rng, 1024) + any_run(edit rng, seed % 100)
  bytes = floorpack.pack_bits(patterns)
  expect floorpack.unpack_bits(bytes) == patterns
  expect plain_unpack(bytes) == patterns
}

// The checksum stops almost all random damage, so this corrects it to reach the code behind it.
fn compare_on_forged_data(seed: u32) {
  var rng = random.new(seed)
  original = floorpack.pack_bits(any_run(edit rng, 20 + seed % 30))
  end = original.size - 4
  for _ in 0..20 {
    var bytes = copy original
    bytes[rng.below(end)] ^= u8(1) << rng.below(8)
    bytes.store_le32(end, crc.crc32c(0, bytes[..end]))
    if plain_unpack(bytes) is some(patterns) {
      expect floorpack.unpack_bits(bytes) == patterns
    } else {
      expect floorpack.unpack_bits(bytes) fails _
    }
  }
}

test "both readers accept the same forged data, and read it alike" (seed: u32) {
  compare_on_forged_data(seed)
}

test "both readers refuse a block whose padding runs past the end" {
  compare_on_forged_data(4274124664)
}
