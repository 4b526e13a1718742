// Says which bytes are a block, and what they mean. Both directions are proved against this.

part of blocks

pub spec fn starts_with_block(input: [u8], count: Count) -> Bool {
  size_of(input, count) <= input.size and is_block(input[..size_of(input, count)], count)
}

pub spec fn is_block_of(bytes: [u8], patterns: [u64]) -> Bool {
  1 <= patterns.size <= capacity
    and is_block(bytes, patterns.size)
    and patterns_of(bytes, patterns.size) == patterns
}

// The size that's given by the header that the input starts with.
pub spec fn size_of(input: [u8], count: Count) -> Int {
  opaque

  claim result >= 1

  if u8_at(input, 0) == 255 { return 1 + 8 * count }
  patches_at(input, count) + 10 * u16_at(input, 2)
}

pub spec fn is_block(bytes: [u8], count: Count) -> Bool {
  opaque

  if bytes.size != size_of(bytes, count) { return false }
  if bytes[0] == 255 { return true }
  bytes[0] <= 22
    and bytes[1] <= 52
    and u16_at(bytes, 2) <= count
    and -(1 << 51) < Int.wrap(u64_at(bytes, 4)) < 1 << 51
    and are_patches(bytes[patches_at(bytes, count)..], count)
}

// The bit patterns of a block's values.
pub spec fn patterns_of(bytes: [u8], count: Count) -> [u64] {
  opaque

  claim result.size == count
  claim every i in 0..count { result[i] == pattern_at(bytes, count, i) }

  range_list(0, count).map(i => pattern_at(bytes, count, i))
}

spec fn pattern_at(bytes: [u8], count: Count, i: Int) -> u64 {
  if not is_block(bytes, count) { return 0 }
  if bytes[0] == 255 { return u64_at(bytes[1..], 8 * i) }

  packed = bytes[12..patches_at(bytes, count)]
  patches = bytes[patches_at(bytes, count)..]
  scaled = scaled_pattern(bytes[0], bytes[1], Int.wrap(u64_at(bytes, 4)), packed, i)
  patched(scaled, i, patches, patches.size / 10)
}

spec fn scaled_pattern(places: Places, width: Width, base: Integer, packed: [u8], i: Int) -> u64 {
  decimals.decimal(base + offsets.offset_at(packed, width, i), places).bits()
}

// The pattern at position i, once the first `applied` patches have been.
spec fn patched(unpatched: u64, i: Int, patches: [u8], applied: Int) -> u64 {
  decreases applied

  if applied <= 0 { return unpatched }
  if position_of(patches, applied - 1) == i { return pattern_in(patches, applied - 1) }
  patched(unpatched, i, patches, applied - 1)
}

spec fn are_patches(patches: [u8], count: Int) -> Bool {
  every k in 0..patches.size / 10 { is_in_place(patches, k, count) }
}

spec fn is_in_place(patches: [u8], k: Int, count: Int) -> Bool {
  position_of(patches, k) < count
    and (k == 0 or position_of(patches, k - 1) < position_of(patches, k))
}

spec fn position_of(patches: [u8], k: Int) -> Int { u16_at(patches, 10 * k) }
spec fn pattern_in(patches: [u8], k: Int) -> u64 { u64_at(patches, 10 * k + 2) }

// Each of four lanes has a quarter of the offsets, in whole words of 8 bytes.
spec fn patches_at(bytes: [u8], count: Count) -> Int {
  claim result >= 12

  12 + ((count + 3) / 4 * u8_at(bytes, 1) + 63) / 64 * 32
}

spec fn u8_at(bytes: [u8], at: Int) -> u8 { bytes.get(at) else 0 }

spec fn u16_at(bytes: [u8], at: Int) -> u16 {
  if 0 <= at <= bytes.size - 2 { bytes[at..at + 2].load_le16(0) } else { 0 }
}

spec fn u64_at(bytes: [u8], at: Int) -> u64 {
  if 0 <= at <= bytes.size - 8 { bytes[at..at + 8].load_le64(0) } else { 0 }
}
