// Why a block's code follows its format.

part of blocks

// What a checked block's value is, before any patch.
spec fn Contents.unpatched(self, i: Int) -> u64 {
  opaque

  match self {
    :raw(bytes) => u64_at(bytes, 8 * i)
    :scaled(Scaled { places, width, base, packed, .. }) =>
      scaled_pattern(places, width, base, packed, i)
  }
}

spec fn Contents.patches(self) -> [u8] {
  if self is :scaled(scaled) { scaled.patches } else { [] }
}

// What `Integers.scale` leaves, for these patterns.
spec fn describes(integers: Integers, summary: Summary, places: Places, patterns: [u64]) -> Bool {
  patterns.size <= capacity
    and integers.has_flags_for(patterns.size)
    and summary.patch_count == integers.flag_count(patterns.size.ceil_div(64))
    and every i in 0..patterns.size {
      decimals.stands_for(integers.numbers[i], patterns[i], places)
        and summary.covers(integers.numbers[i])
    }
}

spec fn has_header(bytes: [u8], places: Places, width: Width, summary: Summary) -> Bool {
  u8_at(bytes, 0) == places
    and u8_at(bytes, 1) == width
    and u16_at(bytes, 2) == summary.patch_count
    and Int.wrap(u64_at(bytes, 4)) == summary.smallest
}

proof fn offsets_fit(integers: Integers, summary: Summary, places: Places, patterns: [u64]) {
  require describes(integers, summary, places, patterns)

  claim every i in 0..patterns.size.round_up(16) {
    decimals.offset_of(integers.numbers[i], summary.smallest) < 1 << summary.width()
  }
}

proof fn raw_block_is_read(bytes: [u8], patterns: [u64]) {
  require 1 <= patterns.size <= capacity, bytes.size == 1 + 8 * patterns.size, bytes[0] == raw_tag
  require every i in 0..patterns.size { has_le64(bytes[1..], 8 * i, patterns[i]) }

  claim is_block_of(bytes, patterns)
}

proof fn scaled_block_is_read(
  bytes: [u8],
  integers: Integers,
  summary: Summary,
  places: Places,
  patterns: [u64],
) {
  require patterns.size >= 1, describes(integers, summary, places, patterns)

  spec (count, width) = (patterns.size, summary.width())

  require bytes.size == scaled_size(count, width, summary.patch_count)

  spec patches_start = scaled_header_size + offsets.packed_size(count, width)
  spec (packed, patches) = (bytes[scaled_header_size..patches_start], bytes[patches_start..])

  require has_header(bytes[..scaled_header_size], places, width, summary)
  require every i in 0..count {
    offsets.offset_at(packed, width, i) == decimals.offset_of(integers.numbers[i], summary.smallest)
  }

  require has_patches_for(patches, integers, patterns)

  claim is_block_of(bytes, patterns)

  prove has_header(bytes, places, width, summary)
  positions_rise(patches, count, summary.patch_count)
  prove every i in 0..count { pattern_at(bytes, count, i) == patterns[i] } by {
    spec scaled = scaled_pattern(places, width, summary.smallest, packed, i)
    unfold decimals.stands_for(integers.numbers[i], patterns[i], places)
    patching_restores(scaled, i, patches, summary.patch_count, patterns)
  }
}
