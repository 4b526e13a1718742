// Says which bytes are a block that may have drifts, and what they mean. Both directions are proved
// against this.

part of drifts

pub spec fn starts_with_block(input: [u8], count: Count, allows_drift: Bool) -> Bool {
  opaque

  claim if result { size_of(input, count) <= input.size }

  (allows_drift or not has_drifts(input))
    and inner_at(input, count) <= input.size
    and blocks.starts_with_block(inner_of(input, count), count)
}

pub spec fn is_block_of(bytes: [u8], patterns: [u64], allows_drift: Bool) -> Bool {
  1 <= patterns.size <= capacity
    and starts_with_block(bytes, patterns.size, allows_drift)
    and size_of(bytes, patterns.size) == bytes.size
    and patterns_of(bytes, patterns.size) == patterns
}

// The size that's given by the headers that the input starts with.
pub spec fn size_of(input: [u8], count: Count) -> Int {
  opaque

  claim result >= 1

  inner_at(input, count) + blocks.size_of(inner_of(input, count), count)
}

// The bit patterns of a block's values.
pub spec fn patterns_of(bytes: [u8], count: Count) -> [u64] {
  opaque

  claim result.size == count

  inner = blocks.patterns_of(inner_of(bytes, count), count)
  if not has_drifts(bytes) or inner_at(bytes, count) > bytes.size { return inner }
  with_drifts(inner, bytes[2..inner_at(bytes, count)], bytes[1])
}

spec fn with_drifts(patterns: [u64], packed: [u8], width: Width) -> [u64] {
  opaque

  claim result.size == patterns.size
  claim every i in 0..patterns.size { result[i] == patterns[i] +% drift_at(packed, width, i) }

  range_list(0, patterns.size).map(i => (patterns.get(i) else 0) +% drift_at(packed, width, i))
}

spec fn drift_at(packed: [u8], width: Width, i: Int) -> u64 {
  if width == 0 {
    0
  } else {
    offsets.offset_at(packed, width, i) -% (u64(1) << (width - 1))
  }
}

// Anything else that starts with 254 is refused as a scaled block, for its places.
spec fn has_drifts(input: [u8]) -> Bool { input.size >= 2 and input[0] == 254 and input[1] <= 16 }

spec fn inner_at(input: [u8], count: Count) -> Int {
  claim result >= if has_drifts(input) { 2 } else { 0 }

  if has_drifts(input) { 2 + ((count + 3) / 4 * input[1] + 63) / 64 * 32 } else { 0 }
}

spec fn inner_of(input: [u8], count: Count) -> [u8] {
  input[min(inner_at(input, count), input.size)..]
}
