// The rules that compare calls. They're stated on what a user calls, and don't mention the format,
// so a mistake in its description couldn't make them say less.

import ./floorpack { pack, pack_bits, unpack, unpack_bits, unpack_range, unpack_range_bits }
import ./src/frame

pub proof fn values_come_back(values: [F64], tight: Bool) {
  claim identical(unpack(pack(values, tight))[..], values)
  claim unpack_bits(pack(values, tight)) == values.map(value => value.bits())
}

pub proof fn patterns_come_back(patterns: [u64], tight: Bool) {
  claim unpack_bits(pack_bits(patterns, tight)) == patterns
}

pub proof fn ranges_come_back(
  values: [F64],
  patterns: [u64],
  tight: Bool,
  start: Size,
  count: Size,
) {
  claim if start + count <= values.size {
    identical(unpack_range(pack(values, tight), start, count)[..], values[start..start + count])
  }

  claim if start + count <= patterns.size {
    unpack_range_bits(pack_bits(patterns, tight), start, count) == patterns[start..start + count]
  }
}

// Tight packing never makes a list larger, and never shuts out an older copy for nothing.
pub proof fn tight_packing_gains_or_changes_nothing(values: [F64], patterns: [u64]) {
  claim is_same_or_smaller(pack(values, tight: true), pack(values))
  claim is_same_or_smaller(pack_bits(patterns, tight: true), pack_bits(patterns))
}

// The fourth byte is the version.
spec fn is_same_or_smaller(tight: [u8], ordinary: [u8]) -> Bool {
  ordinary.get(3) == 1 and (tight == ordinary or tight.size < ordinary.size and tight.get(3) == 2)
}

// Valid data can't be cut short, or have anything added to it, and still be accepted.
pub proof fn only_one_length_is_accepted(input: [u8], size: Size) {
  require size < input.size

  claim not (is_accepted(input) and is_accepted(input[..size]))

  frame.prefix_is_invalid(input, size)
}

// That covers one flipped bit, and any other damage that stays inside a byte.
pub proof fn a_changed_byte_is_refused(input: [u8], damaged: [u8], at: Size) {
  require at < input.size == damaged.size, damaged[at] != input[at]
  require every i in 0..input.size { i == at or damaged[i] == input[i] }

  claim not (is_accepted(input) and is_accepted(damaged))

  frame.checksum_sees_a_changed_byte(input, damaged, at)
}

// Whatever is refused as a whole is refused for every range, so the rules above cover ranges too.
pub fn no_range_is_read_from_refused_data(input: [u8], start: Int, count: Int) -> Bool {
  claim result

  _ = unpack_range(input, start, count) catch _ {
    _ = unpack_range_bits(input, start, count) catch _ { return true }
  }

  is_accepted(input)
}

// Whether either call returns values for it.
fn is_accepted(input: [u8]) -> Bool {
  claim result == (floorpack.contents_of(input) is not none)

  _ = unpack(input) catch _ {
    _ = unpack_bits(input) catch _ { return false }
    return true
  }

  true
}
