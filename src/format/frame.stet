// Says which bytes are packed data, and what they mean. Both directions are proved against this.

part of frame

// The bit patterns of the values in some packed data, or none if it isn't valid.
pub spec fn contents_of(input: [u8]) -> [u64]? {
  opaque

  claim if result is some(patterns) {
    has_header(input) and has_right_checksum(input) and patterns.size == count_in(input)
  }

  if not has_header(input) or not has_right_checksum(input) { return none }
  run = try runs.read(input[12..], count_in(input), is_version_2(input))
  if input.size == 12 + run.size + 4 { run.patterns } else { none }
}

pub spec fn has_header(input: [u8]) -> Bool {
  input.size >= 12 and input[..3] == "FPK" and 1 <= input[3] <= 2 and count_in(input) <= 1 << 56
}

pub spec fn is_version_2(input: [u8]) -> Bool { input.size > 3 and input[3] == 2 }

pub spec fn count_in(input: [u8]) -> u64 {
  if input.size >= 12 { input[4..12].load_le64(0) } else { 0 }
}

// Whether the last four bytes are the checksum of all the rest.
pub spec fn has_right_checksum(input: [u8]) -> Bool {
  input.size >= 16
    and input[input.size - 4..].load_le32(0) == crc.crc32c_of(0, input[..input.size - 4])
}
