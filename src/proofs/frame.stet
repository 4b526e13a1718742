// Why valid data doesn't stay valid if it's cut short or has a byte changed.

part of frame

pub proof fn prefix_is_invalid(input: [u8], size: Size) {
  require size < input.size

  claim contents_of(input) is none or contents_of(input[..size]) is none

  spec prefix = input[..size]
  if contents_of(prefix) is not none {
    runs.reading_ignores_rest(
      prefix[header_size..],
      input[size..],
      count_in(prefix),
      is_version_2(input),
    )
  }
}

pub proof fn checksum_sees_a_changed_byte(input: [u8], damaged: [u8], at: Size) {
  require at < input.size == damaged.size, damaged[at] != input[at]
  require every i in 0..input.size { i == at or damaged[i] == input[i] }

  claim not (has_right_checksum(input) and has_right_checksum(damaged))

  spec end = input.size - checksums.size
  if at < end {
    checksums.a_changed_byte_shows(input[..end], damaged[..end], at)
  }
}
