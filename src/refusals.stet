// Why some bytes weren't unpacked.
pub type Refusal =
  | not_packed_data
  | unknown_version(u8)
  | truncated
  | malformed_block(Size)  // This is the byte at which the block starts.
  | trailing_bytes(Size)   // This is the byte at which the data should have ended.
  | wrong_checksum
  | too_many_values(Size)  // This is how many there are, which is more than `max_values`.
  | outside_list(Size)     // This is how many values the list has. The range isn't within them.

pub Refusal is Shown {
  fn text(self) -> Text {
    match self {
      :not_packed_data => "this isn't floorpack data"
      :unknown_version(found) => "the data is in version {found} of the format, and not 1 or 2"
      :truncated => "the data is cut short"
      :malformed_block(at) => "the block at byte {at} is malformed"
      :trailing_bytes(at) => "there's more after the end of the data, at byte {at}"
      :wrong_checksum => "the data is damaged, since its checksum doesn't match"
      :too_many_values(count) => "the data has {count} values, which is more than max_values"
      :outside_list(length) => "the range is outside the list, whose length is {length}"
    }
  }
}
