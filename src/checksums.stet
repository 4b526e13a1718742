// Lets several cores each take the CRC-32C of a part of the data.

import crc

pub const size = 4

// std can only combine 64-bit CRCs. One with CRC-32C's polynomial leaves its high half zero, and
// steps its low half just as CRC-32C does.
const widened = crc.Crc64.of(0x82f6_3b78)

// Given a part's own checksum, returns its share of the whole's, which is the XOR of all the
// shares.
pub fn share(checksum: u32, size_after: Size) -> u32 {
  u32(widened.combine(checksum, 0, size_after))
}
