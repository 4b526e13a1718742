// Writes and checks what goes around the blocks.
//
// Packed data is laid out as follows, with little-endian numbers:
//
//   3 bytes   "FPK"
//   1 byte    the format's version, which is 1, or 2 if blocks may have drifts (drifts.stet)
//   8 bytes   the number of values
//   …         a block for each 1,024 values, and one for any that are left (blocks.stet)
//   4 bytes   the CRC-32C of everything before it

part format/frame, proofs/frame

import crc
import ./checksums
import ./refusals { Refusal }
import ./runs

pub const header_size = 12

const signature = "FPK"
const ordinary_version = 1
const tight_version = 2

pub fn header_for(count: Size, is_tight: Bool) -> [u8; header_size] {
  claim never panics
  claim has_header(result) and count_in(result) == count
  claim result[3] == if is_tight { 2 } else { 1 }

  var header = [u8(0); header_size]
  header[..3].copy_from(signature)
  header[3] = if is_tight { tight_version } else { ordinary_version }
  header.store_le64(4, u64(count))
  header
}

// Returns the number of values that the header promises.
pub fn read_header(input: [u8]) -> Size fails Refusal {
  claim never panics
  claim succeeds == has_header(input)
  claim if succeeds { result == count_in(input) }

  if not signature.bytes.starts_with(input.first_items(signature.size)) { fail :not_packed_data }
  if input.size < header_size { fail :truncated }
  if input[3] != ordinary_version and input[3] != tight_version { fail :unknown_version(input[3]) }

  // No input is long enough to hold more values than a Size can count.
  Size.of(input.load_le64(4)) else fail :truncated
}

pub fn allows_drift(input: [u8]) -> Bool { input.get(3) == tight_version }

// Fails unless the data ends with this checksum, at the byte `at`, which follows the last block.
pub fn check_ending(input: [u8], at: Size, checksum: u32) fails Refusal {
  claim succeeds == (input.size == at + checksums.size and input[at..].load_le32(0) == checksum)

  stored = input.le32(at) else fail :truncated
  if input.size > at + checksums.size { fail :trailing_bytes(at + checksums.size) }
  if stored != checksum { fail :wrong_checksum }
}
