// Packs doubles that were mostly typed by hand, such as a floor plan's dimensions, without loss.
//
//     bytes = floorpack.pack([3.25, 0.9, 2.4])
//     dimensions = floorpack.unpack(bytes)
//
// Packed data is laid out as follows, with little-endian numbers:
//
//   3 bytes   "FPK"
//   1 byte    the format's version, which is 1
//   8 bytes   the number of values
//   …         a block for each 1,024 values, and one for any that are left (src/blocks.stet)
//   4 bytes   the CRC-32C of everything before it

pub module

import crc
import system
import ./src/blocks { Block }
import ./src/checksums
import ./src/doubles { Double }
import ./src/pieces

const signature = "FPK"
const version = 1
const header_size = 12

// Why some bytes weren't unpacked.
pub type Refusal =
  | not_packed_data
  | unknown_version(u8)
  | truncated
  | malformed_block(Size)  // This is the byte at which the block starts.
  | trailing_bytes(Size)   // This is the byte at which the data should have ended.
  | wrong_checksum
  | too_many_values(Size)  // This is how many there are, which is more than `max_values`.

Refusal is Shown {
  fn text(self) -> Text {
    match self {
      :not_packed_data => "this isn't floorpack data"
      :unknown_version(found) => "the data is in version {found} of the format, and not {version}"
      :truncated => "the data is cut short"
      :malformed_block(at) => "the block at byte {at} is malformed"
      :trailing_bytes(at) => "there's more after the end of the data, at byte {at}"
      :wrong_checksum => "the data is damaged, since its checksum doesn't match"
      :too_many_values(count) => "the data has {count} values, which is more than max_values"
    }
  }
}

// Returns bytes from which `unpack` restores exactly these values.
pub fn pack(values: [F64]) -> List<u8> { pack_doubles(values) }

// Returns the values that were packed. Runs of equal values can take nearly 700 times as much
// memory as their input, so pass `max_values` for input that you don't trust.
pub fn unpack(input: [u8], max_values: Size = system.default_decode_limit) -> List<F64>
    fails Refusal {
  unpack_doubles<F64>(input, max_values)
}

// Like `pack`, for doubles that are given as their IEEE 754 bit patterns. Use it for those from a
// file or another language if their NaNs have signs or payloads, which an F64 doesn't keep.
pub fn pack_bits(patterns: [u64]) -> List<u8> { pack_doubles(patterns) }

// Like `unpack`, but returns bit patterns, so every NaN is just as `pack_bits` was given it.
pub fn unpack_bits(input: [u8], max_values: Size = system.default_decode_limit) -> List<u64>
    fails Refusal {
  unpack_doubles<u64>(input, max_values)
}

fn pack_doubles<T: Double>(values: [T]) -> List<u8> {
  // At worst it adds one byte for each block, and 16 for the whole.
  tested claim result.size <= 8 * values.size + values.size.ceil_div(1024) + 16

  var header = [u8(0); header_size]
  header[..3].copy_from(signature)
  header[3] = version
  header.store_le64(4, u64(values.size))
  pieces.pack(header, values)
}

fn unpack_doubles<T: Double>(input: [u8], max_values: Size) -> List<T> fails Refusal {
  // Everything is checked first, so that a damaged count can't set the size of the result.
  Parsed { count, blocks: parsed } = parse(input)
  if count > max_values { fail :too_many_values(count) }

  var values = List.filled(count, T.from_pattern(0))
  for index, block in parsed {
    start = index * blocks.capacity
    block.unpack(edit values[start..start + block.count])
  }

  values
}

type Parsed { count: Size, blocks: List<Block> }

fn parse(input: [u8]) -> Parsed fails Refusal {
  claim never panics

  // Nothing is accepted unless its last four bytes are the checksum of all the rest.
  claim if succeeds {
    input.size >= 16 and input.le32(input.size - 4) == crc.crc32c(0, input[..input.size - 4])
  }

  count = read_header(input)
  var parsed = List<Block>(), at: Size = header_size
  for start in 0..count by blocks.capacity {
    block = blocks.parse(input[at..], min(count - start, blocks.capacity)) catch flaw {
      match flaw {
        :truncated => fail :truncated
        :malformed => fail :malformed_block(at)
      }
    }

    at += block.byte_size
    parsed.push(block)
  }

  checksum = input.le32(at) else fail :truncated
  if input.size > at + checksums.size { fail :trailing_bytes(at + checksums.size) }
  if checksum != crc.crc32c(0, input[..at]) { fail :wrong_checksum }
  Parsed { count, blocks: parsed }
}

// Returns the number of values that the header promises.
fn read_header(input: [u8]) -> Size fails Refusal {
  if not signature.bytes.starts_with(input.first_items(signature.size)) { fail :not_packed_data }
  if input.size < header_size { fail :truncated }
  if input[3] != version { fail :unknown_version(input[3]) }

  // No input is long enough to hold more values than a Size can count.
  Size.of(input.load_le64(4)) else fail :truncated
}
