// Packs doubles that were mostly typed by hand, such as a floor plan's dimensions, without loss.
//
//     bytes = floorpack.pack([3.25, 0.9, 2.4])
//     dimensions = floorpack.unpack(bytes)
//
// The stored format is described in src/frame.stet.

pub module

import system
import ./src/doubles { are_made_from }
import ./src/frame
import ./src/packing
import ./src/refusals
import ./src/unpacking { is_within }

// Why some bytes weren't unpacked. Each case can be shown as a sentence.
pub type Refusal = refusals.Refusal

// The bit patterns of the values in some packed data, or none if it isn't valid. This is the
// format, as the claims below use it.
pub spec fn contents_of(input: [u8]) -> [u64]? { frame.contents_of(input) }

// Whether the last four bytes are the checksum of all the rest.
pub spec fn has_right_checksum(input: [u8]) -> Bool { frame.has_right_checksum(input) }

// Returns bytes from which `unpack` restores exactly these values.
//
// `tight` also shrinks values that arithmetic has left just off a decimal, such as 1.1 + 2.2. It's
// slower, and never gives more bytes. If it gives fewer, they're in version 2 of the format, which
// older copies of this package refuse.
pub fn pack(values: [F64], tight: Bool = false) -> List<u8> {
  claim never panics
  claim terminates
  claim contents_of(result) is some(patterns) and patterns == values.map(value => value.bits())

  // At worst it adds one byte for each block, and 16 for the whole.
  claim result.size <= 8 * values.size + values.size.ceil_div(1024) + 16

  packing.pack(values, tight)
}

// Returns the values that were packed. Runs of equal values can take nearly 700 times as much
// memory as their input, so pass `max_values` for input that you don't trust.
pub fn unpack(input: [u8], max_values: Size = system.default_decode_limit) -> List<F64>
    fails Refusal {
  claim never panics
  claim terminates
  claim succeeds == (contents_of(input) is some(patterns) and patterns.size <= max_values)
  claim if succeeds { has_right_checksum(input) }
  claim if succeeds {
    contents_of(input) is some(patterns) and are_made_from(result, patterns)
  }

  unpacking.unpack<F64>(input, max_values)
}

// Like `pack`, for doubles that are given as their IEEE 754 bit patterns. Use it for those from a
// file or another language if their NaNs have signs or payloads, which an F64 doesn't keep.
pub fn pack_bits(patterns: [u64], tight: Bool = false) -> List<u8> {
  claim never panics
  claim terminates
  claim contents_of(result) is some(contents) and contents == patterns
  claim result.size <= 8 * patterns.size + patterns.size.ceil_div(1024) + 16

  packing.pack(patterns, tight)
}

// Like `unpack`, but returns bit patterns, so every NaN is just as `pack_bits` was given it.
pub fn unpack_bits(input: [u8], max_values: Size = system.default_decode_limit) -> List<u64>
    fails Refusal {
  claim never panics
  claim terminates
  claim succeeds == (contents_of(input) is some(patterns) and patterns.size <= max_values)
  claim if succeeds { has_right_checksum(input) }
  claim if succeeds { contents_of(input) is some(patterns) and result == patterns }

  unpacking.unpack<u64>(input, max_values)
}

// Returns the `count` values from position `start`, counting from 0, and sets aside memory for just
// those. A range that isn't all within the list is refused. So is damage anywhere in the data.
//
// These are Ints so that a caller has nothing to convert, which could panic.
pub fn unpack_range(input: [u8], start: Int, count: Int) -> List<F64> fails Refusal {
  claim never panics
  claim terminates
  claim succeeds
    == (contents_of(input) is some(patterns) and is_within(start, count, patterns.size))
  claim if contents_of(input) is some(patterns) and fails {
    fails :outside_list(length) and length == patterns.size
  }

  claim if succeeds {
    contents_of(input) is some(patterns) and are_made_from(result, patterns[start..start + count])
  }

  unpacking.unpack_range<F64>(input, start, count)
}

// Like `unpack_range`, but returns bit patterns, as `unpack_bits` does.
pub fn unpack_range_bits(input: [u8], start: Int, count: Int) -> List<u64> fails Refusal {
  claim never panics
  claim terminates
  claim succeeds
    == (contents_of(input) is some(patterns) and is_within(start, count, patterns.size))
  claim if contents_of(input) is some(patterns) and fails {
    fails :outside_list(length) and length == patterns.size
  }

  claim if succeeds {
    contents_of(input) is some(patterns) and result == patterns[start..start + count]
  }

  unpacking.unpack_range<u64>(input, start, count)
}
