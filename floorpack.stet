// Packs doubles that were mostly typed by hand, such as a floor plan's dimensions, without loss.
//
//     bytes = floorpack.pack([3.25, 0.9, 2.4])
//     dimensions = floorpack.unpack(bytes)
//
// The stored format is described in src/frame.stet.

pub module

part src/proofs/floorpack

import crc
import parallel
import system
import ./src/blocks
import ./src/checksums
import ./src/doubles { Double, are_made_from, patterns_in }
import ./src/drifts { Block }
import ./src/frame { allows_drift, count_in, has_header, header_size, is_version_2, read_header }
import ./src/packing
import ./src/pieces
import ./src/refusals
import ./src/runs

// Data that claims more values than this for each byte is checked before any memory is set aside,
// so a damaged count can't ask for much more memory than the input has.
const max_unchecked_density = 2

// Up to this many values, clearing the result so that cores can share it costs more than they save.
const single_core_count = 1 << 18

// Pieces of 4 MB seldom share a huge page, which each core that touched it would clear.
const max_piece_blocks = 512

// Why some bytes weren't unpacked. Each case can be shown as a sentence.
pub type Refusal = refusals.Refusal

// The bit patterns of the values in some packed data, or none if it isn't valid. This is the
// format, as the claims below use it.
pub spec fn contents_of(input: [u8]) -> [u64]? { frame.contents_of(input) }

// Whether the last four bytes are the checksum of all the rest.
pub spec fn has_right_checksum(input: [u8]) -> Bool { frame.has_right_checksum(input) }

spec fn is_within(start: Int, count: Int, length: Int) -> Bool {
  start >= 0 and count >= 0 and start + count <= length
}

// Returns bytes from which `unpack` restores exactly these values.
//
// `tight` also shrinks values that arithmetic has left just off a decimal, such as 1.1 + 2.2. It's
// slower, and never gives more bytes. If it gives fewer, they're in version 2 of the format, which
// older copies of this package refuse.
pub fn pack(values: [F64], tight: Bool = false) -> List<u8> {
  claim never panics
  claim terminates
  claim contents_of(result) is some(patterns) and patterns == values.map(value => value.bits())

  // At worst it adds one byte for each block, and 16 for the whole.
  claim result.size <= 8 * values.size + values.size.ceil_div(1024) + 16

  packing.pack(values, tight)
}

// Returns the values that were packed. Runs of equal values can take nearly 700 times as much
// memory as their input, so pass `max_values` for input that you don't trust.
pub fn unpack(input: [u8], max_values: Size = system.default_decode_limit) -> List<F64>
    fails Refusal {
  claim never panics
  claim terminates
  claim succeeds == (contents_of(input) is some(patterns) and patterns.size <= max_values)
  claim if succeeds { has_right_checksum(input) }
  claim if succeeds {
    contents_of(input) is some(patterns) and are_made_from(result, patterns)
  }

  unpack_doubles<F64>(input, max_values)
}

// Like `pack`, for doubles that are given as their IEEE 754 bit patterns. Use it for those from a
// file or another language if their NaNs have signs or payloads, which an F64 doesn't keep.
pub fn pack_bits(patterns: [u64], tight: Bool = false) -> List<u8> {
  claim never panics
  claim terminates
  claim contents_of(result) is some(contents) and contents == patterns
  claim result.size <= 8 * patterns.size + patterns.size.ceil_div(1024) + 16

  packing.pack(patterns, tight)
}

// Like `unpack`, but returns bit patterns, so every NaN is just as `pack_bits` was given it.
pub fn unpack_bits(input: [u8], max_values: Size = system.default_decode_limit) -> List<u64>
    fails Refusal {
  claim never panics
  claim terminates
  claim succeeds == (contents_of(input) is some(patterns) and patterns.size <= max_values)
  claim if succeeds { has_right_checksum(input) }
  claim if succeeds { contents_of(input) is some(patterns) and result == patterns }

  unpack_doubles<u64>(input, max_values)
}

// Returns the `count` values from position `start`, counting from 0, and sets aside memory for just
// those. A range that isn't all within the list is refused. So is damage anywhere in the data.
//
// These are Ints so that a caller has nothing to convert, which could panic.
pub fn unpack_range(input: [u8], start: Int, count: Int) -> List<F64> fails Refusal {
  claim never panics
  claim terminates
  claim succeeds
    == (contents_of(input) is some(patterns) and is_within(start, count, patterns.size))
  claim if contents_of(input) is some(patterns) and fails {
    fails :outside_list(length) and length == patterns.size
  }

  claim if succeeds {
    contents_of(input) is some(patterns) and are_made_from(result, patterns[start..start + count])
  }

  unpack_range_doubles<F64>(input, start, count, max_piece_blocks)
}

// Like `unpack_range`, but returns bit patterns, as `unpack_bits` does.
pub fn unpack_range_bits(input: [u8], start: Int, count: Int) -> List<u64> fails Refusal {
  claim never panics
  claim terminates
  claim succeeds
    == (contents_of(input) is some(patterns) and is_within(start, count, patterns.size))
  claim if contents_of(input) is some(patterns) and fails {
    fails :outside_list(length) and length == patterns.size
  }

  claim if succeeds {
    contents_of(input) is some(patterns) and result == patterns[start..start + count]
  }

  unpack_range_doubles<u64>(input, start, count, max_piece_blocks)
}

fn unpack_doubles<T: Double>(input: [u8], max_values: Size) -> List<T> fails Refusal {
  claim never panics
  claim succeeds == (contents_of(input) is some(patterns) and patterns.size <= max_values)
  claim if succeeds {
    contents_of(input) is some(patterns) and are_made_from(result, patterns)
  }

  count = read_header(input)
  if count > max_values or count > max_unchecked_density * input.size {
    check(input)
    if count > max_values { fail :too_many_values(count) }
  }

  if count <= single_core_count { return unpack_in_order<T>(input, count) }

  unpack_in_pieces<T>(input, count, pieces.blocks_in_each(count, max_piece_blocks))
}

fn unpack_range_doubles<T: Double>(
  input: [u8],
  start: Int,
  count: Int,
  piece_blocks: Size,
) -> List<T> fails Refusal {
  require 0 < piece_blocks <= max_piece_blocks

  claim never panics
  claim succeeds
    == (contents_of(input) is some(patterns) and is_within(start, count, patterns.size))
  claim if contents_of(input) is some(patterns) and fails {
    fails :outside_list(length) and length == patterns.size
  }

  claim if succeeds {
    contents_of(input) is some(patterns) and are_made_from(result, patterns[start..start + count])
  }

  // One checksum covers everything, so neither the range nor the length can be trusted without it.
  length = read_header(input)
  starts = check_in_pieces(input, length, piece_blocks)
  if start < 0 or count < 0 or count > length - start { fail :outside_list(length) }
  if count == 0 { return [] }  // No piece starts at the end of the list.

  piece_size = piece_blocks * blocks.capacity
  piece = start / piece_size
  skipped = piece * piece_size
  proof blocks_stand_alone(input, skipped, length, starts[piece])
  Reader(input, starts[piece], length - skipped).unpack_range<T>(start - skipped, count)
}

// Checks each block as it's unpacked, so that it's only loaded once.
fn unpack_in_order<T: Double>(input: [u8], count: Size) -> List<T> fails Refusal {
  proved require has_header(input), count == count_in(input)

  claim never panics
  claim succeeds == (contents_of(input) is not none)
  claim if succeeds {
    contents_of(input) is some(patterns) and are_made_from(result, patterns)
  }

  var values = List<T>()
  for line in 1..32 { input.prefetch(64 * line) }  // After this, each block loads the next.
  values.reserve_exact(count)
  var reader = Reader(input, header_size, count)
  while reader.done < count {
    invariant reader.reads(input, header_size, count) and are_made_from(values, reader.patterns())
    decreases count - reader.done

    reader.next_block().append_to(edit values)
  }

  frame.check_ending(input, reader.at, crc.crc32c(0, input[..reader.at]))
  values
}

// Does the same on several cores. If several pieces are malformed, it fails with the first.
fn unpack_in_pieces<T: Double>(input: [u8], count: Size, piece_blocks: Size) -> List<T>
    fails Refusal {
  require 0 < piece_blocks <= max_piece_blocks
  proved require has_header(input), count == count_in(input)

  claim never panics
  claim succeeds == (contents_of(input) is not none)
  claim if succeeds {
    contents_of(input) is some(patterns) and are_made_from(result, patterns)
  }

  starts = find_pieces(input, count, piece_blocks) else {
    check(input)
    never  // Blocks that don't fill the data are refused.
  }

  piece_size = piece_blocks * blocks.capacity
  var values = List.filled(count, T.from_pattern(0))
  var outcomes = List.filled(starts.size, Outcome.refused(:truncated))
  parallel.each_index(starts.size, index => {
    invariant every k in 0..index {
      is_outcome_of(outcomes[k], input, starts[k], count_in_piece(count, k, piece_size))
        and is_unpacked(input, starts[k], piece_of(values, k, piece_size))
    }

    outcomes[index] = unpack_piece(input, starts[index], edit values.chunk_up_to(index, piece_size))
  })

  check_outcomes(input, outcomes, proof_only(starts), piece_size)
  proof pieces_fill_the_list(input, values, starts, piece_size, starts.size)
  values
}

// Like `check`, on several cores. Returns the byte at which each piece starts.
fn check_in_pieces(input: [u8], count: Size, piece_blocks: Size) -> List<Size> fails Refusal {
  require 0 < piece_blocks <= max_piece_blocks
  proved require has_header(input), count == count_in(input)

  claim never panics
  claim succeeds == (contents_of(input) is not none)
  claim if succeeds { are_starts(input, result, piece_blocks * blocks.capacity) }

  starts = find_pieces(input, count, piece_blocks) else {
    check(input)
    never  // Blocks that don't fill the data are refused.
  }

  piece_size = piece_blocks * blocks.capacity
  outcomes = parallel.filled_by(starts.size, index => {
    check_piece(input, starts[index], min(count - index * piece_size, piece_size))
  })

  check_outcomes(input, outcomes, proof_only(starts), piece_size)
  starts
}

// Fails with the first piece's refusal, if there is one, or if the pieces' checksums don't make up
// the one that's stored.
fn check_outcomes(input: [u8], outcomes: [Outcome], starts: ProofOnly<List<Size>>, piece_size: Size)
    fails Refusal {
  spec count = count_in(input)
  proved require has_header(input), are_starts(input, starts, piece_size)
  proved require outcomes.size == starts.size
  proved require every k in 0..starts.size {
    is_outcome_of(outcomes[k], input, starts[k], count_in_piece(count, k, piece_size))
  }

  claim never panics
  claim succeeds == (contents_of(input) is not none)

  var at: Size = header_size, checksum = crc.crc32c(0, input[..header_size])
  for index, outcome in outcomes {
    invariant is_checked(input, header_size, min(index * piece_size, count), at)
    invariant checksum == crc.crc32c_of(0, input[..at])

    proof outcome_extends_the_check(
      input,
      index * piece_size,
      min(index * piece_size + piece_size, count),
      at,
      outcome,
    )
    match outcome {
      :refused(refusal) => fail refusal
      :accepted(piece) => {
        proof checksums.checksums_join(input[..at], input[at..piece.end])
        checksum = checksums.share(checksum, size_after: piece.end - at) ^ piece.checksum
        at = piece.end
      }
    }
  }

  frame.check_ending(input, at, checksum)
}

// A refusal is returned as a value, since the prover can't follow a parallel loop that fails.
type Outcome = accepted(Piece) | refused(Refusal)

// The byte after a piece's last block, and the checksum of its blocks alone.
type Piece { end: Size, checksum: u32 }

fn unpack_piece<T: Double>(input: [u8], from: Size, edit values: [T]) -> Outcome {
  proved require from <= input.size

  claim never panics
  claim is_outcome_of(result, input, from, values.size) and is_unpacked(input, from, values)

  var reader = Reader(input, from, values.size), checksum = u32(0)
  while reader.done < values.size {
    invariant are_made_from(values[..reader.done], reader.patterns())
    decreases values.size - reader.done

    (at, start) = (reader.at, reader.done)
    block = reader.next_block() catch refusal { return :refused(refusal) }
    block.unpack(edit values[start..reader.done])

    // Continuing a checksum gives that of both parts together.
    proof checksums.checksum_continues(input[from..at], input[at..reader.at])
    checksum = crc.crc32c(checksum, input[at..reader.at])
  }

  :accepted(Piece { end: reader.at, checksum })
}

fn check_piece(input: [u8], from: Size, count: Size) -> Outcome {
  proved require from <= input.size

  claim never panics
  claim is_outcome_of(result, input, from, count)

  var reader = Reader(input, from, count)
  while reader.done < count {
    decreases count - reader.done

    _ = reader.next_block() catch refusal { return :refused(refusal) }
  }

  :accepted(Piece { end: reader.at, checksum: crc.crc32c(0, input[from..reader.at]) })
}

// Returns the byte at which each piece starts, or none unless the blocks' sizes lead exactly to the
// checksum. Only one core can do this, so it reads nothing but the blocks' headers.
fn find_pieces(input: [u8], count: Size, piece_blocks: Size) -> List<Size>? {
  require 0 < piece_blocks <= max_piece_blocks
  proved require input.size >= header_size, count == count_in(input)

  spec piece_size = piece_blocks * blocks.capacity
  claim never panics
  claim if runs.read(input[header_size..], count, is_version_2(input)) is some(run) {
    (result is not none) == (input.size == header_size + run.size + checksums.size)
  }

  claim if result is some(starts) { are_starts(input, starts, piece_size) }

  var starts = List<Size>(), at: Size = header_size
  for index in 0..count.ceil_div(blocks.capacity) {
    invariant (starts.size - 1) * piece_blocks < index <= starts.size * piece_blocks

    // If the blocks so far are valid, their stated sizes are their real ones.
    invariant is_after(input, min(index * blocks.capacity, count), at)

    start = index * blocks.capacity
    proof stated_sizes_lead_on(input, start, count, at)
    rest = try input.slice(at, input.size)
    size = try drifts.stated_size(rest, min(count - start, blocks.capacity), allows_drift(input))
    if index == starts.size * piece_blocks { starts.push(at) }

    // Each header would miss the cache. Neighboring blocks are about the same size, so this loads
    // the lines around where the fourth after this one probably starts.
    for line in 0..6 { rest.prefetch(4 * size - 160 + 64 * line) }
    at += size
  }

  if at + checksums.size == input.size { starts } else { none }
}

// Fails with the first thing that's wrong with the input, without unpacking it.
fn check(input: [u8]) fails Refusal {
  claim never panics
  claim succeeds == (contents_of(input) is not none)

  count = read_header(input)
  var reader = Reader(input, header_size, count)
  while reader.done < count {
    decreases count - reader.done

    _ = reader.next_block()
  }

  frame.check_ending(input, reader.at, crc.crc32c(0, input[..reader.at]))
}

// Checks the blocks of `count` values that begin at the byte `from`, one at a time. `done` values
// have been read so far, and the next block is at the byte `at`.
type Reader { input: [u8], from: Size, count: Size, at: Size, done: Size }

inline fn Reader.new(input: [u8], from: Size, count: Size) -> Reader {
  proved require from <= input.size

  claim result.reads(input, from, count) and result.done == 0 and result.at == from
  claim result.patterns() == []

  Reader { input, from, count, at: from, done: 0 }
}

inline fn Reader.next_block(edit self) -> Block fails Refusal {
  proved require @reads(@input, @from, @count), @done < @count

  claim never panics
  claim if fails {
    runs.read((old self).input[old @from..], old @count, is_version_2(old @input)) is none
  }

  claim if succeeds {
    @reads(old @input, old @from, old @count)
      and @done == old @done + result.count
      and @at > old @at
      and @patterns() == (old self).patterns() + result.patterns
  }

  proof runs.reading_steps(@input[@from..], @done, @count, is_version_2(@input))
  count = min(@count - @done, blocks.capacity)
  block = drifts.parse(@input[@at..], count, allows_drift(@input)) catch flaw {
    match flaw {
      :truncated => fail :truncated
      :malformed => fail :malformed_block(@at)
    }
  }

  @at += block.byte_size
  @done += block.count
  block
}

// Returns `count` values from position `start` of those that it has to read, and unpacks only the
// blocks that they're in.
fn Reader.unpack_range<T: Double>(self, start: Size, count: Size) -> List<T> fails Refusal {
  proved require @reads(@input, @from, @count), @done == 0, start + count <= @count

  claim never panics
  claim if runs.read(@input[@from..], @count, is_version_2(@input)) is some(run) {
    succeeds and are_made_from(result, run.patterns[start..start + count])
  }

  var reader = self, values = List<T>(), unpacked = [T.from_pattern(0); blocks.capacity]
  values.reserve_exact(count)
  while reader.done < start + count {
    invariant are_made_from(
      values,
      reader.patterns()[min(start, reader.done)..min(start + count, reader.done)],
    )
    decreases @count - reader.done

    first = reader.done
    block = reader.next_block()
    if reader.done <= start { continue }

    block.unpack(edit unpacked[..block.count])
    values.extend(unpacked[max(start - first, 0)..min(start + count - first, block.count)])
  }

  proof if reader.done < @count {
    runs.reading_splits(@input[@from..], reader.done, @count - reader.done, is_version_2(@input))
  }

  values
}
