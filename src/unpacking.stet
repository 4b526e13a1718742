// Unpacks a list or a range of one. Long data is checked and unpacked on several cores, a piece to
// each, which gives the same answer as reading it in order.

part proofs/unpacking

import crc
import parallel
import ./blocks
import ./checksums
import ./doubles { Double, are_made_from }
import ./drifts
import ./frame {
  allows_drift, contents_of, count_in, has_header, header_size, is_version_2, read_header,
}
import ./pieces
import ./reader { Outcome, Reader, read_all, read_piece }
import ./refusals { Refusal }
import ./runs

// Data that claims more values than this for each byte is checked before any memory is set aside,
// so a damaged count can't ask for much more memory than the input has.
const max_unchecked_density = 2

// Up to this many values, clearing the result so that cores can share it costs more than they save.
const single_core_count = 1 << 18

// Pieces of 4 MB seldom share a huge page, which each core that touched it would clear.
const max_piece_blocks = 512

pub spec fn is_within(start: Int, count: Int, length: Int) -> Bool {
  start >= 0 and count >= 0 and start + count <= length
}

pub fn unpack<T: Double>(input: [u8], max_values: Size) -> List<T> fails Refusal {
  claim never panics
  claim succeeds == (contents_of(input) is some(patterns) and patterns.size <= max_values)
  claim if succeeds {
    contents_of(input) is some(patterns) and are_made_from(result, patterns)
  }

  count = read_header(input)
  if count > max_values or count > max_unchecked_density * input.size {
    check(input)
    if count > max_values { fail :too_many_values(count) }
  }

  if count <= single_core_count { return unpack_in_order<T>(input, count) }

  unpack_in_pieces<T>(input, count, pieces.blocks_in_each(count, max_piece_blocks))
}

pub fn unpack_range<T: Double>(
  input: [u8],
  start: Int,
  count: Int,
  piece_blocks: Size = max_piece_blocks,
) -> List<T> fails Refusal {
  require 0 < piece_blocks <= max_piece_blocks

  claim never panics
  claim succeeds
    == (contents_of(input) is some(patterns) and is_within(start, count, patterns.size))
  claim if contents_of(input) is some(patterns) and fails {
    fails :outside_list(length) and length == patterns.size
  }

  claim if succeeds {
    contents_of(input) is some(patterns) and are_made_from(result, patterns[start..start + count])
  }

  // One checksum covers everything, so neither the range nor the length can be trusted without it.
  length = read_header(input)
  starts = check_in_pieces(input, length, piece_blocks)
  if start < 0 or count < 0 or count > length - start { fail :outside_list(length) }
  if count == 0 { return [] }  // No piece starts at the end of the list.

  piece_size = piece_blocks * blocks.capacity
  piece = start / piece_size
  skipped = piece * piece_size
  proof blocks_stand_alone(input, skipped, length, starts[piece])
  Reader(input, starts[piece], length - skipped).unpack_range<T>(start - skipped, count)
}

// Checks each block as it's unpacked, so that it's only parsed once.
fn unpack_in_order<T: Double>(input: [u8], count: Size) -> List<T> fails Refusal {
  proved require has_header(input), count == count_in(input)

  claim never panics
  claim succeeds == (contents_of(input) is not none)
  claim if succeeds {
    contents_of(input) is some(patterns) and are_made_from(result, patterns)
  }

  var values = List<T>()
  for line in 1..32 { input.prefetch(64 * line) }  // After this, each block loads the next.
  values.reserve_exact(count)
  read_all(input, count, (start, block) => {
    invariant values.size == start and is_unpacked(input, header_size, values)

    block.append_to(edit values)
  })

  values
}

// Does the same on several cores. If several pieces are malformed, it fails with the first.
fn unpack_in_pieces<T: Double>(input: [u8], count: Size, piece_blocks: Size) -> List<T>
    fails Refusal {
  require 0 < piece_blocks <= max_piece_blocks
  proved require has_header(input), count == count_in(input)

  claim never panics
  claim succeeds == (contents_of(input) is not none)
  claim if succeeds {
    contents_of(input) is some(patterns) and are_made_from(result, patterns)
  }

  starts = piece_starts(input, count, piece_blocks)
  piece_size = piece_blocks * blocks.capacity
  var values = List.filled(count, T.from_pattern(0))
  var outcomes = List.filled(starts.size, Outcome.refused(:truncated))
  parallel.each_index(starts.size, index => {
    invariant every k in 0..index {
      is_outcome_of(outcomes[k], input, starts[k], count_in_piece(count, k, piece_size))
        and is_unpacked(input, starts[k], piece_of(values, k, piece_size))
    }

    outcomes[index] = unpack_piece(input, starts[index], edit values.chunk_up_to(index, piece_size))
  })

  check_outcomes(input, outcomes, proof_only(starts), piece_size)
  proof pieces_fill_the_list(input, values, starts, piece_size, starts.size)
  values
}

// Like `check`, on several cores. Returns the byte at which each piece starts.
fn check_in_pieces(input: [u8], count: Size, piece_blocks: Size) -> List<Size> fails Refusal {
  require 0 < piece_blocks <= max_piece_blocks
  proved require has_header(input), count == count_in(input)

  claim never panics
  claim succeeds == (contents_of(input) is not none)
  claim if succeeds { are_starts(input, result, piece_blocks * blocks.capacity) }

  starts = piece_starts(input, count, piece_blocks)
  piece_size = piece_blocks * blocks.capacity
  outcomes = parallel.filled_by(starts.size, index => {
    check_piece(input, starts[index], min(count - index * piece_size, piece_size))
  })

  check_outcomes(input, outcomes, proof_only(starts), piece_size)
  starts
}

// Fails with the first piece's refusal, if there is one, or if the pieces' checksums don't make up
// the one that's stored.
fn check_outcomes(input: [u8], outcomes: [Outcome], starts: ProofOnly<List<Size>>, piece_size: Size)
    fails Refusal {
  spec count = count_in(input)
  proved require has_header(input), are_starts(input, starts, piece_size)
  proved require outcomes.size == starts.size
  proved require every k in 0..starts.size {
    is_outcome_of(outcomes[k], input, starts[k], count_in_piece(count, k, piece_size))
  }

  claim never panics
  claim succeeds == (contents_of(input) is not none)

  var at: Size = header_size, checksum = crc.crc32c(0, input[..header_size])
  for index, outcome in outcomes {
    invariant is_checked(input, header_size, min(index * piece_size, count), at)
    invariant checksum == crc.crc32c_of(0, input[..at])

    proof outcome_extends_the_check(
      input,
      index * piece_size,
      min(index * piece_size + piece_size, count),
      at,
      outcome,
    )
    match outcome {
      :refused(refusal) => fail refusal
      :accepted(ending) => {
        proof checksums.checksums_join(input[..at], input[at..ending.at])
        checksum = checksums.share(checksum, size_after: ending.at - at) ^ ending.checksum
        at = ending.at
      }
    }
  }

  frame.check_ending(input, at, checksum)
}

fn unpack_piece<T: Double>(input: [u8], from: Size, edit values: [T]) -> Outcome {
  proved require from <= input.size

  claim never panics
  claim is_outcome_of(result, input, from, values.size) and is_unpacked(input, from, values)

  read_piece(input, from, values.size, sums_each_block: true, (start, block) => {
    invariant start <= values.size and is_unpacked(input, from, values[..start])

    block.unpack(edit values[start..start + block.count])
  })
}

fn check_piece(input: [u8], from: Size, count: Size) -> Outcome {
  proved require from <= input.size

  claim never panics
  claim is_outcome_of(result, input, from, count)

  read_piece(input, from, count, sums_each_block: false, (_, _) => {})
}

// Returns the byte at which each piece starts. If they can't be found, it reads the data in order
// to say what's wrong.
fn piece_starts(input: [u8], count: Size, piece_blocks: Size) -> List<Size> fails Refusal {
  require 0 < piece_blocks <= max_piece_blocks
  proved require has_header(input), count == count_in(input)

  claim never panics
  claim if fails { contents_of(input) is none }
  claim if succeeds { are_starts(input, result, piece_blocks * blocks.capacity) }

  follow_headers(input, count, piece_blocks) else {
    check(input)
    never  // Blocks that don't fill the data are refused.
  }
}

// Returns the byte at which each piece starts, or none unless the blocks' sizes lead exactly to the
// checksum. Only one core can do this, so it reads nothing but the blocks' headers.
fn follow_headers(input: [u8], count: Size, piece_blocks: Size) -> List<Size>? {
  require 0 < piece_blocks <= max_piece_blocks
  proved require input.size >= header_size, count == count_in(input)

  spec piece_size = piece_blocks * blocks.capacity
  claim never panics
  claim if runs.read(input[header_size..], count, is_version_2(input)) is some(run) {
    (result is not none) == (input.size == header_size + run.size + checksums.size)
  }

  claim if result is some(starts) { are_starts(input, starts, piece_size) }

  var starts = List<Size>(), at: Size = header_size
  for index in 0..count.ceil_div(blocks.capacity) {
    invariant (starts.size - 1) * piece_blocks < index <= starts.size * piece_blocks

    // If the blocks so far are valid, their stated sizes are their real ones.
    invariant is_after(input, min(index * blocks.capacity, count), at)

    start = index * blocks.capacity
    proof stated_sizes_lead_on(input, start, count, at)
    rest = try input.slice(at, input.size)
    size = try drifts.stated_size(rest, min(count - start, blocks.capacity), allows_drift(input))
    if index == starts.size * piece_blocks { starts.push(at) }

    // Each header would miss the cache. Neighboring blocks are about the same size, so this loads
    // the lines around where the fourth after this one probably starts.
    for line in 0..6 { rest.prefetch(4 * size - 160 + 64 * line) }
    at += size
  }

  if at + checksums.size == input.size { starts } else { none }
}

// Fails with the first thing that's wrong with the input, without unpacking it.
fn check(input: [u8]) fails Refusal {
  claim never panics
  claim succeeds == (contents_of(input) is not none)

  read_all(input, read_header(input), (_, _) => {})
}
