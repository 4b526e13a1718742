// Why unpacking follows the format, on one core or several.

part of unpacking

// Whether `at` is the byte after the first `count` values' blocks, if those are valid.
spec fn is_after(input: [u8], count: Int, at: Int) -> Bool {
  input.size >= header_size
    and if runs.read(input[header_size..], count, is_version_2(input)) is some(run) {
      at == header_size + run.size
    } else {
      true
    }
}

// Whether there's one for each piece of the list, and it's the byte at which that piece starts.
spec fn are_starts(input: [u8], starts: [Size], piece_size: Int) -> Bool {
  (piece_size > 0 and piece_size % blocks.capacity == 0)
    and (starts.size - 1) * piece_size < count_in(input) <= starts.size * piece_size
    and every k in 0..starts.size {
      starts[k] <= input.size and is_after(input, k * piece_size, starts[k])
    }
}

spec fn count_in_piece(count: Int, index: Int, piece_size: Int) -> Int {
  min(count - index * piece_size, piece_size)
}

spec fn piece_of<T: Double>(values: [T], index: Int, piece_size: Int) -> [T] {
  start = index * piece_size
  if 0 <= start <= values.size and piece_size >= 0 {
    values[start..min(start + piece_size, values.size)]
  } else {
    []
  }
}

spec fn checksum_of(input: [u8], from: Int, end: Int) -> u32 {
  if 0 <= from <= end <= input.size { crc.crc32c_of(0, input[from..end]) } else { 0 }
}

// Whether the bytes from `from` to `end` are the valid blocks of `count` values.
spec fn is_checked(input: [u8], from: Size, count: Int, end: Int) -> Bool {
  from <= input.size
    and runs.read(input[from..], count, is_version_2(input)) is some(run)
    and end == from + run.size
}

// Whether these are the values of the blocks at the byte `from`, if those are valid.
spec fn is_unpacked<T: Double>(input: [u8], from: Size, values: [T]) -> Bool {
  opaque

  if from <= input.size
      and runs.read(input[from..], values.size, is_version_2(input)) is some(run) {
    are_made_from(values, run.patterns)
  } else {
    true
  }
}

spec fn is_outcome_of(outcome: Outcome, input: [u8], from: Size, count: Int) -> Bool {
  opaque

  match outcome {
    :accepted(ending) => is_checked(input, from, count, ending.at)
      and ending.checksum == checksum_of(input, from, ending.at)
    :refused(_) =>
      from <= input.size and runs.read(input[from..], count, is_version_2(input)) is none
  }
}

proof fn stated_sizes_lead_on(input: [u8], done: Int, count: Int, at: Int) {
  require 0 <= done < count, done % blocks.capacity == 0, is_after(input, done, at)

  spec next = min(count - done, blocks.capacity)
  claim if 0 <= at <= input.size
      and drifts.starts_with_block(input[at..], next, is_version_2(input)) {
    is_after(input, done + next, at + drifts.size_of(input[at..], next))
  } else {
    runs.read(input[header_size..], done + next, is_version_2(input)) is none
      and runs.read(input[header_size..], count, is_version_2(input)) is none
  }
}

// A piece that starts where the earlier ones ended either extends them, or shows a flaw in the
// whole.
proof fn outcome_extends_the_check(input: [u8], start: Int, end: Int, at: Size, outcome: Outcome) {
  spec count = count_in(input)

  require 0 <= start <= end <= count,
    start % blocks.capacity == 0,
    end == count or end % blocks.capacity == 0
  require is_checked(input, header_size, start, at)
  require is_outcome_of(outcome, input, at, end - start)

  claim match outcome {
    :accepted(ending) => at <= ending.at <= input.size
      and ending.checksum == checksum_of(input, at, ending.at)
      and is_checked(input, header_size, end, ending.at)
    :refused(_) => runs.read(input[header_size..], count, is_version_2(input)) is none
  }

  runs.reading_splits(input[header_size..], start, end - start, is_version_2(input))
  if end < count {
    runs.reading_splits(input[header_size..], end, count - end, is_version_2(input))
  }
}

// In valid data, any whole blocks can be read on their own, and give their part of the list.
proof fn blocks_stand_alone(input: [u8], start: Int, end: Int, at: Size) {
  require contents_of(input) is not none
  require 0 <= start <= end <= count_in(input),
    start % blocks.capacity == 0,
    end == count_in(input) or end % blocks.capacity == 0
  require is_after(input, start, at)

  claim at <= input.size
    and contents_of(input) is some(patterns)
    and runs.read(input[at..], end - start, is_version_2(input)) is some(run)
    and run.patterns == patterns[start..end]

  runs.reading_splits(input[header_size..], start, end - start, is_version_2(input))
  if end < count_in(input) {
    runs.reading_splits(input[header_size..], end, count_in(input) - end, is_version_2(input))
  }
}

// If each of the first `done` pieces is unpacked, so is the list as far as they go.
proof fn pieces_fill_the_list<T: Double>(
  input: [u8],
  values: [T],
  starts: [Size],
  piece_size: Int,
  done: Int,
) {
  require contents_of(input) is not none, values.size == count_in(input)
  require are_starts(input, starts, piece_size), 0 <= done <= starts.size
  require every k in 0..starts.size {
    is_unpacked(input, starts[k], piece_of(values, k, piece_size))
  }

  decreases done

  spec end = min(done * piece_size, values.size)
  claim contents_of(input) is some(patterns) and are_made_from(values[..end], patterns[..end])

  if done > 0 {
    spec start = (done - 1) * piece_size
    pieces_fill_the_list(input, values, starts, piece_size, done - 1)
    blocks_stand_alone(input, start, end, starts[done - 1])
  }
}
