// Why unpacking follows the format, on one core or several.

part of floorpack

// Whether it's partway through these blocks, and all that it has read was valid.
spec fn Reader.reads(self, input: [u8], from: Int, count: Int) -> Bool {
  (@input == input and @from == from and @count == count)
    and from <= @at <= input.size
    and (@done == count or @done < count and @done % blocks.capacity == 0)
    and runs.read(input[from..], @done, is_version_2(input)) is some(run)
    and @at == from + run.size
}

spec fn Reader.patterns(self) -> [u64] {
  if @from <= @input.size and runs.read(@input[@from..], @done, is_version_2(@input)) is some(run) {
    run.patterns
  } else {
    []
  }
}

// Whether `at` is the byte after the first `count` values' blocks, if those are valid.
spec fn is_after(input: [u8], count: Int, at: Int) -> Bool {
  input.size >= header_size
    and if runs.read(input[header_size..], count, is_version_2(input)) is some(run) {
      at == header_size + run.size
    } else {
      true
    }
}

spec fn piece_of<T: Double>(values: [T], index: Int, piece_size: Int) -> [T] {
  start = index * piece_size
  if 0 <= start <= values.size and piece_size >= 0 {
    values[start..min(start + piece_size, values.size)]
  } else {
    []
  }
}

spec fn checksum_of(input: [u8], from: Int, end: Int) -> u32 {
  if 0 <= from <= end <= input.size { crc.crc32c_of(0, input[from..end]) } else { 0 }
}

// Whether the bytes from `from` to `end` are valid blocks, with this checksum and these values.
spec fn is_unpacked<T: Double>(
  input: [u8],
  from: Size,
  end: Int,
  checksum: u32,
  values: [T],
) -> Bool {
  from <= input.size
    and runs.read(input[from..], values.size, is_version_2(input)) is some(run)
    and end == from + run.size
    and checksum == checksum_of(input, from, end)
    and are_made_from(values, run.patterns)
}

spec fn is_outcome_of<T: Double>(outcome: Outcome, input: [u8], from: Size, values: [T]) -> Bool {
  opaque

  match outcome {
    :unpacked(piece) => is_unpacked(input, from, piece.end, piece.checksum, values)
    :refused(_) =>
      from <= input.size and runs.read(input[from..], values.size, is_version_2(input)) is none
  }
}

proof fn stated_sizes_lead_on(input: [u8], done: Int, count: Int, at: Int) {
  require 0 <= done < count, done % blocks.capacity == 0, is_after(input, done, at)

  spec next = min(count - done, blocks.capacity)
  claim if 0 <= at <= input.size
      and drifts.starts_with_block(input[at..], next, is_version_2(input)) {
    is_after(input, done + next, at + drifts.size_of(input[at..], next))
  } else {
    runs.read(input[header_size..], done + next, is_version_2(input)) is none
      and runs.read(input[header_size..], count, is_version_2(input)) is none
  }
}

// A piece that starts where the earlier ones ended either extends them, or shows a flaw in the
// whole.
proof fn pieces_join<T: Double>(
  input: [u8],
  values: [T],
  start: Int,
  end: Int,
  at: Size,
  outcome: Outcome,
) {
  require 0 <= start <= end <= values.size,
    start % blocks.capacity == 0,
    end == values.size or end % blocks.capacity == 0
  require is_unpacked(input, header_size, at, checksum_of(input, header_size, at), values[..start])
  require is_outcome_of(outcome, input, at, values[start..end])

  claim match outcome {
    :unpacked(piece) => at <= piece.end <= input.size
      and piece.checksum == checksum_of(input, at, piece.end)
      and is_unpacked(
        input,
        header_size,
        piece.end,
        checksum_of(input, header_size, piece.end),
        values[..end],
      )
    :refused(_) => runs.read(input[header_size..], values.size, is_version_2(input)) is none
  }

  runs.reading_splits(input[header_size..], start, end - start, is_version_2(input))
  if end < values.size {
    runs.reading_splits(input[header_size..], end, values.size - end, is_version_2(input))
  }
}

proof fn framed_blocks_are_valid<T: Double>(bytes: [u8], header: [u8], values: [T]) {
  require header.size == header_size, has_header(header), count_in(header) == values.size
  require pieces.is_framed(bytes, header, values, is_version_2(header))

  claim contents_of(bytes) is some(patterns) and patterns == patterns_in(values)

  spec end = bytes.size - checksums.size
  runs.reading_ignores_rest(
    bytes[header_size..end],
    bytes[end..],
    values.size,
    is_version_2(header),
  )
}

internal proof fn prefix_is_invalid(input: [u8], size: Size) {
  require size < input.size

  claim contents_of(input) is none or contents_of(input[..size]) is none

  spec prefix = input[..size]
  if contents_of(prefix) is not none {
    runs.reading_ignores_rest(
      prefix[header_size..],
      input[size..],
      count_in(prefix),
      is_version_2(input),
    )
  }
}

internal proof fn checksum_sees_a_changed_byte(input: [u8], damaged: [u8], at: Size) {
  require at < input.size == damaged.size, damaged[at] != input[at]
  require every i in 0..input.size { i == at or damaged[i] == input[i] }

  claim not (has_right_checksum(input) and has_right_checksum(damaged))

  spec end = input.size - checksums.size
  if at < end {
    checksums.a_changed_byte_shows(input[..end], damaged[..end], at)
  }
}
