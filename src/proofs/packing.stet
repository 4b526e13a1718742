// Why pieces that are packed apart make one run of blocks, and valid data once they're framed.

part of packing

// The first `count` pieces, end to end.
spec fn joined(pieces: [List<u8>], count: Int) -> [u8] {
  require count <= pieces.size
  decreases count

  if count <= 0 { [] } else { joined(pieces, count - 1) + pieces[count - 1] }
}

spec fn is_piece<T: Double>(
  bytes: [u8],
  values: [T],
  start: Int,
  size: Int,
  is_tight: Bool,
) -> Bool {
  opaque

  0 <= start < values.size
    and size >= 0
    and is_packing_of(bytes, values[start..min(start + size, values.size)], is_tight)
}

proof fn joining_adds(pieces: [List<u8>], fewer: Int, count: Int) {
  require fewer <= count <= pieces.size
  decreases count - fewer

  claim joined(pieces, fewer).size <= joined(pieces, count).size

  if fewer < count { joining_adds(pieces, fewer, count - 1) }
}

proof fn block_is_a_packing<T: Double>(bytes: [u8], values: [T], is_tight: Bool) {
  require drifts.is_block_of(bytes, patterns_in(values), is_tight),
    bytes.size <= 8 * values.size + 1

  claim is_packing_of(bytes, values, is_tight)
}

proof fn packings_join<T: Double>(
  first: [u8],
  second: [u8],
  values: [T],
  start: Int,
  end: Int,
  is_tight: Bool,
) {
  require 0 <= start <= end <= values.size, start % blocks.capacity == 0
  require is_packing_of(first, values[..start], is_tight),
    is_packing_of(second, values[start..end], is_tight)

  claim is_packing_of(first + second, values[..end], is_tight)

  runs.runs_join(
    first,
    patterns_in(values[..start]),
    second,
    patterns_in(values[start..end]),
    is_tight,
  )
}

proof fn packed_pieces_join<T: Double>(
  pieces: [List<u8>],
  values: [T],
  piece_size: Int,
  count: Int,
  is_tight: Bool,
) {
  require 0 <= count <= pieces.size, piece_size > 0, piece_size % blocks.capacity == 0
  require every k in 0..count {
    is_piece(pieces[k], values, k * piece_size, piece_size, is_tight)
  }

  decreases count

  claim is_packing_of(
    joined(pieces, count),
    values[..min(count * piece_size, values.size)],
    is_tight,
  )

  if count > 0 {
    spec start = (count - 1) * piece_size
    packed_pieces_join(pieces, values, piece_size, count - 1, is_tight)
    unfold is_piece(pieces[count - 1], values, start, piece_size, is_tight)
    packings_join(
      joined(pieces, count - 1),
      pieces[count - 1],
      values,
      start,
      min(start + piece_size, values.size),
      is_tight,
    )
  }
}

proof fn framed_blocks_are_valid<T: Double>(bytes: [u8], header: [u8], values: [T]) {
  require header.size == frame.header_size,
    frame.has_header(header),
    frame.count_in(header) == values.size
  require is_framed(bytes, header, values, frame.is_version_2(header))

  claim frame.contents_of(bytes) is some(patterns) and patterns == patterns_in(values)

  spec end = bytes.size - checksums.size
  runs.reading_ignores_rest(
    bytes[frame.header_size..end],
    bytes[end..],
    values.size,
    frame.is_version_2(header),
  )
}
