// Packs a list. Its blocks are packed on several cores, a piece of the list to each, and then
// joined between the header and the checksum. How the list is divided doesn't change the bytes.

part proofs/packing

import crc
import parallel
import ./blocks
import ./checksums
import ./doubles { Double, patterns_in }
import ./drifts
import ./frame
import ./pieces { blocks_in_each }
import ./powers
import ./runs

// How to divide a list, in blocks. Tests pass smaller numbers than these, which were the fastest.
data Sizes {
  // Other cores take too long to start on a list that's no longer than this.
  single_core: Size = 4,
  max_piece: Size where it > 0 = 64,

  // A longer list's pieces are also joined on several cores.
  single_core_join: Size = 2048,
}

pub fn pack<T: Double>(values: [T], tight: Bool) -> List<u8> {
  claim never panics
  claim frame.contents_of(result) is some(patterns) and patterns == patterns_in(values)
  claim result.size <= 8 * values.size + values.size.ceil_div(1024) + 16

  ordinary = pack_one_way(values, is_tight: false)
  if not tight { return ordinary }

  // Only a block that's smaller is replaced, so the same size means that none was.
  drifted = pack_one_way(values, is_tight: true)
  if drifted.size < ordinary.size { drifted } else { ordinary }
}

fn pack_one_way<T: Double>(values: [T], is_tight: Bool) -> List<u8> {
  claim never panics
  claim frame.contents_of(result) is some(patterns) and patterns == patterns_in(values)
  claim result.size <= 8 * values.size + values.size.ceil_div(1024) + 16
  claim result.get(3) == if is_tight { 2 } else { 1 }

  header = frame.header_for(values.size, is_tight)
  bytes = pack_framed(header, values, is_tight: is_tight)
  proof framed_blocks_are_valid(bytes, header, values)
  bytes
}

// Whether the bytes are these values' blocks, and have at most one more for each block than the
// values do.
spec fn is_packing_of<T: Double>(bytes: [u8], values: [T], is_tight: Bool) -> Bool {
  opaque

  claim if result {
    bytes.size <= 8 * values.size + values.size.ceil_div(blocks.capacity)
  }

  runs.is_run_of(bytes, patterns_in(values), allows_drift: is_tight)
    and bytes.size <= 8 * values.size + values.size.ceil_div(blocks.capacity)
}

// Whether the bytes are the header, the values' blocks and the checksum of both.
spec fn is_framed<T: Double>(bytes: [u8], header: [u8], values: [T], is_tight: Bool) -> Bool {
  end = bytes.size - checksums.size
  header.size <= end
    and bytes[..header.size] == header
    and is_packing_of(bytes[header.size..end], values, is_tight)
    and bytes[end..].load_le32(0) == crc.crc32c_of(0, bytes[..end])
}

// The result has no spare capacity, since a caller may keep many of them. Room that's never written
// to still takes memory, if the allocator has used it before.
fn pack_framed<T: Double>(
  header: [u8],
  values: [T],
  sizes: Sizes = Sizes {},
  is_tight: Bool = false,
) -> List<u8> {
  claim never panics
  claim is_framed(result, header, values, is_tight)

  block_count = values.size.ceil_div(blocks.capacity)
  if block_count <= sizes.single_core {
    join(header, [pack_piece(values, values.size, is_tight)])
  } else if block_count <= sizes.single_core_join {
    join(header, pack_pieces(values, sizes, is_tight))
  } else {
    join_in_parallel(header, pack_pieces(values, sizes, is_tight))
  }
}

fn most_bytes(count: Size) -> Int { 8 * count + count.ceil_div(blocks.capacity) }

// Packs the first `count` values. The rest are only loaded into the cache, for the next piece.
fn pack_piece<T: Double>(values: [T], count: Size, is_tight: Bool) -> List<u8> {
  require count <= values.size

  claim never panics
  claim is_packing_of(result, values[..count], is_tight)

  var piece = List<u8>(), packer = blocks.Packer()
  piece.reserve_exact(most_bytes(count))
  for index in 0..count.ceil_div(blocks.capacity) {
    invariant is_packing_of(piece, values[..min(index * blocks.capacity, count)], is_tight)

    start = index * blocks.capacity
    end = min(start + blocks.capacity, count)
    spec before = piece
    powers.pack_block(edit packer, values[start..end], values[end..], is_tight, edit piece)
    proof block_is_a_packing(piece[before.size..], values[start..end], is_tight)
    proof packings_join(before, piece[before.size..], values, start, end, is_tight)
  }

  piece
}

fn pack_pieces<T: Double>(values: [T], sizes: Sizes, is_tight: Bool) -> List<List<u8>> {
  proved require not values.is_empty()

  claim never panics
  claim is_packing_of(joined(result, result.size), values, is_tight)

  piece_size = blocks_in_each(values.size, sizes.max_piece) * blocks.capacity
  pieces = parallel.filled_by(values.size.ceil_div(piece_size), index => {
    rest = values[index * piece_size..]
    var piece = pack_piece(rest, min(piece_size, rest.size), is_tight)
    piece.shrink_to_fit()  // The next piece can then use the same room.
    piece
  })

  proof packed_pieces_join(pieces, values, piece_size, pieces.size, is_tight)
  pieces
}

fn join(header: [u8], pieces: [List<u8>]) -> List<u8> {
  spec body = header + joined(pieces, pieces.size)
  proved require body.size <= 1 << 56

  claim never panics
  claim result.size == body.size + checksums.size and result[..body.size] == body
  claim result[body.size..].load_le32(0) == crc.crc32c_of(0, body)

  var output = List<u8>()
  output.reserve_exact(header.size + total_size(pieces) + checksums.size)
  output.extend(header)
  for i, piece in pieces {
    invariant output == header + joined(pieces, i)

    output.extend(piece)
  }

  output.put_le32(crc.crc32c(0, output))
  output
}

fn total_size(pieces: [List<u8>]) -> Size {
  proved require joined(pieces, pieces.size).size <= 1 << 56

  claim never panics
  claim result == joined(pieces, pieces.size).size

  var size: Size = 0
  for i, piece in pieces {
    invariant size == joined(pieces, i).size

    proof joining_adds(pieces, i + 1, pieces.size)
    size += piece.size
  }

  size
}

fn join_in_parallel(header: [u8], pieces: [List<u8>]) -> List<u8> {
  spec body = header + joined(pieces, pieces.size)
  proved require body.size <= 1 << 56

  claim never panics
  claim result.size == body.size + checksums.size and result[..body.size] == body
  claim result[body.size..].load_le32(0) == crc.crc32c_of(0, body)

  size = total_size(pieces)
  end = header.size + size
  var output = List.filled(end + checksums.size, u8(0))
  output[..header.size].copy_from(header)
  checksum = put_pieces(pieces, edit output[header.size..end])
  proof checksums.checksums_join(header, joined(pieces, pieces.size))
  output.store_le32(end, checksums.share(crc.crc32c(0, header), size_after: size) ^ checksum)
  output
}

// Copies the pieces on several cores, and returns the checksum of them all.
fn put_pieces(pieces: [List<u8>], edit output: [u8]) -> u32 {
  proved require output.size == joined(pieces, pieces.size).size

  claim never panics
  claim output == joined(pieces, pieces.size) and result == crc.crc32c_of(0, output)

  var bounds: List<Int> = [0]
  for i, piece in pieces {
    invariant every k in 0..i + 1 {
      bounds[k] == joined(pieces, k).size and bounds[k] <= output.size
    }

    proof joining_adds(pieces, i + 1, pieces.size)
    bounds.push(bounds[i] + piece.size)
  }

  end = output.size
  shares = parallel.map_parts(edit output, bounds, (i, edit part) => {
    part.copy_from(pieces[i])
    checksums.share(crc.crc32c(0, part), size_after: end - bounds[i + 1])
  })

  prove every k in 0..pieces.size {
    shares[k] == checksums.share_of(pieces[k], end - bounds[k + 1])
  }

  var checksum = u32(0)
  proof checksums.nothing_has_no_share(end)
  for i, share in shares {
    invariant checksum == checksums.share_of(joined(pieces, i), end - bounds[i])

    proof checksums.shares_add_up(joined(pieces, i), pieces[i], end - bounds[i + 1])
    checksum ^= share
  }

  checksum
}
