// Packs a list's blocks on several cores, a piece of the list to each, and adds the checksum. How
// the list is divided doesn't change the bytes.

import crc
import parallel
import ./blocks
import ./checksums
import ./doubles { Double }

// How to divide a list, in blocks. Tests pass smaller numbers than these, which were the fastest.
pub data Sizes {
  // Other cores take too long to start on a list that's no longer than this.
  single_core: Size = 4,
  max_piece: Size where it > 0 = 64,

  // A longer list is packed this much at a time, so that its bytes aren't all held twice.
  wave: Size where it > 0 = 2048,
}

const min_piece_count = 4

// Returns the header, the values' blocks and the checksum of both.
pub fn pack<T: Double>(header: [u8], values: [T], sizes: Sizes = Sizes {}) -> List<u8> {
  if values.size <= sizes.single_core * blocks.capacity {
    join(header, [pack_piece(values, values.size)])
  } else if values.size <= sizes.wave * blocks.capacity {
    join(header, pack_pieces(values, sizes))
  } else {
    pack_in_waves(header, values, sizes)
  }
}

fn most_bytes(count: Size) -> Int { 8 * count + count.ceil_div(blocks.capacity) }

// Packs the first `count` values. The rest are only loaded into the cache, for the next piece.
fn pack_piece<T: Double>(values: [T], count: Size) -> List<u8> {
  require count <= values.size

  var piece = List<u8>(), packer = blocks.Packer()
  piece.reserve_exact(most_bytes(count))
  for start in 0..count by blocks.capacity {
    end = min(start + blocks.capacity, count)
    packer.pack(values[start..end], values[end..], edit piece)
  }

  piece
}

fn pack_pieces<T: Double>(values: [T], sizes: Sizes) -> List<List<u8>> {
  block_count = values.size.ceil_div(blocks.capacity)
  piece_size = min(block_count.ceil_div(min_piece_count), sizes.max_piece) * blocks.capacity
  parallel.filled_by(values.size.ceil_div(piece_size), index => {
    rest = values[index * piece_size..]
    pack_piece(rest, min(piece_size, rest.size))
  })
}

// The result has no spare capacity, since a caller may keep thousands of them.
fn join(header: [u8], pieces: [List<u8>]) -> List<u8> {
  var output = List<u8>()
  output.reserve_exact(header.size + pieces.sum(piece => piece.size) + checksums.size)
  output.extend(header)
  for piece in pieces { output.extend(piece) }
  output.put_le32(crc.crc32c(0, output))
  output
}

fn pack_in_waves<T: Double>(header: [u8], values: [T], sizes: Sizes) -> List<u8> {
  // The system only finds memory for the part of a list this long that's written to.
  room = header.size + most_bytes(values.size) + checksums.size
  var output = List.filled(room, u8(0))
  output[..header.size].copy_from(header)

  var end = header.size, checksum = crc.crc32c(0, header)
  for wave in values.chunks(sizes.wave * blocks.capacity) {
    pieces = pack_pieces(wave, sizes)
    var bounds: List<Int> = [end]
    for piece in pieces {
      end += piece.size
      bounds.push(end)
    }

    shares = parallel.map_parts(edit output, bounds, (i, edit part) => {
      part.copy_from(pieces[i])
      checksums.share(crc.crc32c(0, part), size_after: end - bounds[i + 1])
    })

    checksum = checksums.share(checksum, size_after: end - bounds[0])
    for share in shares { checksum ^= share }
  }

  output.store_le32(end, checksum)
  output.truncate(end + checksums.size)

  // Giving back the unused addresses takes a copy, which is only worth it for a small result.
  if output.size < room / 16 { output.shrink_to_fit() }
  output
}
