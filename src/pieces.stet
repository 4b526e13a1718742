// Divides a list among cores, for packing and for unpacking. A piece is some blocks in a row.

import ./blocks

const min_piece_count = 4

// Returns how many blocks go in each piece of a list of `count` values. The last may have fewer.
pub fn blocks_in_each(count: Size, most: Size) -> Size {
  min(count.ceil_div(blocks.capacity).ceil_div(min_piece_count), most)
}
