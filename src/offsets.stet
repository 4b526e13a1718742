// Bit-packs integers as offsets from a base, all at one width.
//
// The offsets are dealt in turn to four lanes, so offset i goes to lane i % 4. Each lane packs its
// own offsets into little-endian 64-bit words, lowest bit first, and is padded with zeros to as
// many whole words as the first lane has. A stripe is one word from each lane, and the stripes are
// stored in order. So the four offsets in a row are always at the same bit of their words, and one
// vector shift moves them all.

// An offset has to fit in a double's fraction, which is how the decoder converts it.
pub const max_width = 52

const lanes = 4
const stripe_size = 8 * lanes
const batch_size = 4 * lanes

pub type Width = Int where 0 <= it <= max_width

type Row = [u64; lanes]

pub fn packed_size(count: Size, width: Width) -> Int {
  (count.ceil_div(lanes) * width).ceil_div(64) * stripe_size
}

// Fills `packed` with what `offset_of` makes of the first `count` items, which has to fit the
// width. Up to the next multiple of 16, there have to be more items, whose offsets are 0. Call it
// from a `simd fn`.
pub inline fn pack<T: Plain>(
  items: [T],
  count: Size,
  width: Width,
  edit packed: [u8],
  offset_of: fn(T) -> u64,
) {
  require count.round_up(16) <= items.size, packed.size == packed_size(count, width)

  if width <= 16 {
    pack_groups<4, T>(items, count, width, edit packed, offset_of)
  } else if width <= 32 {
    pack_groups<2, T>(items, count, width, edit packed, offset_of)
  } else {
    pack_groups<1, T>(items, count, width, edit packed, offset_of)
  }
}

// Joins each `rows` rows into a single wider one, so that there are fewer to place in the stripes.
inline fn pack_groups<rows, T: Plain>(
  items: [T],
  count: Size,
  width: Width,
  edit packed: [u8],
  offset_of: fn(T) -> u64,
) {
  require rows * width <= 64

  var writer = Writer {}
  for index in 0..count.ceil_div(rows * lanes) {
    group = items.chunk(index, rows * lanes)
    var joined = [u64(0); lanes]
    for row in 0..rows {
      for lane in 0..lanes {
        joined[lane] |= offset_of(group[row * lanes + lane]) <<% (row * width)
      }
    }

    writer.add(joined, rows * width, edit packed)
  }

  if writer.position < packed.size { writer.store(edit packed) }
}

// Passes what `convert` makes of the offsets to `put`, in order and a few at a time, along with
// the position of the first. Call it from a `simd fn`.
pub inline fn unpack<T: Plain>(
  packed: [u8],
  count: Size,
  width: Width,
  convert: fn(u64) -> T,
  put: fn(Size, [T]),
) {
  require packed.size == packed_size(count, width)

  if width == 0 {
    same = [convert(0); batch_size]
    for index in 0..count / batch_size { put(index * batch_size, same) }
  } else if width <= 16 {
    unpack_batches<4, T>(packed, count, width, convert, put)
  } else if width <= 32 {
    unpack_batches<2, T>(packed, count, width, convert, put)
  } else {
    unpack_batches<1, T>(packed, count, width, convert, put)
  }

  mask = (u64(1) << width) - 1
  for index in count / batch_size * batch_size / lanes..count.ceil_div(lanes) {
    row = if width == 0 { [u64(0); lanes] } else { read_row(packed, index, width) }
    var values = [convert(0); lanes]
    for lane in 0..lanes { values[lane] = convert(row[lane] & mask) }
    start = index * lanes
    if start + lanes <= count { put(start, values) } else { put(start, values[..count - start]) }
  }
}

// Does all of the whole batches. It reads each `rows` rows as a single wider one, and splits that.
inline fn unpack_batches<rows, T: Plain>(
  packed: [u8],
  count: Size,
  width: Width,
  convert: fn(u64) -> T,
  put: fn(Size, [T]),
) {
  require 1 <= rows * width <= 64

  mask = (u64(1) << width) - 1
  for index in 0..count / batch_size {
    packed.prefetch(packed.size + 64 * index)  // What follows will be read next.
    var joined = [u64(0); batch_size]
    for group in 0..4 / rows {
      row = read_row(packed, index * (4 / rows) + group, rows * width)
      for i in 0..rows * lanes { joined[group * rows * lanes + i] = row[i % lanes] }
    }

    var batch = [convert(0); batch_size]
    for i in 0..batch_size {
      batch[i] = convert((joined[i] >> (i / lanes % rows * width)) & mask)
    }

    put(index * batch_size, batch)
  }
}

// Holds the stripe that's being filled, and the byte at which it will be stored.
type Writer {
  pending: Row = [0; lanes],
  pending_bits: Int where 0 <= it < 64 = 0,
  position: Size = 0,
}

inline fn Writer.add(edit self, row: Row, width: Int, edit packed: [u8]) {
  require 0 <= width <= 64

  for lane in 0..lanes { @pending[lane] |= row[lane] <<% @pending_bits }
  room = 64 - @pending_bits
  if width < room {
    @pending_bits += width
  } else {
    @store(edit packed)

    // The bits that didn't fit begin the next stripe.
    for lane in 0..lanes { @pending[lane] = (row[lane] >> 1) >> (room - 1) }
    @pending_bits = width - room
  }
}

inline fn Writer.store(edit self, edit packed: [u8]) {
  edit stripe = packed[@position..@position + stripe_size]
  for lane in 0..lanes { stripe.store_le64(8 * lane, @pending[lane]) }
  @position += stripe_size
}

// The bits above the width are left for the caller to drop.
inline fn read_row(packed: [u8], index: Size, width: Int) -> Row {
  require 1 <= width <= 64

  // Dividing by 64 would take four instructions, to allow for a negative number.
  first_bit = index * width
  shift = first_bit & 63

  // These are the stripes that have the row's first and last bits. If they're the same one, all
  // that comes from the second is above the width, so no branch is needed.
  first = stripe_at(packed, first_bit >> 6)
  second = stripe_at(packed, (first_bit + width - 1) >> 6)

  var row = [u64(0); lanes]
  for lane in 0..lanes {
    low = first.load_le64(8 * lane) >> shift
    high = (second.load_le64(8 * lane) <<% 1) <<% (63 - shift)
    row[lane] = low | high
  }

  row
}

inline fn stripe_at(packed: [u8], index: Int) -> [u8] {
  packed[index * stripe_size..(index + 1) * stripe_size]
}
