// Bit-packs integers as offsets from a base, all at one width.
//
// The offsets are dealt in turn to four lanes, so offset i goes to lane i % 4. Each lane packs its
// own offsets into little-endian 64-bit words, lowest bit first, and is padded with zeros to as
// many whole words as the first lane has. A stripe is one word from each lane, and the stripes are
// stored in order. So the four offsets in a row are always at the same bit of their words, and one
// vector shift moves them all.

part proofs/offsets, proofs/writing_offsets

// An offset has to fit in a double's fraction, which is how the decoder converts it.
pub const max_width = 52

const lanes = 4
const stripe_size = 8 * lanes
const batch_size = 4 * lanes

pub type Width = Int where 0 <= it <= max_width

type Row = [u64; lanes]

// The layout, a bit at a time. Both directions are proved against it.
pub spec fn offset_at(packed: [u8], width: Width, i: Int) -> u64 {
  opaque

  claim result < 1 << width and result < 1 << max_width by {
    numbers_fit(packed, i % lanes, i / lanes * width, width)
  }

  number_at(packed, i % lanes, i / lanes * width, width)
}

spec fn number_at(packed: [u8], lane: Int, place: Int, width: Int) -> u64 {
  opaque

  require width < 64
  decreases width

  if width <= 0 { return 0 }
  top = if bit_at(packed, lane, place + width - 1) { u64(1) <<% (width - 1) } else { 0 }
  number_at(packed, lane, place, width - 1) | top
}

spec fn bit_at(packed: [u8], lane: Int, place: Int) -> Bool {
  has_bit(word_at(packed, lane, place / 64), place % 64)
}

spec fn word_at(packed: [u8], lane: Int, stripe: Int) -> u64 {
  at = stripe * stripe_size + 8 * lane
  if 0 <= at <= packed.size - 8 { packed[at..at + 8].load_le64(0) } else { 0 }
}

pub fn packed_size(count: Size, width: Width) -> Int {
  (count.ceil_div(lanes) * width).ceil_div(64) * stripe_size
}

// Returns the greatest width at which `count` offsets take no more than `size` bytes.
pub fn widest(count: Size, size: Size) -> Width {
  require count > 0

  claim every width: Width { (packed_size(count, width) <= size) == (width <= result) }

  min(size / stripe_size * 64 / count.ceil_div(lanes), max_width)
}

// Fills `packed` with what `offset_of` makes of the first `count` items, which has to fit the
// width. Up to the next multiple of 16, there have to be more items, whose offsets are 0. Call it
// from a `simd fn`.
pub inline fn pack<T: Plain>(
  items: [T],
  count: Size,
  width: Width,
  edit packed: [u8],
  offset_of: fn(T) -> u64,
) {
  require count.round_up(16) <= items.size, packed.size == packed_size(count, width)
  proved require every i in 0..count.round_up(16) { offset_of(items[i]) < 1 << width }

  claim never panics
  claim every i in 0..count { offset_at(packed, width, i) == offset_of(items[i]) }

  if width <= 16 {
    pack_groups<4, T>(items, count, width, edit packed, offset_of)
  } else if width <= 32 {
    pack_groups<2, T>(items, count, width, edit packed, offset_of)
  } else {
    pack_groups<1, T>(items, count, width, edit packed, offset_of)
  }
}

// Joins each `rows` rows into a single wider one, so that there are fewer to place in the stripes.
inline fn pack_groups<rows, T: Plain>(
  items: [T],
  count: Size,
  width: Width,
  edit packed: [u8],
  offset_of: fn(T) -> u64,
) {
  proved require rows is 1 | 2 | 4, rows * width <= 64
  proved require count.round_up(16) <= items.size, packed.size == packed_size(count, width)
  proved require every i in 0..count.round_up(16) { offset_of(items[i]) < 1 << width }

  claim never panics
  claim every i in 0..count { offset_at(packed, width, i) == offset_of(items[i]) }

  spec group_size = rows * lanes
  var writer = Writer {}
  for index in 0..count.ceil_div(rows * lanes) {
    invariant writer.is_valid() and writer.bit_count() == index * (rows * width)
    invariant every i in 0..index * group_size {
      writer.has_offset(packed, width, i, offset_of(items[i]))
    }

    group = items.chunk(index, rows * lanes)
    prove every i in 0..group_size { identical(group[i], items[index * group_size + i]) }
    joined = join_rows<rows, T>(group, width, offset_of)

    spec (before, packed_before) = (writer, packed)
    prove width == 0 or index * rows * width < count.ceil_div(lanes) * width
    writer.add(joined, rows * width, edit packed)
    prove every i in 0..index * group_size {
      writer.has_offset(packed, width, i, offset_of(items[i]))
    } by {
      offset_stays(
        before,
        packed_before,
        writer,
        packed,
        width,
        index * rows,
        i,
        offset_of(items[i]),
      )
    }

    prove every i in index * group_size..(index + 1) * group_size {
      writer.has_offset(packed, width, i, offset_of(items[i]))
    } by {
      field_becomes_offset(
        writer,
        packed,
        joined[i % lanes],
        width,
        rows,
        index * rows,
        i,
        offset_of(items[i]),
      )
    }
  }

  spec (before, packed_before) = (writer, packed)
  prove count.ceil_div(lanes) * width <= count.ceil_div(group_size) * rows * width
  if writer.position < packed.size { writer.store(edit packed) }
  prove every i in 0..count { offset_at(packed, width, i) == offset_of(items[i]) } by {
    stored_offset_is_read(before, packed_before, packed, width, count, i, offset_of(items[i]))
  }
}

inline fn join_rows<rows, T: Plain>(group: [T], width: Width, offset_of: fn(T) -> u64) -> Row {
  proved require rows is 1 | 2 | 4, rows * width <= 64, group.size == rows * lanes
  proved require every i in 0..rows * lanes { offset_of(group[i]) < 1 << width }

  claim never panics
  claim every lane in 0..lanes { fits(result[lane], rows * width) }
  claim every i in 0..rows * lanes {
    has_field(result[i % lanes], i / lanes * width, width, offset_of(group[i]))
  }

  var joined = [u64(0); lanes]
  for row in 0..rows {
    invariant every k in 0..lanes { fits(joined[k], row * width) }
    invariant every i in 0..row * lanes {
      has_field(joined[i % lanes], i / lanes * width, width, offset_of(group[i]))
    }

    spec before = joined
    for lane in 0..lanes {
      joined[lane] |= offset_of(group[row * lanes + lane]) <<% (row * width)
    }

    prove every k in 0..lanes {
      joined[k] == before[k] | (offset_of(group[row * lanes + k]) <<% (row * width))
    }

    prove every k in 0..lanes {
      fits(joined[k], (row + 1) * width)
        and has_field(joined[k], row * width, width, offset_of(group[row * lanes + k]))
    } by {
      field_is_added(before[k], row * width, width, offset_of(group[row * lanes + k]))
    }

    prove every i in 0..row * lanes {
      has_field(joined[i % lanes], i / lanes * width, width, offset_of(group[i]))
    } by {
      field_stays(
        before[i % lanes],
        i / lanes * width,
        width,
        offset_of(group[i]),
        offset_of(group[row * lanes + i % lanes]),
        row * width,
      )
    }
  }

  joined
}

// Passes what `convert` makes of the offsets to `put`, in order and a few at a time, along with
// the position of the first. Call it from a `simd fn`.
pub inline fn unpack<T: Plain>(
  packed: [u8],
  count: Size,
  width: Width,
  convert: fn(u64) -> T,
  put: fn(Int, [T]),
) {
  require packed.size == packed_size(count, width)

  if width == 0 {
    same = [convert(0); batch_size]
    for index in 0..count / batch_size { put(index * batch_size, same) }
  } else if width <= 16 {
    unpack_batches<4, T>(packed, count, width, convert, put)
  } else if width <= 32 {
    unpack_batches<2, T>(packed, count, width, convert, put)
  } else {
    unpack_batches<1, T>(packed, count, width, convert, put)
  }

  for index in count / batch_size * batch_size / lanes..count.ceil_div(lanes) {
    values = convert_each(read_offsets(packed, count, index, width), convert)
    start = index * lanes
    if start + lanes <= count { put(start, values) } else { put(start, values[..count - start]) }
  }
}

// Does all of the whole batches.
inline fn unpack_batches<rows, T: Plain>(
  packed: [u8],
  count: Size,
  width: Width,
  convert: fn(u64) -> T,
  put: fn(Int, [T]),
) {
  require 1 <= rows * width <= 64

  for index in 0..count / batch_size {
    packed.prefetch(packed.size + 64 * index)  // What follows will be read next.
    put(index * batch_size, convert_each(read_batch<rows>(packed, count, index, width), convert))
  }
}

inline fn convert_each<T: Plain, n>(offsets: [u64; n], convert: fn(u64) -> T) -> [T; n] {
  claim every i in 0..n { identical(result[i], convert(offsets[i])) }

  var values = [convert(0); n]
  for i in 0..n { values[i] = convert(offsets[i]) }
  values
}

// Reads each `rows` rows as a single wider one, and splits that.
inline fn read_batch<rows>(
  packed: [u8],
  count: Size,
  index: Size,
  width: Width,
) -> [u64; batch_size] {
  proved require rows is 1 | 2 | 4, 1 <= rows * width <= 64
  proved require index < count / batch_size, packed.size == packed_size(count, width)

  claim never panics
  claim every i in 0..batch_size {
    result[i] == offset_at(packed, width, index * batch_size + i)
  }

  spec group_size = rows * lanes
  var joined = [u64(0); batch_size]
  for group in 0..4 / rows {
    invariant every i in 0..group * group_size {
      has_bits(
        joined[i],
        packed,
        i % lanes,
        (index * (4 / rows) + i / group_size) * (rows * width),
        rows * width,
      )
    }

    prove (index * (4 / rows) + group + 1) * (rows * width) <= count.ceil_div(lanes) * width
    row = read_row(packed, index * (4 / rows) + group, rows * width)
    for i in 0..rows * lanes { joined[group * rows * lanes + i] = row[i % lanes] }
  }

  mask = (u64(1) << width) - 1
  var offsets = [u64(0); batch_size]
  for i in 0..batch_size {
    invariant every k in 0..i {
      offsets[k] == offset_at(packed, width, index * batch_size + k)
    }

    proof field_is_offset(
      joined[i],
      packed,
      width,
      rows,
      index * (4 / rows) + i / group_size,
      i % group_size,
    )
    offsets[i] = (joined[i] >> (i / lanes % rows * width)) & mask
  }

  offsets
}

// Reads one row.
inline fn read_offsets(packed: [u8], count: Size, index: Size, width: Width) -> Row {
  proved require index < count.ceil_div(lanes), packed.size == packed_size(count, width)

  claim never panics
  claim every lane in 0..lanes {
    result[lane] == offset_at(packed, width, index * lanes + lane)
  }

  if width == 0 { return [0; lanes] }

  row = read_row(packed, index, width)
  var offsets = [u64(0); lanes]
  for lane in 0..lanes {
    proof field_is_offset(row[lane], packed, width, 1, index, lane)
    offsets[lane] = row[lane] & ((u64(1) << width) - 1)
  }

  offsets
}

// Holds the stripe that's being filled, and the byte at which it will be stored.
type Writer {
  pending: Row = [0; lanes],
  pending_bits: Int where 0 <= it < 64 = 0,
  position: Size = 0,
}

inline fn Writer.add(edit self, row: Row, width: Int, edit packed: [u8]) {
  require 0 <= width <= 64
  proved require @is_valid(), (@bit_count() + width) / 64 * stripe_size <= packed.size
  proved require every lane in 0..lanes { fits(row[lane], width) }

  claim never panics
  claim @is_valid() and @bit_count() == (old self).bit_count() + width
  claim @continues(packed, old self, old packed)
  claim every lane in 0..lanes { @ends_with(packed, lane, row[lane], width) }

  for lane in 0..lanes { @pending[lane] |= row[lane] <<% @pending_bits }
  room = 64 - @pending_bits
  if width < room {
    @pending_bits += width
  } else {
    @store(edit packed)

    // The bits that didn't fit begin the next stripe.
    for lane in 0..lanes { @pending[lane] = (row[lane] >> 1) >> (room - 1) }
    @pending_bits = width - room
  }

  prove every lane in 0..lanes {
    fits(@pending[lane], @pending_bits)
      and @continues_lane(packed, old self, old packed, lane)
      and @ends_with(packed, lane, row[lane], width)
  } by {
    word_is_added(old self, old packed, self, packed, lane, row[lane], width)
  }
}

inline fn Writer.store(edit self, edit packed: [u8]) {
  proved require @position % stripe_size == 0, @position + stripe_size <= packed.size

  claim never panics
  claim self == Writer { ..old self, position: old @position + stripe_size }
  claim packed[..old @position] == (old packed)[..old @position]
  claim every lane in 0..lanes {
    word_at(packed, lane, old @position / stripe_size) == @pending[lane]
  }

  edit stripe = packed[@position..@position + stripe_size]
  for lane in 0..lanes { stripe.store_le64(8 * lane, @pending[lane]) }
  @position += stripe_size
}

// The bits above the width are left for the caller to drop.
inline fn read_row(packed: [u8], index: Size, width: Int) -> Row {
  require 1 <= width <= 64
  proved require (index + 1) * width <= packed.size / stripe_size * 64

  claim never panics
  claim every lane in 0..lanes { has_bits(result[lane], packed, lane, index * width, width) }

  // Dividing by 64 would take four instructions, to allow for a negative number.
  first_bit = index * width
  shift = first_bit & 63

  // These are the stripes that have the row's first and last bits. If they're the same one, all
  // that comes from the second is above the width, so no branch is needed.
  first = stripe_at(packed, first_bit >> 6)
  second = stripe_at(packed, (first_bit + width - 1) >> 6)

  var row = [u64(0); lanes]
  for lane in 0..lanes {
    invariant every k in 0..lane { has_bits(row[k], packed, k, first_bit, width) }

    proof joined_words_have_bits(packed, lane, first_bit, width)
    low = first.load_le64(8 * lane) >> shift
    high = (second.load_le64(8 * lane) <<% 1) <<% (63 - shift)
    row[lane] = low | high
  }

  row
}

inline fn stripe_at(packed: [u8], index: Int) -> [u8] {
  packed[index * stripe_size..(index + 1) * stripe_size]
}
