// Why a Writer puts each offset's bits where the layout says.

part of offsets

spec fn fits(word: u64, width: Int) -> Bool {
  opaque

  every bit in width..64 { not has_bit(word, bit) }
}

spec fn has_field(word: u64, from: Int, width: Int, value: u64) -> Bool {
  opaque

  every bit in 0..width { has_bit(word, from + bit) == has_bit(value, bit) }
}

// How many bits each lane has been given.
spec fn Writer.bit_count(self) -> Int { @position / stripe_size * 64 + @pending_bits }

spec fn Writer.is_valid(self) -> Bool {
  @position % stripe_size == 0 and every lane in 0..lanes { fits(@pending[lane], @pending_bits) }
}

// A bit that the lane has been given, whether or not it has been stored yet.
spec fn Writer.bit(self, packed: [u8], lane: Int, place: Int) -> Bool {
  opaque

  if place / 64 < @position / stripe_size { return bit_at(packed, lane, place) }
  has_bit(@pending.get(lane) else 0, place % 64)
}

spec fn Writer.has_offset(self, packed: [u8], width: Int, i: Int, offset: u64) -> Bool {
  opaque

  every bit in 0..width {
    @bit(packed, i % lanes, i / lanes * width + bit) == has_bit(offset, bit)
  }
}

spec fn Writer.ends_with(self, packed: [u8], lane: Int, word: u64, width: Int) -> Bool {
  opaque

  every bit in 0..width {
    @bit(packed, lane, @bit_count() - width + bit) == has_bit(word, bit)
  }
}

spec fn Writer.continues(self, packed: [u8], before: Writer, packed_before: [u8]) -> Bool {
  every lane in 0..lanes { @continues_lane(packed, before, packed_before, lane) }
}

spec fn Writer.continues_lane(
  self,
  packed: [u8],
  before: Writer,
  packed_before: [u8],
  lane: Int,
) -> Bool {
  opaque

  every place in 0..before.bit_count() {
    @bit(packed, lane, place) == before.bit(packed_before, lane, place)
  }
}

proof fn small_numbers_fit(value: u64, width: Width) {
  require value < 1 << width

  claim every bit in width..64 { not has_bit(value, bit) }
}

proof fn field_is_added(word: u64, from: Int, width: Width, value: u64) {
  require 0 <= from < 64, from + width <= 64, fits(word, from), value < 1 << width

  claim fits(word | (value <<% from), from + width)
  claim has_field(word | (value <<% from), from, width, value)

  small_numbers_fit(value, width)
}

proof fn field_stays(word: u64, from: Int, width: Width, value: u64, later: u64, shift: Int) {
  require 0 <= from, from + width <= shift < 64, has_field(word, from, width, value)

  claim has_field(word | (later <<% shift), from, width, value)
}

// This is what `Writer.add` does to one lane.
proof fn word_is_added(
  before: Writer,
  packed_before: [u8],
  after: Writer,
  packed: [u8],
  lane: Int,
  word: u64,
  width: Int,
) {
  require 0 <= lane < lanes, 0 <= width <= 64, before.is_valid(), fits(word, width)
  require after.bit_count() == before.bit_count() + width
  require before.position <= packed.size == packed_before.size
  require packed[..before.position] == packed_before[..before.position]

  spec filled = before.pending[lane] | (word <<% before.pending_bits)

  require if before.pending_bits + width < 64 {
    after.pending[lane] == filled
  } else {
    word_at(packed, lane, before.position / stripe_size) == filled
      and after.pending[lane] == (word >> 1) >> (63 - before.pending_bits)
  }

  claim fits(after.pending[lane], after.pending_bits)
  claim after.continues_lane(packed, before, packed_before, lane)
  claim after.ends_with(packed, lane, word, width)
}

proof fn offset_stays(
  before: Writer,
  packed_before: [u8],
  after: Writer,
  packed: [u8],
  width: Width,
  row_count: Int,
  i: Int,
  offset: u64,
) {
  require 0 <= i < row_count * lanes, before.bit_count() == row_count * width
  require before.has_offset(packed_before, width, i, offset),
    after.continues(packed, before, packed_before)

  claim after.has_offset(packed, width, i, offset)
}

proof fn field_becomes_offset(
  writer: Writer,
  packed: [u8],
  word: u64,
  width: Width,
  rows: Int,
  first_row: Int,
  i: Int,
  offset: u64,
) {
  require 0 <= first_row * lanes <= i < (first_row + rows) * lanes
  require writer.bit_count() == first_row * width + rows * width
  require writer.ends_with(packed, i % lanes, word, rows * width)
  require has_field(word, (i - first_row * lanes) / lanes * width, width, offset)

  claim writer.has_offset(packed, width, i, offset)
}

// The last stripe is stored, unless it would hold nothing but padding.
proof fn stored_offset_is_read(
  writer: Writer,
  packed_before: [u8],
  packed: [u8],
  width: Width,
  count: Size,
  i: Int,
  offset: u64,
) {
  require 0 <= i < count, offset < 1 << width, writer.has_offset(packed_before, width, i, offset)
  require writer.is_valid(), writer.bit_count() >= count.ceil_div(lanes) * width
  require writer.position <= packed.size == packed_before.size,
    packed.size == packed_size(count, width)
  require packed[..writer.position] == packed_before[..writer.position]
  require writer.position == packed.size
    or word_at(packed, i % lanes, writer.position / stripe_size) == writer.pending[i % lanes]

  claim offset_at(packed, width, i) == offset

  spec (lane, place) = (i % lanes, i / lanes * width)
  prove 0 <= place <= count.ceil_div(lanes) * width - width
  prove every bit in 0..width { bit_at(packed, lane, place + bit) == has_bit(offset, bit) }

  small_numbers_fit(offset, width)
  number_has_bits(packed, lane, place, width)
  same_bits_are_equal(number_at(packed, lane, place, width), offset)
}
