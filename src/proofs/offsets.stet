// Why shifts of whole words move the bits that the layout says.

part of offsets

// Whether the word's low `count` bits are the lane's, from `place` on.
spec fn has_bits(word: u64, packed: [u8], lane: Int, place: Int, count: Int) -> Bool {
  opaque

  every bit in 0..count { has_bit(word, bit) == bit_at(packed, lane, place + bit) }
}

spec fn field(word: u64, from: Int, width: Int) -> u64 {
  require 0 <= from < 64, 0 <= width < 64

  (word >> from) & low_mask(width)
}

spec fn low_mask(width: Int) -> u64 {
  require 0 <= width < 64

  (u64(1) <<% width) -% 1
}

proof fn same_bits_are_equal(a: u64, b: u64) {
  require every bit in 0..64 { has_bit(a, bit) == has_bit(b, bit) }

  claim a == b by bits
}

// The words that have a field's first and last bits give the whole field.
proof fn joined_words_have_bits(packed: [u8], lane: Int, place: Int, count: Int) {
  require 0 <= place, 1 <= count <= 64

  spec first = word_at(packed, lane, place / 64)
  spec second = word_at(packed, lane, (place + count - 1) / 64)
  spec joined = (first >> (place % 64)) | ((second <<% 1) <<% (63 - place % 64))
  claim has_bits(joined, packed, lane, place, count)
}

proof fn number_has_bits(packed: [u8], lane: Int, place: Int, width: Int) {
  require 0 <= width < 64
  decreases width

  claim every bit in 0..64 {
    has_bit(number_at(packed, lane, place, width), bit)
      == (bit < width and bit_at(packed, lane, place + bit))
  }

  if width > 0 { number_has_bits(packed, lane, place, width - 1) }
}

// A word that has several rows' bits can be split into their offsets.
proof fn field_is_offset(word: u64, packed: [u8], width: Width, rows: Int, group: Int, i: Int) {
  require rows is 1 | 2 | 4, rows * width <= 64, 0 <= group, 0 <= i < rows * lanes
  require has_bits(word, packed, i % lanes, group * (rows * width), rows * width)

  claim 0 <= i / lanes * width < 64
  claim field(word, i / lanes * width, width) == offset_at(packed, width, group * rows * lanes + i)

  spec from = i / lanes * width
  spec place = group * (rows * width) + from
  spec index = group * rows * lanes + i
  prove index % lanes == i % lanes and index / lanes == group * rows + i / lanes
  prove index / lanes * width == place
  number_has_bits(packed, i % lanes, place, width)

  same_bits_are_equal(field(word, from, width), number_at(packed, i % lanes, place, width))
}

proof fn numbers_fit(packed: [u8], lane: Int, place: Int, width: Width) {
  claim number_at(packed, lane, place, width) < 1 << width
}
