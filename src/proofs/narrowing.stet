// Why narrowing a block to a span adds one patch for each of the span's far-off values.

part of blocks

// Whether `after` is what `Integers.narrow` makes of `before`.
spec fn is_narrowed(before: Integers, after: Integers, span: Span, count: Count) -> Bool {
  opaque

  before.has_flags_for(count) and after.has_flags_for(count) and every i in 0..count {
    identical(after.numbers[i], decimals.narrowed(before.numbers[i], F64(span.low), F64(span.high)))
  }
}

// The number of bits that are set, from this one up.
spec fn ones_from(word: u64, bit: Int) -> Int {
  opaque

  require 0 <= bit <= 64

  if bit == 64 { 0 } else { (word >> bit).count_ones() }
}

proof fn each_bit_counts(word: u64, bit: Int) {
  require 0 <= bit < 64

  claim ones_from(word, bit) == ones_from(word, bit + 1) + Int(has_bit(word, bit))

  spec rest = word >> bit
  prove rest >> 1 == if bit == 63 { 0 } else { word >> (bit + 1) } by bits
}

proof fn far_off_are_flagged(
  before: Integers,
  after: Integers,
  span: Span,
  count: Count,
  words: Int,
) {
  require is_narrowed(before, after, span, count), 0 <= words <= count.ceil_div(64)
  decreases words

  claim after.flag_count(words)
    == before.flag_count(words) + span.far_off_count(before.numbers[..64 * words])

  if words > 0 {
    far_off_are_flagged(before, after, span, count, words - 1)
    word_gains_far_off(before, after, span, count, words - 1, 0)
  }
}

proof fn word_gains_far_off(
  before: Integers,
  after: Integers,
  span: Span,
  count: Count,
  word: Int,
  bit: Int,
) {
  require is_narrowed(before, after, span, count), 0 <= word < count.ceil_div(64), 0 <= bit <= 64
  decreases 64 - bit

  spec at = 64 * word + bit
  claim ones_from(after.flags_in(word), bit) - ones_from(before.flags_in(word), bit)
    == span.far_off_count(before.numbers[..64 * (word + 1)])
      - span.far_off_count(before.numbers[..at])

  if bit < 64 {
    word_gains_far_off(before, after, span, count, word, bit + 1)
    each_bit_counts(before.flags_in(word), bit)
    each_bit_counts(after.flags_in(word), bit)
    prove Int(after.is_flagged(at)) - Int(before.is_flagged(at))
      == span.far_off_count(before.numbers[..at + 1]) - span.far_off_count(before.numbers[..at])
  }
}
