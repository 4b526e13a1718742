// Why the additions that round and convert integers are exact.

part of decimals

const start_bits = u64(0x4330_0000_0000_0000)

// The prover knows that bit patterns rise with the numbers. From 2^52 to 2^53 there are as many of
// one as of the other, so counting up from one end and down from the other pins each.
proof fn bits_count_up(offset: Int) {
  require 0 <= offset <= 1 << 52

  claim F64((1 << 52) + offset).bits() == start_bits + offset

  bits_are_at_least(offset)
  bits_are_at_most(offset)
}

proof fn bits_are_at_least(offset: Int) {
  require 0 <= offset <= 1 << 52
  decreases offset

  claim F64((1 << 52) + offset).bits() >= start_bits + offset

  if offset > 0 {
    bits_are_at_least(offset - 1)
    bits_rise((1 << 52) + offset - 1, (1 << 52) + offset)
  }
}

proof fn bits_are_at_most(offset: Int) {
  require 0 <= offset <= 1 << 52
  decreases (1 << 52) - offset

  claim F64((1 << 52) + offset).bits() <= start_bits + offset

  if offset < 1 << 52 {
    bits_are_at_most(offset + 1)
    bits_rise((1 << 52) + offset, (1 << 52) + offset + 1)
  }
}

proof fn bits_rise(a: Int, b: Int) {
  require 0 < a < b <= 1 << 53

  claim F64(a).bits() < F64(b).bits()

  prove 0.0 < F64(a) < F64(b)
}

// Every double from 2^52 to 2^53 is the integer that its bits count to.
proof fn large_doubles_are_integers(number: F64) {
  require integers_start <= number < 2.0 * integers_start

  claim start_bits <= number.bits() < start_bits + (1 << 52)
  claim identical(number, F64((1 << 52) + (number.bits() - start_bits)))

  bits_count_up(number.bits() - start_bits)
}

proof fn subtraction_is_exact(a: Int, b: Int) {
  require 0 < a < 1 << 53, 0 < b < 1 << 53

  claim identical(F64(a) - F64(b), F64(a - b))
}

proof fn adding_the_bias_is_exact(integer: Integer, bias: Int) {
  require 1 << 51 < bias < 3 << 51

  claim identical(F64(integer) + F64(bias), F64(integer + bias))
}

proof fn rounding_gives_an_integer(scaled: F64) {
  require F64(-max_integer) <= scaled <= F64(max_integer)

  spec rounded = (scaled + integers_middle) - integers_middle
  claim is_integer(rounded) and F64(-max_integer) <= rounded <= F64(max_integer)

  spec shifted = scaled + integers_middle
  large_doubles_are_integers(shifted)
  spec sum = (1 << 52) + (shifted.bits() - start_bits)
  subtraction_is_exact(sum, 3 << 51)
}

// `==` takes the two zeros to be equal, and no other two doubles. Positive zero comes back as
// itself, so only negative zero needs a test of its own.
proof fn equal_means_same_bits(value: F64, rounded: F64, scaled: F64, power: Power) {
  require identical(
    scaled,
    greater(lesser(value * power.value, F64(max_integer)), F64(-max_integer)),
  )
  require identical(rounded, (scaled + integers_middle) - integers_middle)
  require power.unscale(rounded) == value, scaled.bits() != negative_zero

  claim identical(power.unscale(rounded), value)
}

// Like `stands_for`, with the power of ten in hand.
spec fn is_restored_by(power: Power, number: F64, pattern: u64) -> Bool {
  opaque

  number.is_nan()
    or is_integer(number)
      and not F64.from_bits(pattern).is_nan()
      and power.unscale(number).bits() == pattern
}

// A lane has either seen no integers, or has bounds that are in range.
spec fn are_bounds(smallest: F64, largest: F64) -> Bool {
  opaque

  smallest == F64.infinity() and largest == -F64.infinity()
    or F64(-max_integer) <= smallest <= largest <= F64(max_integer)
}

spec fn is_between(number: F64, smallest: F64, largest: F64) -> Bool {
  number.is_nan() or smallest <= number <= largest
}

spec fn Bounds.is_valid(self) -> Bool {
  every lane in 0..row_size { are_bounds(@smallest[lane], @largest[lane]) }
}

spec fn Bounds.covers(self, number: F64, lane: Int) -> Bool {
  require 0 <= lane < row_size

  is_between(number, @smallest[lane], @largest[lane])
}

proof fn bounds_widen(number: F64, smallest: F64, largest: F64) {
  require are_bounds(smallest, largest)
  require number.is_nan() or F64(-max_integer) <= number <= F64(max_integer)

  spec (low, high) = (lesser(number, smallest), greater(number, largest))
  claim are_bounds(low, high) and is_between(number, low, high)
  claim low <= smallest and largest <= high
}

pub spec fn narrowed(number: F64, low: F64, high: F64) -> F64 {
  if number < low or number > high { F64.nan() } else { number }
}
