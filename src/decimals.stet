// Turns doubles into integers by a power of ten, and back: at two places, 3.25 is 325.

import cpu/simd512
import ./doubles { Double }

// 10^22 is the largest power of ten that a double holds exactly.
pub const max_places = 22

// Up to this size an integer can be rounded by one addition, and the distance between any two fits
// in a double's fraction.
pub const max_integer = (1 << 51) - 1

// The most values that are scaled by one power of ten.
pub const capacity = 1024

// `scale` works on this many values at once.
const row_size = 8

pub type Places = Int where 0 <= it <= max_places
pub type Integer = Int where -max_integer <= it <= max_integer

// The smallest and largest of the integers are both 0 if every value was awkward.
pub data Summary { smallest: Integer, largest: Integer, awkward_count: Size }

// A power of ten, and its reciprocal to twice a double's precision, which is `high + low`.
type Power { value: F64, high: F64, low: F64 }

fn Power.new(places: Places) -> Power {
  value = F64.from_decimal(1, places)
  high = 1.0 / value
  Power { value, high, low: high.mul_add(-value, 1.0) / value }
}

const powers_of_ten = List.filled_by(max_places + 1, places => Power(places))

// The doubles from 2^52 to 2^53 are just the whole numbers, and their bit patterns count up with
// them. So adding one of these rounds a number and converts it, which AVX2 has no instruction for.
const whole_numbers_start = F64(1 << 52)
const whole_numbers_middle = F64(3 << 51)

const negative_zero = u64(1 << 63)

// A block's values as whole numbers. An awkward value's whole is NaN, and its bit in `marks` is
// set.
pub type Wholes { pub readonly numbers: [F64; capacity], marks: [u8; capacity / 8] }

pub fn Wholes.new() -> Wholes {
  Wholes { numbers: [0.0; capacity], marks: [0; capacity / 8] }
}

// Returns a bit for each awkward value among the 64 that start at 64 * word.
pub inline fn Wholes.marks_in(self, word: Int) -> u64 {
  require 0 <= word < capacity / 64

  @marks.load_le64(8 * word)
}

// Sets each whole to its value times 10^places, rounded, or marks it as awkward if the decoder
// wouldn't get the value's exact bits back from that. Up to the next multiple of 64, the wholes
// after the last are NaN and aren't marked. Meanwhile it loads the upcoming values into the cache.
pub simd fn Wholes.scale<T: Double>(
  edit self,
  values: [T],
  places: Places,
  upcoming: [T],
) -> Summary {
  require values.size <= capacity

  simd512.enable()
  power = powers_of_ten[places]
  var bounds = Bounds {}
  full_rows = values.size / row_size
  for row in 0..full_rows {
    upcoming.prefetch(row * row_size)
    @marks[row] =
      bounds.scale_row(values.chunk(row, row_size), power, edit @numbers.chunk(row, row_size))
  }

  if values.size % 64 != 0 {
    for row in full_rows..values.size.round_up(64) / row_size {
      @numbers.chunk(row, row_size).fill(F64.nan())
      @marks[row] = 0
    }

    rest = values[full_rows * row_size..]
    var last = [T.from_number(F64.nan()); row_size]
    for i in 0..row_size {
      if i < rest.size { last[i] = rest[i] }
    }

    marks = bounds.scale_row(last, power, edit @numbers.chunk(full_rows, row_size))
    @marks[full_rows] = marks & ((u8(1) << rest.size) - 1)
  }

  var awkward_count = 0
  for word in 0..values.size.ceil_div(64) { awkward_count += @marks_in(word).count_ones() }

  bounds.summary(awkward_count, values.size)
}

// Returns what `scale` would for a sample, which is some whole rows. Call it from a `simd fn`.
pub inline fn summarize<T: Double, n>(sample: [T; n], places: Places) -> Summary {
  require n % row_size == 0

  simd512.enable()
  power = powers_of_ten[places]
  var bounds = Bounds {}, wholes = [0.0; row_size], awkward_count = 0
  for row in 0..n / row_size {
    awkward_count += bounds.scale_row(sample.chunk(row, row_size), power, edit wholes).count_ones()
  }

  bounds.summary(awkward_count, n)
}

// The smallest and largest wholes so far, in each lane.
type Bounds {
  smallest: [F64; row_size] = [F64.infinity(); row_size],
  largest: [F64; row_size] = [-F64.infinity(); row_size],
}

// Returns a bit for each awkward value.
inline fn Bounds.scale_row<T: Double>(edit self, row: [T], power: Power, edit wholes: [F64]) -> u8 {
  require row.size == row_size, wholes.size == row_size

  var marks = u8(0)
  for lane in 0..row_size {
    value = row[lane].number()

    // The nearest integer in range is the only one that could restore the value. Finding it this
    // way also gets rid of NaN, which would make `bits` slower.
    scaled = greater(lesser(value * power.value, F64(max_integer)), F64(-max_integer))
    rounded = (scaled + whole_numbers_middle) - whole_numbers_middle
    is_restored = (power.unscale(rounded) == value) & (scaled.bits() != negative_zero)

    whole = if is_restored { rounded } else { F64.nan() }
    wholes[lane] = whole
    @smallest[lane] = lesser(whole, @smallest[lane])
    @largest[lane] = greater(whole, @largest[lane])
    marks |= if is_restored { 0 } else { u8(1) << lane }
  }

  marks
}

inline fn Bounds.summary(self, awkward_count: Size, count: Size) -> Summary {
  if awkward_count == count { return Summary { smallest: 0, largest: 0, awkward_count } }

  Summary {
    smallest: to_integer(fold_row(@smallest, (a, b) => lesser(a, b))),
    largest: to_integer(fold_row(@largest, (a, b) => greater(a, b))),
    awkward_count,
  }
}

inline fn fold_row(row: [F64; row_size], join: fn(F64, F64) -> F64) -> F64 {
  var half = [0.0; 4]
  for i in 0..4 { half[i] = join(row[i], row[i + 4]) }
  join(join(half[0], half[2]), join(half[1], half[3]))
}

inline fn to_integer(whole: F64) -> Integer {
  whole.to_int(-max_integer, max_integer) else panic("every whole is in range")
}

// Each of these is one instruction, and returns b if a is NaN.
inline fn lesser(a: F64, b: F64) -> F64 {
  if a < b { a } else { b }
}

inline fn greater(a: F64, b: F64) -> F64 {
  if a > b { a } else { b }
}

// Returns a whole's offset from a base that's no larger, or 0 for NaN.
pub inline fn offset_of(whole: F64, base: Integer) -> u64 {
  shifted = greater(whole + (whole_numbers_start - F64(base)), whole_numbers_start)
  shifted.bits() ^ whole_numbers_start.bits()
}

// Returns the fewest bits that hold each integer's offset from the smallest.
pub fn Summary.width(self) -> Int { u64(@largest - @smallest).bit_width() }

// Turns offsets from one base back into values.
pub type Restorer { bias: F64, power: Power }

pub fn Restorer.new(base: Integer, places: Places) -> Restorer {
  Restorer { bias: whole_numbers_start - F64(base), power: powers_of_ten[places] }
}

// Returns (base + offset) / 10^places, for an offset of up to 52 bits.
pub inline fn Restorer.value(self, offset: u64) -> F64 {
  @power.unscale(F64.from_bits(whole_numbers_start.bits() | offset) - @bias)
}

// This is the decoder's arithmetic, which `scale` checks each value against. For a whole number
// below 2^53 it's exactly `whole / @value`, the double nearest to the decimal, in far less time.
// That's because such a quotient is never within 1 / (5^places * 2^54) of its size from a point
// halfway between two doubles, and the error here is smaller, as a test shows for each power.
// Multiplying by `high` alone would make about one dimension in eight awkward.
inline fn Power.unscale(self, whole: F64) -> F64 { whole.mul_add(@high, whole * @low) }
