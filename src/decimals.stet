// Turns doubles into integers by a power of ten, and back: at two places, 3.25 is 325.

import ./doubles { Double }

// 10^22 is the largest power of ten that a double holds exactly.
pub const max_places = 22

// Up to this size an integer can be rounded by one addition, and the distance between any two fits
// in a double's fraction.
pub const max_integer = (1 << 51) - 1

// Stands in for a value that no integer would restore. It's below every real integer.
pub const awkward = Int.min_value()

pub type Places = Int where 0 <= it <= max_places
pub type Integer = Int where -max_integer <= it <= max_integer

// The smallest and largest of the integers are both 0 if every value was awkward.
pub data Summary { smallest: Integer, largest: Integer, awkward_count: Size }

// A power of ten, and its reciprocal to twice a double's precision, which is `high + low`.
type Power { value: F64, high: F64, low: F64 }

fn Power.new(places: Places) -> Power {
  value = F64.from_decimal(1, places)
  high = 1.0 / value
  Power { value, high, low: high.mul_add(-value, 1.0) / value }
}

const powers_of_ten = List.filled_by(max_places + 1, places => Power(places))

// The doubles from 2^52 to 2^53 are just the whole numbers, and their bit patterns count up with
// them. So adding one of these rounds a number and converts it, which AVX2 has no instruction for.
const whole_numbers_start = F64(1 << 52)
const whole_numbers_middle = F64(3 << 51)

// Sets each integer to its value times 10^places, rounded, or to `awkward` if the decoder wouldn't
// get the value's exact bits back from that.
pub simd fn scale<T: Double>(values: [T], places: Places, edit integers: [Int]) -> Summary {
  require integers.size == values.size

  power = powers_of_ten[places]
  var smallest = Int.max_value(), largest = awkward, awkward_count = 0
  for i, value in values {
    shifted = value.number().mul_add(power.value, whole_numbers_middle)
    rounded = shifted - whole_numbers_middle
    integer = Int.wrap(shifted.bits() -% whole_numbers_middle.bits())

    // Comparing bits tells the two zeros apart. NaNs and infinities are out of range.
    is_in_range = rounded.abs() <= F64(max_integer)
    is_restored = is_in_range & (power.unscale(rounded).bits() == value.pattern())

    integers[i] = if is_restored { integer } else { awkward }
    smallest = min(smallest, if is_restored { integer } else { Int.max_value() })
    largest = max(largest, integers[i])
    awkward_count += Int(not is_restored)
  }

  if awkward_count == values.size { return Summary { smallest: 0, largest: 0, awkward_count } }
  Summary { smallest, largest, awkward_count }
}

// Returns the fewest bits that hold each integer's offset from the smallest.
pub fn Summary.width(self) -> Int { u64(@largest - @smallest).bit_width() }

// Turns offsets from one base back into values.
pub type Restorer { bias: F64, power: Power }

pub fn Restorer.new(base: Integer, places: Places) -> Restorer {
  Restorer { bias: whole_numbers_start - F64(base), power: powers_of_ten[places] }
}

// Returns (base + offset) / 10^places, for an offset of up to 52 bits.
pub inline fn Restorer.value(self, offset: u64) -> F64 {
  @power.unscale(F64.from_bits(whole_numbers_start.bits() | offset) - @bias)
}

// This is the decoder's arithmetic, which `scale` checks each value against. For a whole number
// below 2^53 it's exactly `whole / @value`, the double nearest to the decimal, in far less time.
// That's because such a quotient is never within 1 / (5^places * 2^54) of its size from a point
// halfway between two doubles, and the error here is smaller, as a test shows for each power.
// Multiplying by `high` alone would make about one dimension in eight awkward.
inline fn Power.unscale(self, whole: F64) -> F64 { whole.mul_add(@high, whole * @low) }
