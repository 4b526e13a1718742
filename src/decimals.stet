// Turns doubles into integers by a power of ten, and back: at two places, 3.25 is 325.

part proofs/decimals

import cpu/simd512
import ./doubles { Double }

// 10^22 is the largest power of ten that a double holds exactly.
pub const max_places = 22

// Up to this size an integer can be rounded by one addition, and the distance between any two fits
// in a double's fraction.
pub const max_integer = (1 << 51) - 1

// The most values that are scaled by one power of ten.
pub const capacity = 1024

// This stands for any drift that's at least as great, and for a value that has no decimal.
pub const too_far = 1 << 15

// `scale` works on this many values at once.
const row_size = 8

pub type Places = Int where 0 <= it <= max_places
pub type Integer = Int where -max_integer <= it <= max_integer

// A value's decimal is what the decoder restores from its rounded integer. Its drift is the number
// of doubles by which it's further from zero than that, or nearer if it's negative.
pub type Drift = i32 where -too_far < it <= too_far

// The smallest and largest of the integers are both 0 if every value needs a patch.
pub data Summary { smallest: Integer, largest: Integer, patch_count: Size }
  where smallest <= largest

// A power of ten, and its reciprocal to twice a double's precision, which is `high + low`.
// Unscaling zero by it has to give positive zero.
type Power { value: F64, high: F64, low: F64 }
  where 1.0 <= value <= 1e22 and F64(0).mul_add(high, 0.0 * low).bits() == 0

fn Power.new(places: Places) -> Power {
  value = F64.from_decimal(1, places)
  high = 1.0 / value
  Power { value, high, low: high.mul_add(-value, 1.0) / value }
}

const powers_of_ten = List.filled_by(max_places + 1, places => Power(places))

// The doubles from 2^52 to 2^53 are just the integers, and their bit patterns count up with
// them. So adding one of these rounds a number and converts it, which AVX2 has no instruction for.
const integers_start = F64(1 << 52)
const integers_middle = F64(3 << 51)

const negative_zero = u64(1 << 63)

// What the decoder makes of an integer. That it's the double nearest to integer / 10^places is only
// tested, and no value needs it to be in order to come back.
pub spec fn decimal(integer: Int, places: Places) -> F64 {
  opaque

  require -(1 << 53) <= integer <= 1 << 53

  powers_of_ten[places].unscale(F64(integer))
}

pub spec fn integer_in(number: F64) -> Int { number.to_int() else 0 }

pub spec fn is_integer(number: F64) -> Bool {
  opaque

  claim if result {
    -max_integer <= integer_in(number) <= max_integer and not number.is_nan()
  }

  -max_integer <= integer_in(number) <= max_integer and identical(number, F64(integer_in(number)))
}

// Whether a value needs a patch, or else the decoder makes exactly its bits of its integer.
pub spec fn stands_for(number: F64, pattern: u64, places: Places) -> Bool {
  opaque

  number.is_nan() or is_integer(number) and decimal(integer_in(number), places).bits() == pattern
}

// A block's values as integers, which are held in doubles. A value needs a patch if it fails the
// check, or `narrow` has left it out. Its number is then NaN, and its bit in `patch_flags` is set.
pub type Integers { pub readonly numbers: [F64; capacity], patch_flags: [u8; capacity / 8] }

pub fn Integers.new() -> Integers {
  Integers { numbers: [0.0; capacity], patch_flags: [0; capacity / 8] }
}

// Returns the flags of the 64 values that start at 64 * word.
pub inline fn Integers.flags_in(self, word: Int) -> u64 {
  require 0 <= word < capacity / 64

  claim every bit in 0..64 { has_bit(result, bit) == @is_flagged(64 * word + bit) }

  @patch_flags.load_le64(8 * word)
}

pub spec fn Integers.is_flagged(self, i: Int) -> Bool {
  require 0 <= i < capacity

  has_bit(@patch_flags[i / 8], i % 8)
}

// The number of flags in the first `words` words.
pub spec fn Integers.flag_count(self, words: Int) -> Int {
  require 0 <= words <= capacity / 64
  decreases words

  claim 0 <= result <= 64 * words

  if words == 0 { 0 } else { @flag_count(words - 1) + @flags_in(words - 1).count_ones() }
}

// Whether just the NaNs among the first `count` integers are flagged, and the padding is NaN.
pub spec fn Integers.has_flags_for(self, count: Int) -> Bool {
  require 0 <= count <= capacity

  every i in 0..count.ceil_div(64) * 64 {
    if i < count {
      @is_flagged(i) == @numbers[i].is_nan()
    } else {
      @numbers[i].is_nan() and not @is_flagged(i)
    }
  }
}

pub spec fn Summary.covers(self, number: F64) -> Bool {
  number.is_nan() or @smallest <= integer_in(number) <= @largest
}

// Sets each integer to its value times 10^places, rounded, and checks that the decoder would get
// the value's exact bits back from that. Those that fail are flagged. Up to the next multiple of
// 64, the integers after the last are NaN and aren't flagged. Meanwhile it loads the upcoming
// values into the cache.
pub simd fn Integers.scale<T: Double>(
  edit self,
  values: [T],
  places: Places,
  upcoming: [T],
) -> Summary {
  require values.size <= capacity

  // Every value is either flagged, or restored bit for bit from an integer that the summary covers.
  claim every i in 0..values.size { stands_for(@numbers[i], values[i].pattern(), places) }
  claim every i in 0..values.size { result.covers(@numbers[i]) }
  claim @has_flags_for(values.size)
  claim result.patch_count == @flag_count(values.size.ceil_div(64))

  simd512.enable()
  power = powers_of_ten[places]
  var bounds = Bounds {}
  full_rows = values.size / row_size
  for row in 0..full_rows {
    invariant every i in 0..row * row_size {
      is_restored_by(power, @numbers[i], values[i].pattern())
    }

    invariant every i in 0..row * row_size { bounds.covers(@numbers[i], i % row_size) }
    invariant every i in 0..row * row_size { @is_flagged(i) == @numbers[i].is_nan() }

    upcoming.prefetch(row * row_size)
    @patch_flags[row] =
      bounds.scale_row(values.chunk(row, row_size), power, edit @numbers.chunk(row, row_size))
  }

  if values.size % 64 != 0 {
    spec full = self
    for row in full_rows..values.size.ceil_div(64) * (64 / row_size) {
      invariant every i in 0..full_rows * row_size { identical(@numbers[i], full.numbers[i]) }
      invariant every i in full_rows * row_size..row * row_size { @numbers[i].is_nan() }
      invariant every i in full_rows..row { @patch_flags[i] == 0 }

      @numbers.chunk(row, row_size).fill(F64.nan())
      @patch_flags[row] = 0
    }

    rest = values[full_rows * row_size..]
    var last = [T.from_number(F64.nan()); row_size]
    for i in 0..row_size {
      invariant every k in 0..row_size {
        identical(last[k], if k < i and k < rest.size { rest[k] } else { T.from_number(F64.nan()) })
      }

      if i < rest.size { last[i] = rest[i] }
    }

    flags = bounds.scale_row(last, power, edit @numbers.chunk(full_rows, row_size))
    @patch_flags[full_rows] = flags & ((u8(1) << rest.size) - 1)
  }

  prove every i in 0..values.size { is_restored_by(power, @numbers[i], values[i].pattern()) }
  prove every i in 0..values.size { stands_for(@numbers[i], values[i].pattern(), places) }

  bounds.summary(@count_flags(values.size))
}

// Flags those of the first `count` values whose integers aren't from `low` to `high`.
pub simd fn Integers.narrow(edit self, count: Size, low: Integer, high: Integer) -> Summary {
  require count <= capacity, low <= high
  proved require @has_flags_for(count)

  claim every i in 0..count {
    identical(@numbers[i], narrowed(old @numbers[i], F64(low), F64(high)))
  }

  claim @has_flags_for(count)
  claim result.smallest == low and result.largest == high
  claim result.patch_count == @flag_count(count.ceil_div(64))

  simd512.enable()
  for row in 0..count.ceil_div(row_size) {
    invariant every i in row * row_size..capacity { identical(@numbers[i], old @numbers[i]) }

    @patch_flags[row] |= narrow_row(edit @numbers.chunk(row, row_size), F64(low), F64(high))
  }

  Summary { smallest: low, largest: high, patch_count: @count_flags(count) }
}

// Returns a flag for each integer that it turns into NaN.
inline fn narrow_row(edit integers: [F64], low: F64, high: F64) -> u8 {
  require integers.size == row_size

  claim every lane in 0..row_size {
    identical(integers[lane], narrowed(old integers[lane], low, high))
  }

  claim every lane in 0..row_size {
    has_bit(result, lane) == (integers[lane].is_nan() and not (old integers)[lane].is_nan())
  }

  var flags = u8(0)
  for lane in 0..row_size {
    is_outside = (integers[lane] < low) | (integers[lane] > high)
    integers[lane] = if is_outside { F64.nan() } else { integers[lane] }
    flags |= if is_outside { u8(1) << lane } else { 0 }
  }

  flags
}

inline fn Integers.count_flags(self, count: Size) -> Size {
  require count <= capacity

  claim result == @flag_count(count.ceil_div(64))

  var patch_count = 0
  for word in 0..count.ceil_div(64) { patch_count += @flags_in(word).count_ones() }

  patch_count
}

// Returns what `scale` would for a sample, which is some whole rows. Call it from a `simd fn`.
pub inline fn summarize<T: Double, n>(sample: [T; n], places: Places) -> Summary {
  require n % row_size == 0

  simd512.enable()
  power = powers_of_ten[places]
  var bounds = Bounds {}, integers = [0.0; row_size], patch_count = 0
  for row in 0..n / row_size {
    patch_count += bounds.scale_row(sample.chunk(row, row_size), power, edit integers).count_ones()
  }

  // Noise gets here at all 23 powers, so skipping the bounds saves a tenth of its packing time.
  if patch_count == n { return Summary { smallest: 0, largest: 0, patch_count } }
  bounds.summary(patch_count)
}

// Like `summarize`, but only counts the values that fail the check. It's separate for speed:
// finding the bounds too makes an edited block up to a tenth slower to pack, and `sample.count` a
// twentieth.
pub inline fn count_failing<T: Double, n>(sample: [T; n], places: Places) -> Size {
  require n % row_size == 0

  power = powers_of_ten[places]
  var count = 0
  for row in 0..n / row_size {
    var flags = u8(0)
    for lane in 0..row_size {
      (_, is_restored) = scale_value(sample[row * row_size + lane].number(), power)
      flags |= if is_restored { 0 } else { u8(1) << lane }
    }

    count += flags.count_ones()
  }

  count
}

// The smallest and largest integers so far, in each lane.
type Bounds {
  smallest: [F64; row_size] = [F64.infinity(); row_size],
  largest: [F64; row_size] = [-F64.infinity(); row_size],
}

// Returns a flag for each value that fails the check.
inline fn Bounds.scale_row<T: Double>(
  edit self,
  row: [T],
  power: Power,
  edit integers: [F64],
) -> u8 {
  require row.size == row_size, integers.size == row_size
  proved require @is_valid()

  claim every lane in 0..row_size { is_restored_by(power, integers[lane], row[lane].pattern()) }
  claim every lane in 0..row_size { has_bit(result, lane) == integers[lane].is_nan() }
  claim @is_valid()
  claim every lane in 0..row_size { @covers(integers[lane], lane) }
  claim every lane in 0..row_size {
    @smallest[lane] <= old @smallest[lane] and @largest[lane] >= old @largest[lane]
  }

  var flags = u8(0)
  for lane in 0..row_size {
    invariant every k in 0..row_size { has_bit(flags, k) == (k < lane and integers[k].is_nan()) }

    (rounded, is_restored) = scale_value(row[lane].number(), power)
    number = if is_restored { rounded } else { F64.nan() }

    proof bounds_widen(number, @smallest[lane], @largest[lane])
    integers[lane] = number
    @smallest[lane] = lesser(number, @smallest[lane])
    @largest[lane] = greater(number, @largest[lane])
    flags |= if is_restored { 0 } else { u8(1) << lane }
  }

  flags
}

// Returns the nearest integer, and whether the decoder would restore the value's exact bits from
// it.
inline fn scale_value(value: F64, power: Power) -> (F64, Bool) {
  claim is_integer(result.0) and F64(-max_integer) <= result.0 <= F64(max_integer)
  claim if result.1 {
    identical(power.unscale(result.0), value) and not value.is_nan()
  }

  // The nearest integer in range is the only one that could restore the value. Finding it this way
  // also gets rid of NaN, which would make `bits` slower.
  scaled = greater(lesser(value * power.value, F64(max_integer)), F64(-max_integer))
  rounded = (scaled + integers_middle) - integers_middle
  is_restored = (power.unscale(rounded) == value) & (scaled.bits() != negative_zero)

  proof rounding_gives_an_integer(scaled)

  // The test above uses `==`, and the claim is about bits.
  proof if is_restored { equal_means_same_bits(value, rounded, scaled, power) }
  (rounded, is_restored)
}

pub inline fn nearest_integer(value: F64, places: Places) -> Integer {
  to_integer(scale_value(value, powers_of_ten[places]).0)
}

// Call it from a `simd fn`.
pub inline fn measure_drifts<T: Double>(values: [T], places: Places, edit drifts: [Drift]) {
  require drifts.size == values.size

  power = powers_of_ten[places]
  for i in 0..values.size { drifts[i] = drift_of(values[i].number(), power) }
}

// A leftover near zero, or a value just past the integers' range, is kept whole. As an integer it
// could widen the offsets of the entire block.
inline fn drift_of(value: F64, power: Power) -> Drift {
  (rounded, is_restored) = scale_value(value, power)
  has_decimal = (rounded != 0.0) & ((value * power.value).abs() < F64(max_integer) + 0.5)
  steps = Int.wrap(value.bits() -% power.unscale(rounded).bits())
  if (is_restored | has_decimal) and -too_far < steps < too_far { i32(steps) } else { too_far }
}

inline fn Bounds.summary(self, patch_count: Size) -> Summary {
  proved require @is_valid()

  claim result.patch_count == patch_count
  claim every lane in 0..row_size {
    every number: F64 {
      if @covers(number, lane) { result.covers(number) }
    }
  }

  smallest = fold_row(@smallest, (a, b) => lesser(a, b))
  largest = fold_row(@largest, (a, b) => greater(a, b))
  prove every lane in 0..row_size { smallest <= @smallest[lane] and @largest[lane] <= largest }
  if smallest > largest { return Summary { smallest: 0, largest: 0, patch_count } }

  prove F64(-max_integer) <= smallest <= largest <= F64(max_integer)
  Summary { smallest: to_integer(smallest), largest: to_integer(largest), patch_count }
}

inline fn fold_row(row: [F64; row_size], join: fn(F64, F64) -> F64) -> F64 {
  var half = [0.0; 4]
  for i in 0..4 { half[i] = join(row[i], row[i + 4]) }
  join(join(half[0], half[2]), join(half[1], half[3]))
}

pub inline fn to_integer(number: F64) -> Integer {
  proved require F64(-max_integer) <= number <= F64(max_integer)

  claim result == integer_in(number)

  number.to_int(-max_integer, max_integer) else never
}

// Each of these is one instruction, and returns b if a is NaN.
pub inline fn lesser(a: F64, b: F64) -> F64 {
  if a < b { a } else { b }
}

inline fn greater(a: F64, b: F64) -> F64 {
  if a > b { a } else { b }
}

// Returns an integer's offset from a base that's no larger, or 0 for NaN.
pub inline fn offset_of(number: F64, base: Integer) -> u64 {
  claim if number.is_nan() { result == 0 }
  claim if is_integer(number) and base <= integer_in(number) { result == integer_in(number) - base }

  shifted = greater(number + (integers_start - F64(base)), integers_start)
  proof if is_integer(number) and base <= integer_in(number) {
    adding_the_bias_is_exact(integer_in(number), (1 << 52) - base)
    prove F64(integer_in(number) + ((1 << 52) - base)) >= integers_start
    prove identical(shifted, F64(integer_in(number) + ((1 << 52) - base)))
    bits_count_up(integer_in(number) - base)
  }

  shifted.bits() ^ integers_start.bits()
}

// Returns the fewest bits that hold each integer's offset from the smallest.
pub fn Summary.width(self) -> Int {
  claim 0 <= result <= 52 and @largest - @smallest < 1 << result

  u64(@largest - @smallest).bit_width()
}

// Turns offsets from one base back into values.
pub type Restorer {
  bias: F64,
  power: Power,
  pub readonly base: ProofOnly<Integer>,
  pub readonly places: ProofOnly<Places>,
}
  claim identical(@bias, F64((1 << 52) - @base)) and identical(@power, powers_of_ten[@places])

pub fn Restorer.new(base: Integer, places: Places) -> Restorer {
  claim result.base == base and result.places == places

  Restorer {
    bias: integers_start - F64(base),
    power: powers_of_ten[places],
    base: proof_only(base),
    places: proof_only(places),
  }
}

// Returns (base + offset) / 10^places, for an offset of up to 52 bits.
pub inline fn Restorer.value(self, offset: u64) -> F64 {
  claim if offset < 1 << 52 { identical(result, decimal(@base + offset, @places)) }

  shifted = F64.from_bits(integers_start.bits() | offset)
  proof if offset < 1 << 52 {
    bits_count_up(Int(offset))
    subtraction_is_exact((1 << 52) + Int(offset), (1 << 52) - @base)
  }

  @power.unscale(shifted - @bias)
}

// This is the decoder's arithmetic, which `scale` checks each value against. For an integer
// below 2^53 it's exactly `number / @value`, the double nearest to the decimal, in far less time.
// That's because such a quotient is never within 1 / (5^places * 2^54) of its size from a point
// halfway between two doubles, and the error here is smaller, as a test shows for each power.
// Multiplying by `high` alone would make about one dimension in eight fail the check.
inline fn Power.unscale(self, number: F64) -> F64 { number.mul_add(@high, number * @low) }
