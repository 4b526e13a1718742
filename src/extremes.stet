// Finds a block's few lowest or highest integers, without sorting all of them.

import masks

part proofs/extremes

import masks
import cpu/simd512
import sorted/numbers
import ./decimals { Integer, capacity, integer_in, is_integer, lesser, max_integer, to_integer }

// How many are found at each end.
pub const count = 33

// The integers are dealt into this many columns. It's prime, so that each column gets every field
// of a list of records.
const column_count = 61

// The integers at one end of a block, from the outside in. If the block has too few, the rest are
// as far in as an Integer can be.
pub type End = [Integer; count]

pub spec fn count_below(integers: [F64], x: Int) -> Int {
  integers.count(number => number < F64(x))
}

pub spec fn count_above(integers: [F64], x: Int) -> Int {
  integers.count(number => number > F64(x))
}

// Whether each end has the integers that sorting them all would put there.
pub spec fn are_ends(lows: End, highs: End, integers: [F64]) -> Bool {
  opaque

  every x: Integer {
    every i in 0..count {
      (lows[i] < x) == (count_below(integers, x) > i)
        and (highs[i] > x) == (count_above(integers, x) > i)
    }
  }
}

// Returns the low end and the high end. The integers are padded with NaN to a multiple of 64.
pub simd fn find(integers: [F64]) -> (End, End) {
  require integers.size <= capacity, integers.size % 64 == 0
  proved require are_integers(integers)

  claim never panics
  claim are_ends(result.0, result.1, integers) by { keys_give_ends(result.0, result.1, integers) }

  simd512.enable()
  var found = [0.0; capacity]
  lows = find_end(integers, :low, edit found)
  (lows, find_end(integers, :high, edit found))
}

type Side = low | high

// The further an integer is toward this side, the less its key is. `-number` would make negative
// zero.
inline fn Side.key(self, number: F64) -> F64 {
  claim result.is_nan() == number.is_nan()
  claim if is_integer(number) { is_integer(result) } by { negating_is_exact(integer_in(number)) }

  if self is :low { number } else { 0.0 - number }
}

// The 33rd least of the columns' least keys is a bound that at least 33 keys reach, and that
// usually only about 46 are under. So only those have to be sorted.
inline fn find_end(integers: [F64], side: Side, edit found: [F64; capacity]) -> End {
  proved require are_integers(integers), integers.size <= capacity, integers.size % 64 == 0

  claim never panics
  claim is_end(result, integers, side)

  var columns = least_in_columns(integers, side)
  sort(edit columns)
  bound = columns[count - 1]

  size = gather(integers, side, bound, edit found)
  edit keys = found[..size]
  sort(edit keys)
  var end: End = [0; count]
  for i in 0..count {
    invariant every k in 0..i {
      side.key(F64(end[k])) == if k < size { keys[k] } else { bound }
    }

    spec integer = integer_in(if i < size { keys[i] } else { bound })
    proof negating_is_exact(integer)
    proof negating_is_exact(-integer)
    end[i] = to_integer(side.key(if i < size { keys[i] } else { bound }))
  }

  end
}

inline fn sort(edit keys: [F64]) {
  proved require are_keys(keys)

  claim are_keys(keys)
  claim every x: F64 {
    every i in 0..keys.size { (keys[i] < x) == (count_under(old keys, :low, x) > i) }
  } by {
    sorted_keys_count(keys, x, keys.size)
    prove count_under(keys, :low, x) == count_under(old keys, :low, x)
  }

  numbers.sort_floats(edit keys)
  proof permutation_all(keys, old keys, key => is_integer(key))
}

inline fn least_in_columns(integers: [F64], side: Side) -> [F64; column_count] {
  proved require are_integers(integers)

  claim are_keys(result) and are_drawn_from(result, integers, side)

  var columns = [F64(max_integer); column_count]
  full_rows = integers.size / column_count
  for index in 0..full_rows {
    lower(edit columns, integers, index * column_count, column_count, side)
  }

  lower(edit columns, integers, full_rows * column_count, integers.size % column_count, side)
  columns
}

// Lowers each column to its key in one row of the integers, if that's less.
inline fn lower(
  edit columns: [F64; column_count],
  integers: [F64],
  start: Size,
  size: Size,
  side: Side,
) {
  proved require size <= column_count, start + size <= integers.size, are_integers(integers)
  proved require are_keys(columns), are_drawn_from(columns, integers[..start], side)

  claim are_keys(columns) and are_drawn_from(columns, integers[..start + size], side)

  row = integers[start..start + size]
  for i in 0..size { columns[i] = lesser(side.key(row[i]), columns[i]) }

  prove every x: F64 {
    if x <= F64(max_integer) {
      count_under(columns, :low, x) <= count_under(integers[..start + size], side, x)
    }
  } by {
    lowering_counts(old columns, columns, row, side, x, column_count)
    counts_add(integers, side, x, start, start + size)
  }
}

// Writes the keys that are under the bound, and returns how many there are.
inline fn gather(integers: [F64], side: Side, bound: F64, edit found: [F64; capacity]) -> Size {
  proved require are_integers(integers), integers.size <= capacity, integers.size % 64 == 0

  claim never panics
  claim result <= integers.size and are_keys(found[..result])
  claim are_gathered(found[..result], integers, side, bound)

  var size: Size = 0
  for index in 0..integers.size / 64 {
    invariant size <= 64 * index and are_keys(found[..size])
    invariant are_gathered(found[..size], integers[..64 * index], side, bound)

    group = integers.chunk(index, 64)
    var under = masks.bitmask_x64(i => side.key(group[i]) < bound)
    spec var from = 0
    while under != 0 {
      invariant 0 <= from <= 64 and size <= 64 * index + from and are_keys(found[..size])

      // The keys before `from` have been written, and the mask has the rest.
      invariant are_gathered(found[..size], integers[..64 * index + from], side, bound)
      invariant every i in 0..64 {
        has_bit(under, i) == (i >= from and side.key(group[i]) < bound)
      }

      decreases 64 - from

      at = masks.first_set_bit(under)
      spec before = found[..size]
      proof gathering_skips(before, integers, side, bound, 64 * index + from, 64 * index + at)
      found[size] = side.key(group[at])
      size += 1
      under = masks.clear_first_set_bit(under)
      proof gathering_takes(before, found[..size], integers, side, bound, 64 * index + at)
      spec from = at + 1
    }

    proof gathering_skips(found[..size], integers, side, bound, 64 * index + from, 64 * (index + 1))
  }

  size
}
