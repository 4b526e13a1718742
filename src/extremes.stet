// Finds a block's few lowest or highest integers, without sorting all of them.

import masks
import cpu/simd512
import sorted/numbers
import ./decimals { Integer, Summary, capacity, lesser, to_integer }

// How many are found at each end.
pub const count = 33

// The wholes are dealt into this many columns. It's prime, so that each column gets every field of
// a list of records.
const column_count = 61

// The integers at one end of a block, from the outside in. If the block has too few, its last is
// repeated.
pub type End = [Integer; count]

// Returns the low end and the high end. The wholes are padded with NaN to a multiple of 64.
pub simd fn find(wholes: [F64], summary: Summary) -> (End, End) {
  require wholes.size <= capacity, wholes.size % 64 == 0

  simd512.enable()
  var found = [0.0; capacity]
  lows = find_end(wholes, :low, summary.largest, edit found)
  (lows, find_end(wholes, :high, summary.smallest, edit found))
}

type Side = low | high

// The further a whole is toward this side, the less its key is.
inline fn Side.key(self, whole: F64) -> F64 {
  if self is :low { whole } else { -whole }
}

// The 33rd least of the columns' least keys is a bound that at least 33 keys reach, and that
// usually only about 46 are under. So only those have to be sorted.
inline fn find_end(wholes: [F64], side: Side, last: Integer, edit found: [F64; capacity]) -> End {
  var columns = least_in_columns(wholes, side, side.key(F64(last)))
  numbers.sort_floats(edit columns)
  bound = columns[count - 1]

  size = gather(wholes, side, bound, edit found)
  numbers.sort_floats(edit found[..size])
  var end: End = [0; count]
  for i in 0..count {
    end[i] = to_integer(side.key(if i < size { found[i] } else { bound }))
  }

  end
}

// Returns each column's least key, or `limit` if that's less.
inline fn least_in_columns(wholes: [F64], side: Side, limit: F64) -> [F64; column_count] {
  var columns = [limit; column_count]
  full_rows = wholes.size / column_count
  for index in 0..full_rows { lower(edit columns, wholes.chunk(index, column_count), side) }
  lower(edit columns, wholes[full_rows * column_count..], side)
  columns
}

inline fn lower(edit columns: [F64; column_count], row: [F64], side: Side) {
  require row.size <= column_count

  for i in 0..row.size { columns[i] = lesser(side.key(row[i]), columns[i]) }
}

// Writes the keys that are under the bound, and returns how many there are.
inline fn gather(wholes: [F64], side: Side, bound: F64, edit found: [F64; capacity]) -> Size {
  var size: Size = 0
  for index in 0..wholes.size / 64 {
    group = wholes.chunk(index, 64)
    var under = masks.bitmask_x64(i => side.key(group[i]) < bound)
    while under != 0 {
      found[size] = side.key(group[masks.first_set_bit(under)])
      size += 1
      under = masks.clear_first_set_bit(under)
    }
  }

  size
}
