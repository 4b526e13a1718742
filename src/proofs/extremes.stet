// Why the few keys that are sorted give the same ends as all of them would.

part of extremes

pub spec fn are_wholes(wholes: [F64]) -> Bool {
  every whole in wholes { whole.is_nan() or is_whole(whole) }
}

spec fn are_keys(keys: [F64]) -> Bool {
  every key in keys { is_whole(key) }
}

proof fn negating_is_exact(integer: Integer) { claim identical(0.0 - F64(integer), F64(-integer)) }

spec fn count_under(wholes: [F64], side: Side, x: F64) -> Int {
  opaque

  claim 0 <= result <= wholes.size

  wholes.count(whole => side.key(whole) < x)
}

// Whether the columns have no more keys under any bound than the wholes do.
spec fn are_drawn_from(columns: [F64], wholes: [F64], side: Side) -> Bool {
  every x: F64 {
    if x <= F64(max_integer) {
      count_under(columns, :low, x) <= count_under(wholes, side, x)
    }
  }
}

// Whether the keys are those of the wholes that are under the bound.
spec fn are_gathered(keys: [F64], wholes: [F64], side: Side, bound: F64) -> Bool {
  opaque

  keys.size == count_under(wholes, side, bound) and every x: F64 {
    if x <= bound { count_under(keys, :low, x) == count_under(wholes, side, x) }
  }
}

proof fn counts_add(wholes: [F64], side: Side, x: F64, from: Int, to: Int) {
  require 0 <= from <= to <= wholes.size

  claim count_under(wholes[..to], side, x)
    == count_under(wholes[..from], side, x) + count_under(wholes[from..to], side, x)
}

proof fn lowering_counts(before: [F64], after: [F64], row: [F64], side: Side, x: F64, done: Int) {
  require 0 <= done <= before.size == after.size
  require every i in 0..done {
    if after[i] < x { before[i] < x or i < row.size and side.key(row[i]) < x }
  }

  decreases done

  claim count_under(after[..done], :low, x)
    <= count_under(before[..done], :low, x) + count_under(row[..min(done, row.size)], side, x)

  if done > 0 { lowering_counts(before, after, row, side, x, done - 1) }
}

proof fn gathering_skips(keys: [F64], wholes: [F64], side: Side, bound: F64, from: Int, to: Int) {
  require 0 <= from <= to <= wholes.size, are_gathered(keys, wholes[..from], side, bound)
  require every i in from..to { not (side.key(wholes[i]) < bound) }
  decreases to - from

  claim are_gathered(keys, wholes[..to], side, bound)

  if from < to { gathering_skips(keys, wholes, side, bound, from + 1, to) }
}

proof fn gathering_takes(
  before: [F64],
  keys: [F64],
  wholes: [F64],
  side: Side,
  bound: F64,
  at: Int,
) {
  require 0 <= at < wholes.size, are_gathered(before, wholes[..at], side, bound)
  require side.key(wholes[at]) < bound, identical(keys, before + [side.key(wholes[at])])

  claim are_gathered(keys, wholes[..at + 1], side, bound)
}

proof fn sorted_keys_count(keys: [F64], x: F64, done: Int) {
  require 0 <= done <= keys.size, every i in 1..keys.size { keys[i - 1] <= keys[i] }
  decreases done

  claim every i in 0..done { (keys[i] < x) == (count_under(keys[..done], :low, x) > i) }

  if done > 0 { sorted_keys_count(keys, x, done - 1) }
}

// Whether the end's keys are the least of the wholes' keys, in order.
spec fn is_end(end: End, wholes: [F64], side: Side) -> Bool {
  opaque

  every x: F64 {
    every i in 0..count {
      if x <= F64(max_integer) {
        (side.key(F64(end[i])) < x) == (count_under(wholes, side, x) > i)
      }
    }
  }
}

proof fn keys_give_ends(lows: End, highs: End, wholes: [F64]) {
  require is_end(lows, wholes, :low), is_end(highs, wholes, :high), are_wholes(wholes)

  claim are_ends(lows, highs, wholes)

  prove every x: Integer {
    every i in 0..count { (lows[i] < x) == (count_below(wholes, x) > i) }
  } by {
    prove count_below(wholes, x) == count_under(wholes, :low, F64(x))
  }

  prove every x: Integer {
    every i in 0..count { (highs[i] > x) == (count_above(wholes, x) > i) }
  } by {
    prove every whole in wholes { (whole > F64(x)) == (Side.high.key(whole) < F64(-x)) } by {
      if is_whole(whole) { negating_is_exact(integer_in(whole)) }
    }

    count_same(wholes, whole => whole > F64(x), whole => Side.high.key(whole) < F64(-x))
    prove count_above(wholes, x) == count_under(wholes, :high, F64(-x))
    negating_is_exact(highs[i])
  }
}
