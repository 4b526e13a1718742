// Why the few keys that are sorted give the same ends as all of them would.

part of extremes

pub spec fn are_integers(integers: [F64]) -> Bool {
  every number in integers { number.is_nan() or is_integer(number) }
}

spec fn are_keys(keys: [F64]) -> Bool {
  every key in keys { is_integer(key) }
}

proof fn negating_is_exact(integer: Integer) { claim identical(0.0 - F64(integer), F64(-integer)) }

spec fn count_under(integers: [F64], side: Side, x: F64) -> Int {
  opaque

  claim 0 <= result <= integers.size

  integers.count(number => side.key(number) < x)
}

// Whether the columns have no more keys under any bound than the integers do.
spec fn are_drawn_from(columns: [F64], integers: [F64], side: Side) -> Bool {
  every x: F64 {
    if x <= F64(max_integer) {
      count_under(columns, :low, x) <= count_under(integers, side, x)
    }
  }
}

// Whether the keys are those of the integers that are under the bound.
spec fn are_gathered(keys: [F64], integers: [F64], side: Side, bound: F64) -> Bool {
  opaque

  keys.size == count_under(integers, side, bound) and every x: F64 {
    if x <= bound { count_under(keys, :low, x) == count_under(integers, side, x) }
  }
}

proof fn counts_add(integers: [F64], side: Side, x: F64, from: Int, to: Int) {
  require 0 <= from <= to <= integers.size

  claim count_under(integers[..to], side, x)
    == count_under(integers[..from], side, x) + count_under(integers[from..to], side, x)
}

proof fn lowering_counts(before: [F64], after: [F64], row: [F64], side: Side, x: F64, done: Int) {
  require 0 <= done <= before.size == after.size
  require every i in 0..done {
    if after[i] < x { before[i] < x or i < row.size and side.key(row[i]) < x }
  }

  decreases done

  claim count_under(after[..done], :low, x)
    <= count_under(before[..done], :low, x) + count_under(row[..min(done, row.size)], side, x)

  if done > 0 { lowering_counts(before, after, row, side, x, done - 1) }
}

proof fn gathering_skips(keys: [F64], integers: [F64], side: Side, bound: F64, from: Int, to: Int) {
  require 0 <= from <= to <= integers.size, are_gathered(keys, integers[..from], side, bound)
  require every i in from..to { not (side.key(integers[i]) < bound) }
  decreases to - from

  claim are_gathered(keys, integers[..to], side, bound)

  if from < to { gathering_skips(keys, integers, side, bound, from + 1, to) }
}

proof fn gathering_takes(
  before: [F64],
  keys: [F64],
  integers: [F64],
  side: Side,
  bound: F64,
  at: Int,
) {
  require 0 <= at < integers.size, are_gathered(before, integers[..at], side, bound)
  require side.key(integers[at]) < bound, identical(keys, before + [side.key(integers[at])])

  claim are_gathered(keys, integers[..at + 1], side, bound)
}

proof fn sorted_keys_count(keys: [F64], x: F64, done: Int) {
  require 0 <= done <= keys.size, every i in 1..keys.size { keys[i - 1] <= keys[i] }
  decreases done

  claim every i in 0..done { (keys[i] < x) == (count_under(keys[..done], :low, x) > i) }

  if done > 0 { sorted_keys_count(keys, x, done - 1) }
}

// Whether the end's keys are the least of the integers' keys, in order.
spec fn is_end(end: End, integers: [F64], side: Side) -> Bool {
  opaque

  every x: F64 {
    every i in 0..count {
      if x <= F64(max_integer) {
        (side.key(F64(end[i])) < x) == (count_under(integers, side, x) > i)
      }
    }
  }
}

proof fn keys_give_ends(lows: End, highs: End, integers: [F64]) {
  require is_end(lows, integers, :low), is_end(highs, integers, :high), are_integers(integers)

  claim are_ends(lows, highs, integers)

  prove every x: Integer {
    every i in 0..count { (lows[i] < x) == (count_below(integers, x) > i) }
  } by {
    prove count_below(integers, x) == count_under(integers, :low, F64(x))
  }

  prove every x: Integer {
    every i in 0..count { (highs[i] > x) == (count_above(integers, x) > i) }
  } by {
    prove every number in integers { (number > F64(x)) == (Side.high.key(number) < F64(-x)) } by {
      if is_integer(number) { negating_is_exact(integer_in(number)) }
    }

    count_same(integers, number => number > F64(x), number => Side.high.key(number) < F64(-x))
    prove count_above(integers, x) == count_under(integers, :high, F64(-x))
    negating_is_exact(highs[i])
  }
}
