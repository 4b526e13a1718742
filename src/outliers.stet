// Chooses which of a block's values to keep whole although they pass the check, because the rest
// then need fewer bits. Only the lowest and the highest can be worth it, so a choice is the span of
// the integers that are left.

import sorted/numbers
import ./decimals { Integer, Summary, capacity, max_integer }
import ./offsets { Width }

const max_outliers = 32

// The integers that stay as offsets.
pub data Span { low: Integer, high: Integer } where low <= high

// The offsets of `count` values, and a patch for each outlier, have to take fewer than `bytes`.
pub data Budget { count: Int where 1 <= it <= capacity, patch_size: u8 where it > 0, bytes: Int }

fn Budget.cost(self, width: Width, outlier_count: Size) -> Int {
  offsets.packed_size(@count, width) + outlier_count * @patch_size
}

// A block's lowest or highest integers, from the outside in.
type End = [Integer; max_outliers + 1]

// Returns the span that costs least, or none if none is within the budget. Of those that tie, it
// has the fewest outliers, and then the fewest low ones.
pub fn choose_span(wholes: [F64], summary: Summary, budget: Budget) -> Span? {
  var passing = wholes.filter(whole => not whole.is_nan())
  numbers.sort_floats(edit passing)
  var lows: End = [summary.largest; max_outliers + 1]
  var highs: End = [summary.smallest; max_outliers + 1]
  for i in 0..min(passing.size, max_outliers + 1) {
    lows[i] = to_integer(passing[i])
    highs[i] = to_integer(passing[passing.size - 1 - i])
  }

  cheapest_span(lows, highs, budget)
}

fn to_integer(whole: F64) -> Integer {
  whole.to_int(-max_integer, max_integer) else panic("it passed")
}

fn cheapest_span(lows: End, highs: End, budget: Budget) -> Span? {
  var best: Span? = none, best_cost = budget.bytes
  for outlier_count in 1..=max_outliers {
    for low_count in 0..=outlier_count {
      (low, high) = (lows[low_count], highs[outlier_count - low_count])
      if low > high { continue }
      cost = budget.cost(u64(high - low).bit_width(), outlier_count)
      if cost < best_cost { (best, best_cost) = (Span { low, high }, cost) }
    }
  }

  best
}
