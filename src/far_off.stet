// Chooses a block's far-off values, which are kept whole although they pass the check, because the
// rest then need fewer bits. Only the lowest and the highest can be worth it, so a choice is the
// span of the integers that are left.
//
// There may be up to 32, besides the copies of a frequent marker. So this tries each way of setting
// those aside, and has spans.stet search the rest.

part proofs/far_off

import cpu/simd512
import ./blocks { patch_size }
import ./decimals { Integer, Summary, capacity }
import ./extremes { count_above, count_below }
import ./offsets
import ./spans { Budget, Span, cost_of, max_far_off }

// Whether a block's lowest or highest integer is a frequent marker, if it has this many copies.
pub inline fn is_frequent_marker(copies: Int) -> Bool { copies > max_far_off }

// How many of a span's far-off values are copies of a frequent marker.
pub spec fn copies_outside(span: Span, integers: [F64], summary: Summary) -> Int {
  if span.low < summary.smallest or span.high > summary.largest { return 0 }
  lows = if span.low > summary.smallest { count_below(integers, summary.smallest + 1) } else { 0 }
  highs = if span.high < summary.largest { count_above(integers, summary.largest - 1) } else { 0 }
  (if lows > 32 { lows } else { 0 }) + if highs > 32 { highs } else { 0 }
}

// Returns the span that costs least, or none if none is within the budget. Of those that tie, it
// has the fewest far-off values, and then the fewest low ones.
pub inline fn choose_span(integers: [F64], summary: Summary, budget: Budget) -> Span? {
  require integers.size <= capacity, integers.size % 64 == 0
  proved require extremes.are_integers(integers)
  proved require budget.bytes <= offsets.packed_size(budget.count, summary.width())

  claim never panics
  claim result is none or cost_of(result, integers, budget) < budget.bytes
  claim every span: Span {
    if span.far_off_count(integers) - copies_outside(span, integers, summary) <= max_far_off {
      cost_of(result, integers, budget) <= cost_of(span, integers, budget)
    }
  }

  (low, high) = (summary.smallest, summary.largest)
  if low == high { return none }
  all = Span { low, high }
  (low_copies, high_copies) = count_copies(integers, all)
  (has_low, has_high) = (is_frequent_marker(low_copies), is_frequent_marker(high_copies))
  if not has_low and not has_high { return spans.cheapest(integers, all, budget) }

  // Standard sizes repeat as markers do, so one test rules out all four searches.
  most = max_far_off + low_copies + high_copies
  if not spans.might_gain(integers, all, budget, most) { return none }

  var best = spans.cheapest(integers, all, budget)
  if has_high {
    inside = cheapest_inside(integers, Span { low, high: high - 1 }, budget)
    best = better_of(best, inside, integers, budget)
  }

  if has_low {
    inside = cheapest_inside(integers, Span { low: low + 1, high }, budget)
    best = better_of(best, inside, integers, budget)
  }

  if has_low and has_high and high - low > 1 {
    inside = cheapest_inside(integers, Span { low: low + 1, high: high - 1 }, budget)
    best = better_of(best, inside, integers, budget)
  }

  best
}

// Returns how many of the integers are at each end of their span.
simd fn count_copies(integers: [F64], all: Span) -> (Size, Size) {
  require integers.size <= capacity, integers.size % 64 == 0

  claim never panics
  claim result.0 == count_below(integers, all.low + 1)
    and result.1 == count_above(integers, all.high - 1)

  simd512.enable()
  (low, high) = (F64(all.low + 1), F64(all.high - 1))
  var lows = [0; 16], highs = [0; 16]
  for index in 0..integers.size / 16 {
    invariant lows.sum() == count_below(integers[..16 * index], all.low + 1)
    invariant highs.sum() == count_above(integers[..16 * index], all.high - 1)

    row = integers.chunk(index, 16)
    for lane in 0..16 {
      invariant lows.sum() == count_below(integers[..16 * index + lane], all.low + 1)
      invariant highs.sum() == count_above(integers[..16 * index + lane], all.high - 1)

      lows[lane] += Int(row[lane] < low)
      highs[lane] += Int(row[lane] > high)
    }
  }

  var low_copies = 0, high_copies = 0
  for lane in 0..16 {
    low_copies += lows[lane]
    high_copies += highs[lane]
  }

  (low_copies, high_copies)
}

// Sets aside the integers that are outside the bounds, and returns the cheapest span for the rest,
// if any is within the budget.
simd fn cheapest_inside(integers: [F64], bounds: Span, budget: Budget) -> Span? {
  require integers.size <= capacity, integers.size % 64 == 0
  proved require extremes.are_integers(integers)

  claim never panics
  claim result is none or cost_of(result, integers, budget) < budget.bytes
  claim none_inside_is_under(cost_of(result, integers, budget), integers, bounds, budget)

  simd512.enable()
  bytes = budget.bytes - patch_size * count_far_off(bounds, integers)
  if bytes <= 0 { return none }

  var room = [0.0; capacity]
  edit rest = room[..integers.size]
  for i in 0..integers.size {
    is_outside = (integers[i] < F64(bounds.low)) | (integers[i] > F64(bounds.high))
    rest[i] = if is_outside { F64.nan() } else { integers[i] }
  }

  proof setting_aside_keeps_counts(integers, rest, bounds)
  spans.cheapest(rest, bounds, Budget { ..budget, bytes })
}

// Returns the span that ranks lower, or the first if they tie.
simd fn better_of(first: Span?, second: Span?, integers: [F64], budget: Budget) -> Span? {
  require integers.size <= capacity
  proved require first is none or cost_of(first, integers, budget) < budget.bytes
  proved require second is none or cost_of(second, integers, budget) < budget.bytes

  claim never panics
  claim result == first or result == second
  claim cost_of(result, integers, budget) <= cost_of(first, integers, budget)
  claim cost_of(result, integers, budget) <= cost_of(second, integers, budget)

  simd512.enable()
  a = first else return second
  b = second else return first
  if rank(b, integers, budget) < rank(a, integers, budget) { b } else { a }
}

// A span's cost, and then its number of far-off values.
inline fn rank(span: Span, integers: [F64], budget: Budget) -> (Int, Int) {
  count = count_far_off(span, integers)
  (budget.cost(span.width(), count), count)
}

inline fn count_far_off(span: Span, integers: [F64]) -> Size {
  require integers.size <= capacity

  claim result == span.far_off_count(integers)

  integers.count(number => number < F64(span.low))
    + integers.count(number => number > F64(span.high))
}
