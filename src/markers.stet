// Chooses which passing values to keep whole, where some may be markers. A marker is a block's
// lowest or highest integer, if it has more copies than outliers.stet would leave out. Its copies
// are set aside, and the outliers are then chosen from the rest.

part proofs/markers

import cpu/simd512
import ./decimals { Integer, Summary, capacity }
import ./extremes { count_above, count_below }
import ./offsets
import ./outliers { Budget, Span, cost_of, max_outliers, patch_size }

// How many of a span's outliers are copies of a marker.
pub spec fn copies_outside(span: Span, wholes: [F64], summary: Summary) -> Int {
  if span.low < summary.smallest or span.high > summary.largest { return 0 }
  lows = if span.low > summary.smallest { count_below(wholes, summary.smallest + 1) } else { 0 }
  highs = if span.high < summary.largest { count_above(wholes, summary.largest - 1) } else { 0 }
  (if lows > 32 { lows } else { 0 }) + if highs > 32 { highs } else { 0 }
}

// Returns the span that costs least, or none if none is within the budget. Of those that tie, it
// has the fewest outliers, and then the fewest low ones.
pub inline fn choose_span(wholes: [F64], summary: Summary, budget: Budget) -> Span? {
  require wholes.size <= capacity, wholes.size % 64 == 0
  proved require extremes.are_wholes(wholes), budget.most == max_outliers
  proved require budget.bytes <= offsets.packed_size(budget.count, summary.width())

  claim never panics
  claim result is none or cost_of(result, wholes, budget) < budget.bytes
  claim every span: Span {
    if span.outlier_count(wholes) - copies_outside(span, wholes, summary) <= max_outliers {
      cost_of(result, wholes, budget) <= cost_of(span, wholes, budget)
    }
  }

  (low, high) = (summary.smallest, summary.largest)
  if low == high { return none }
  all = Span { low, high }
  (low_copies, high_copies) = count_copies(wholes, all)
  (has_low, has_high) = (low_copies > max_outliers, high_copies > max_outliers)
  if not has_low and not has_high { return outliers.choose_span(wholes, all, budget) }

  // Standard sizes repeat as markers do, so one test rules out all four searches.
  most = max_outliers + low_copies + high_copies
  if not outliers.might_gain(wholes, all, Budget { ..budget, most }) { return none }

  var best = outliers.choose_span(wholes, all, budget)
  if has_high {
    best = improve(best, wholes, Span { low, high: high - 1 }, budget)
  }

  if has_low {
    best = improve(best, wholes, Span { low: low + 1, high }, budget)
  }

  if has_low and has_high and high - low > 1 {
    best = improve(best, wholes, Span { low: low + 1, high: high - 1 }, budget)
  }

  best
}

// Returns how many of the wholes are at each end of their span.
simd fn count_copies(wholes: [F64], all: Span) -> (Size, Size) {
  require wholes.size <= capacity, wholes.size % 64 == 0

  claim never panics
  claim result.0 == count_below(wholes, all.low + 1)
    and result.1 == count_above(wholes, all.high - 1)

  simd512.enable()
  (low, high) = (F64(all.low + 1), F64(all.high - 1))
  var lows = [0; 16], highs = [0; 16]
  for index in 0..wholes.size / 16 {
    invariant lows.sum() == count_below(wholes[..16 * index], all.low + 1)
    invariant highs.sum() == count_above(wholes[..16 * index], all.high - 1)

    row = wholes.chunk(index, 16)
    for lane in 0..16 {
      invariant lows.sum() == count_below(wholes[..16 * index + lane], all.low + 1)
      invariant highs.sum() == count_above(wholes[..16 * index + lane], all.high - 1)

      lows[lane] += Int(row[lane] < low)
      highs[lane] += Int(row[lane] > high)
    }
  }

  var low_copies = 0, high_copies = 0
  for lane in 0..16 {
    low_copies += lows[lane]
    high_copies += highs[lane]
  }

  (low_copies, high_copies)
}

// Sets aside the wholes that are outside the bounds, and chooses a span for the rest. Returns that
// if it's better than `best`.
simd fn improve(best: Span?, wholes: [F64], bounds: Span, budget: Budget) -> Span? {
  require wholes.size <= capacity, wholes.size % 64 == 0
  proved require extremes.are_wholes(wholes), budget.most == max_outliers
  proved require best is none or cost_of(best, wholes, budget) < budget.bytes

  claim never panics
  claim result is none or cost_of(result, wholes, budget) < budget.bytes
  claim cost_of(result, wholes, budget) <= cost_of(best, wholes, budget)
  claim none_inside_is_under(cost_of(result, wholes, budget), wholes, bounds, budget)

  simd512.enable()
  bytes = budget.bytes - patch_size * count_outliers(bounds, wholes)
  if bytes <= 0 { return best }

  var room = [0.0; capacity]
  edit rest = room[..wholes.size]
  for i in 0..wholes.size {
    is_outside = (wholes[i] < F64(bounds.low)) | (wholes[i] > F64(bounds.high))
    rest[i] = if is_outside { F64.nan() } else { wholes[i] }
  }

  proof setting_aside_keeps_counts(wholes, rest, bounds)
  span = outliers.choose_span(rest, bounds, Budget { ..budget, bytes }) else return best
  rival = best else return span
  if rank(span, wholes, budget) < rank(rival, wholes, budget) { span } else { rival }
}

// A span's cost, and then its number of outliers.
inline fn rank(span: Span, wholes: [F64], budget: Budget) -> (Int, Int) {
  count = count_outliers(span, wholes)
  (budget.cost(span.width(), count), count)
}

inline fn count_outliers(span: Span, wholes: [F64]) -> Size {
  require wholes.size <= capacity

  claim result == span.outlier_count(wholes)

  wholes.count(whole => whole < F64(span.low)) + wholes.count(whole => whole > F64(span.high))
}
