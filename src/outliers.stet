// Chooses which of a block's values to keep whole although they pass the check, because the rest
// then need fewer bits. Only the lowest and the highest can be worth it, so a choice is the span of
// the integers that are left.

import cpu/simd512
import ./decimals { Integer, Summary, capacity }
import ./extremes { End }
import ./offsets { Width }

// The bytes that it takes to keep one value whole.
pub const patch_size = 10

// Each end has one more integer than this, to be the first that stays.
const max_outliers = extremes.count - 1

// The wholes are padded with NaN to whole groups, and a row of them is tested at once.
const group_size = 64
const row_size = 8

// Each step of `rule_out` is wasted on a block that does gain.
const max_steps = 6

// The integers that stay as offsets.
pub data Span { low: Integer, high: Integer } where low <= high

fn Span.width(self) -> Width { u64(@high - @low).bit_width() }

// The offsets of `count` values, and a patch for each outlier, have to take fewer than `bytes`.
pub data Budget { count: Int where 1 <= it <= capacity, bytes: Int }

fn Budget.cost(self, width: Width, outlier_count: Size) -> Int {
  offsets.packed_size(@count, width) + outlier_count * patch_size
}

fn Budget.affords(self, width: Width, outlier_count: Size) -> Bool {
  outlier_count <= max_outliers and @cost(width, outlier_count) < @bytes
}

// Returns the greatest width that's within the budget along with this many outliers.
fn Budget.widest(self, outlier_count: Size) -> Width? {
  if outlier_count > max_outliers { return none }
  offsets.widest(@count, try Size.of(@bytes - 1 - outlier_count * patch_size))
}

// Returns the span that costs least, or none if none is within the budget. Of those that tie, it
// has the fewest outliers, and then the fewest low ones.
pub fn choose_span(wholes: [F64], summary: Summary, budget: Budget) -> Span? {
  require wholes.size <= capacity, wholes.size % group_size == 0
  proved require extremes.are_wholes(wholes), budget.bytes.abs() <= 1 << 20

  claim never panics

  if not might_gain(wholes, summary, budget) { return none }

  (lows, highs) = extremes.find(wholes)
  cheapest_span(lows, highs, budget)
}

// Rules out most blocks that would gain nothing, often from a part of their values. If the widest
// span that could pay has too many outliers, only a narrower one could pay for those, and so on.
simd fn might_gain(wholes: [F64], summary: Summary, budget: Budget) -> Bool {
  simd512.enable()
  var fewest = 1
  while budget.widest(fewest) is some(width) {
    decreases max_outliers - fewest

    fewest = rule_out(wholes, summary, budget, width) else return true
  }

  false
}

// Returns a number of outliers that every span of this width has, and that's over the budget, or
// none if it doesn't find one soon.
//
// It moves up from the smallest integer in steps. A span that starts within a step leaves out all
// that's below the step, and all that's out of reach from its top. One step is enough if the values
// are evenly spread.
inline fn rule_out(wholes: [F64], summary: Summary, budget: Budget, width: Width) -> Size? {
  length = 1 << width
  var start = summary.smallest, step = (summary.largest - summary.smallest - length) / 2 + 1
  var below = 0, fewest = capacity
  for taken in 0..max_steps {
    invariant step.abs() <= 1 << 52 and start.abs() <= (taken + 1) * (1 << 52)

    end = start + step
    outside = below + count_enough(wholes, whole => whole >= F64(end - 1 + length))
    if budget.affords(width, outside) {
      step = step.ceil_div(2)
      continue
    }

    (start, fewest) = (end, min(fewest, outside))
    below = count_enough(wholes, whole => whole < F64(end))
    if not budget.affords(width, below) { return min(fewest, below) }
  }

  none
}

// Counts the wholes that pass a test, but may stop once there are too many to keep whole. A count
// for each lane takes fewer instructions than `wholes.count` does.
inline fn count_enough(wholes: [F64], is_counted: fn(F64) -> Bool) -> Size {
  var total = 0
  for index in 0..wholes.size / group_size {
    group = wholes.chunk(index, group_size)
    var counts = [0; row_size]
    for row in 0..group_size / row_size {
      for lane in 0..row_size {
        counts[lane] +%= Int(is_counted(group[row * row_size + lane]))
      }
    }

    for count in counts { total +%= count }
    if total > max_outliers { break }
  }

  total
}

fn cheapest_span(lows: End, highs: End, budget: Budget) -> Span? {
  var best: Span? = none, to_beat = budget
  for outlier_count in 1..max_outliers + 1 {
    width = to_beat.widest(outlier_count) else break

    // Even this many at both ends would leave too wide a span.
    if highs[outlier_count] - lows[outlier_count] >= 1 << width { continue }

    for low_count in 0..outlier_count + 1 {
      (low, high) = (lows[low_count], highs[outlier_count - low_count])
      if not (0 <= high - low < 1 << width) { continue }
      span = Span { low, high }
      cost = budget.cost(span.width(), outlier_count)
      if cost < to_beat.bytes { (best, to_beat.bytes) = (span, cost) }
    }
  }

  best
}
