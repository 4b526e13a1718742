// Searches for the span of a block's integers that costs least to store, where up to 32 may be left
// outside it as far-off values. It knows nothing of markers, which far_off.stet sets aside first.

part proofs/spans

import cpu/simd512
import ./blocks { patch_size }
import ./decimals { Integer, capacity }
import ./extremes { End, count_above, count_below }
import ./offsets { Width }

// Each end has one more integer than this, to be the first that stays.
pub const max_far_off = extremes.count - 1

// The integers are padded with NaN to whole groups, and a row of them is tested at once.
const group_size = 64
const row_size = 8

// Each step of `rule_out` is wasted on a block that does gain.
const max_steps = 6

// The integers that stay as offsets.
pub data Span { low: Integer, high: Integer } where low <= high

pub fn Span.width(self) -> Width { u64(@high - @low).bit_width() }

pub spec fn Span.far_off_count(self, integers: [F64]) -> Int {
  count_below(integers, @low) + count_above(integers, @high)
}

// The offsets of `count` values, and a patch for each far-off value, have to take fewer than
// `bytes`.
pub data Budget {
  count: Int where 1 <= it <= capacity,
  bytes: Int where -8 * capacity <= it <= 8 * capacity,
}

pub fn Budget.cost(self, width: Width, far_off_count: Size) -> Int {
  offsets.packed_size(@count, width) + far_off_count * patch_size
}

fn Budget.affords(self, width: Width, far_off_count: Size) -> Bool {
  @cost(width, far_off_count) < @bytes
}

// Returns the greatest width that's within the budget along with this many far-off values.
fn Budget.widest(self, far_off_count: Size) -> Width? {
  claim every width: Width {
    @affords(width, far_off_count) == (result is some(widest) and width <= widest)
  }

  offsets.widest(@count, try Size.of(@bytes - 1 - far_off_count * patch_size))
}

pub spec fn is_cheapest(choice: Span?, integers: [F64], budget: Budget) -> Bool {
  bytes = cost_of(choice, integers, budget)
  (choice is none or bytes < budget.bytes) and none_is_under(bytes, integers, budget, max_far_off)
}

pub spec fn cost_of(choice: Span?, integers: [F64], budget: Budget) -> Int {
  span = choice else return budget.bytes
  offsets.packed_size(budget.count, span.width()) + patch_size * span.far_off_count(integers)
}

// Whether each span with up to `most` far-off values costs at least this many bytes.
pub spec fn none_is_under(bytes: Int, integers: [F64], budget: Budget, most: Int) -> Bool {
  every span: Span {
    if span.far_off_count(integers) <= most { cost_of(span, integers, budget) >= bytes }
  }
}

// Returns the span that costs least, or none if none is within the budget. Of those that tie, it
// has the fewest far-off values, and then the fewest low ones. `bounds` is where the integers are,
// and is only a hint.
pub inline fn cheapest(integers: [F64], bounds: Span, budget: Budget) -> Span? {
  require integers.size <= capacity, integers.size % group_size == 0
  proved require extremes.are_integers(integers)

  claim never panics
  claim is_cheapest(result, integers, budget)

  if not might_gain(integers, bounds, budget, max_far_off) { return none }
  search_ends(integers, budget)
}

// Rules out most blocks that would gain nothing from up to `most` far-off values, often from a part
// of their values. If the widest span that could pay has too many, only a narrower one could pay
// for those, and so on.
pub simd fn might_gain(integers: [F64], bounds: Span, budget: Budget, most: Size) -> Bool {
  claim result or none_is_under(budget.bytes, integers, budget, most)

  simd512.enable()
  var fewest = 0
  while fewest <= most and budget.widest(fewest) is some(width) {
    invariant none_is_under(budget.bytes, integers, budget, fewest - 1)
    decreases most - fewest

    fewest = rule_out(integers, bounds, budget, width, most) else return true
  }

  false
}

// Returns a number of far-off values that every span of this width has, and that's over the budget
// or over `most`, or none if it doesn't find one soon.
//
// It moves up from the smallest integer in steps. A span that starts within a step leaves out all
// that's below the step, and all that's out of reach from its top. One step is enough if the values
// are evenly spread.
inline fn rule_out(
  integers: [F64],
  bounds: Span,
  budget: Budget,
  width: Width,
  most: Size,
) -> Size? {
  claim if result is some(count) {
    spans_need(integers, width, count) and is_too_many(count, budget, width, most)
  }

  (length, enough) = (1 << width, min(most, budget.bytes / patch_size))
  var start = bounds.low, step = (bounds.high - bounds.low - length) / 2 + 1
  var below = 0, fewest = capacity
  for taken in 0..max_steps {
    invariant step.abs() <= 1 << 52 and start.abs() <= (taken + 1) * (1 << 52)
    invariant is_too_many(fewest, budget, width, most)
    invariant every span: Span {
      if span.width() <= width {
        span.far_off_count(integers) >= fewest or count_below(integers, span.low) >= below
      }
    }

    end = start + step
    top = end + length - 2
    proof one_tail_is_outside(integers, width, end, top)
    outside = below + count_enough(integers, enough, number => number > F64(top))
    if not is_too_many(outside, budget, width, most) {
      step = step.ceil_div(2)
      continue
    }

    (start, fewest) = (end, min(fewest, outside))
    below = count_enough(integers, enough, number => number < F64(end))
    if is_too_many(below, budget, width, most) { return min(fewest, below) }
  }

  none
}

fn is_too_many(far_off_count: Size, budget: Budget, width: Width, most: Size) -> Bool {
  far_off_count > most or not budget.affords(width, far_off_count)
}

// Counts the integers that pass a test, but may stop once there are more than `enough`.
inline fn count_enough(integers: [F64], enough: Int, is_counted: fn(F64) -> Bool) -> Size {
  claim result <= integers.count(is_counted)

  var total = 0
  for index in 0..integers.size / group_size {
    total += count_in_group(integers.chunk(index, group_size), is_counted)
    if total > enough { break }
  }

  total
}

// A count for each lane takes fewer instructions than `group.count` does.
inline fn count_in_group(group: [F64], is_counted: fn(F64) -> Bool) -> Size {
  require group.size == group_size

  claim result == group.count(is_counted)

  var counts = [0; row_size]
  for row in 0..group_size / row_size {
    invariant counts.sum() == group[..row * row_size].count(is_counted)

    for lane in 0..row_size {
      invariant counts.sum() == group[..row * row_size + lane].count(is_counted)

      counts[lane] += Int(is_counted(group[row * row_size + lane]))
    }
  }

  var total = 0
  for count in counts { total += count }
  total
}

// Tries each number of low and high integers that could be left out.
fn search_ends(integers: [F64], budget: Budget) -> Span? {
  require integers.size <= capacity, integers.size % group_size == 0
  proved require extremes.are_integers(integers)

  claim never panics
  claim is_cheapest(result, integers, budget)

  (lows, highs) = extremes.find(integers)
  var best: Span? = none, to_beat = budget
  for far_off_count in 0..max_far_off + 1 {
    invariant to_beat.count == budget.count
      and cost_of(best, integers, budget) <= to_beat.bytes <= budget.bytes
    invariant best is none or to_beat.bytes < budget.bytes
    invariant none_is_under(to_beat.bytes, integers, budget, far_off_count - 1)

    width = to_beat.widest(far_off_count) else break

    // Even this many at both ends would leave too wide a span.
    if highs[far_off_count] - lows[far_off_count] >= 1 << width {
      prove every span: Span {
        if span.far_off_count(integers) == far_off_count { span.width() > width }
      }

      continue
    }

    spec before = to_beat.bytes
    for low_count in 0..far_off_count + 1 {
      invariant to_beat.count == budget.count
        and cost_of(best, integers, budget) <= to_beat.bytes <= budget.bytes
      invariant to_beat.bytes <= before and (best is none or to_beat.bytes < budget.bytes)
      invariant every other: Span {
        if other.far_off_count(integers) == far_off_count
            and count_below(integers, other.low) < low_count {
          budget.cost(other.width(), far_off_count) >= to_beat.bytes
        }
      }

      // The ends cross if every integer is left out, and any one will then do as the span.
      (low, high) = (lows[low_count], highs[far_off_count - low_count])
      span = Span { low, high: max(low, high) }
      prove every other: Span {
        if other.far_off_count(integers) == far_off_count
            and count_below(integers, other.low) == low_count {
          other.width() >= span.width()
        }
      } by {
        spans_reach_the_ends(integers, lows, highs, other, low_count, far_off_count - low_count)
      }

      proof widths_hold(span, width)
      if high - low >= 1 << width { continue }
      proof ends_limit_far_off(integers, lows, highs, low_count, far_off_count - low_count)
      cost = budget.cost(span.width(), far_off_count)
      if cost < to_beat.bytes { (best, to_beat.bytes) = (span, cost) }
    }
  }

  best
}
