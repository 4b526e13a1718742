// Why no span that's passed over is cheaper than the one that's chosen.

part of spans

// Whether each span of up to this width has at least `fewest` far-off values.
spec fn spans_need(integers: [F64], width: Width, fewest: Int) -> Bool {
  opaque

  every span: Span {
    if span.width() <= width { span.far_off_count(integers) >= fewest }
  }
}

proof fn widths_hold(span: Span, width: Width) {
  claim (span.width() <= width) == (span.high - span.low < 1 << width)
}

proof fn wider_tests_count_more(integers: [F64], narrow: fn(F64) -> Bool, wide: fn(F64) -> Bool) {
  require every number in integers {
    if narrow(number) { wide(number) }
  }

  decreases integers.size

  claim integers.count(narrow) <= integers.count(wide)

  if integers.size > 0 {
    wider_tests_count_more(integers[..integers.size - 1], narrow, wide)
  }
}

// A span either starts at `end` or above, or can't reach past `top`.
proof fn one_tail_is_outside(integers: [F64], width: Width, end: Int, top: Int) {
  require end.abs() <= 1 << 60, top == end + (1 << width) - 2

  claim every span: Span {
    if span.width() <= width {
      count_below(integers, span.low) >= count_below(integers, end)
        or count_above(integers, span.high) >= count_above(integers, top)
    }
  } by {
    widths_hold(span, width)
    if span.low >= end {
      wider_tests_count_more(
        integers,
        number => number < F64(end),
        number => number < F64(span.low),
      )
    } else {
      wider_tests_count_more(
        integers,
        number => number > F64(top),
        number => number > F64(span.high),
      )
    }
  }
}

// The span that leaves out this many integers at each end.
spec fn span_inside(lows: End, highs: End, low_count: Int, high_count: Int) -> Span {
  require 0 <= low_count <= max_far_off, 0 <= high_count <= max_far_off

  Span { low: lows[low_count], high: max(lows[low_count], highs[high_count]) }
}

proof fn spans_reach_the_ends(
  integers: [F64],
  lows: End,
  highs: End,
  span: Span,
  low_count: Int,
  high_count: Int,
) {
  require extremes.are_ends(lows, highs, integers)
  require count_below(integers, span.low) <= low_count <= max_far_off
  require count_above(integers, span.high) <= high_count <= max_far_off

  claim span.low <= lows[low_count] and highs[high_count] <= span.high
  claim span_inside(lows, highs, low_count, high_count).width() <= span.width()
}

proof fn ends_limit_far_off(
  integers: [F64],
  lows: End,
  highs: End,
  low_count: Int,
  high_count: Int,
) {
  require extremes.are_ends(lows, highs, integers)
  require 0 <= low_count <= max_far_off, 0 <= high_count <= max_far_off

  claim span_inside(lows, highs, low_count, high_count).far_off_count(integers)
    <= low_count + high_count
}
