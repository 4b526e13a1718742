// Why no span that's passed over is cheaper than the one that's chosen.

part of outliers

// Whether each span of up to this width has at least `fewest` outliers.
spec fn spans_need(wholes: [F64], width: Width, fewest: Int) -> Bool {
  opaque

  every span: Span {
    if span.width() <= width { span.outlier_count(wholes) >= fewest }
  }
}

proof fn widths_hold(span: Span, width: Width) {
  claim (span.width() <= width) == (span.high - span.low < 1 << width)
}

proof fn wider_tests_count_more(wholes: [F64], narrow: fn(F64) -> Bool, wide: fn(F64) -> Bool) {
  require every whole in wholes {
    if narrow(whole) { wide(whole) }
  }

  decreases wholes.size

  claim wholes.count(narrow) <= wholes.count(wide)

  if wholes.size > 0 {
    wider_tests_count_more(wholes[..wholes.size - 1], narrow, wide)
  }
}

// A span either starts at `end` or above, or can't reach past `top`.
proof fn one_tail_is_outside(wholes: [F64], width: Width, end: Int, top: Int) {
  require end.abs() <= 1 << 60, top == end + (1 << width) - 2

  claim every span: Span {
    if span.width() <= width {
      count_below(wholes, span.low) >= count_below(wholes, end)
        or count_above(wholes, span.high) >= count_above(wholes, top)
    }
  } by {
    widths_hold(span, width)
    if span.low >= end {
      wider_tests_count_more(wholes, whole => whole < F64(end), whole => whole < F64(span.low))
    } else {
      wider_tests_count_more(wholes, whole => whole > F64(top), whole => whole > F64(span.high))
    }
  }
}

// The span that leaves out this many integers at each end.
spec fn span_inside(lows: End, highs: End, low_count: Int, high_count: Int) -> Span {
  require 0 <= low_count <= max_outliers, 0 <= high_count <= max_outliers

  Span { low: lows[low_count], high: max(lows[low_count], highs[high_count]) }
}

proof fn spans_reach_the_ends(
  wholes: [F64],
  lows: End,
  highs: End,
  span: Span,
  low_count: Int,
  high_count: Int,
) {
  require extremes.are_ends(lows, highs, wholes)
  require count_below(wholes, span.low) <= low_count <= max_outliers
  require count_above(wholes, span.high) <= high_count <= max_outliers

  claim span.low <= lows[low_count] and highs[high_count] <= span.high
  claim span_inside(lows, highs, low_count, high_count).width() <= span.width()
}

proof fn ends_limit_outliers(
  wholes: [F64],
  lows: End,
  highs: End,
  low_count: Int,
  high_count: Int,
) {
  require extremes.are_ends(lows, highs, wholes)
  require 0 <= low_count <= max_outliers, 0 <= high_count <= max_outliers

  claim span_inside(lows, highs, low_count, high_count).outlier_count(wholes)
    <= low_count + high_count
}
