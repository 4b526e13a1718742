// Why a span costs as much as it would for the rest, plus a patch for each copy that's set aside.

part of markers

spec fn is_inside(span: Span, bounds: Span) -> Bool {
  bounds.low <= span.low and span.high <= bounds.high
}

// Whether each span inside the bounds costs at least this many bytes, if it has no more than 32
// outliers that they don't.
spec fn none_inside_is_under(bytes: Int, wholes: [F64], bounds: Span, budget: Budget) -> Bool {
  every span: Span {
    if is_inside(span, bounds)
        and span.outlier_count(wholes) <= bounds.outlier_count(wholes) + max_outliers {
      cost_of(span, wholes, budget) >= bytes
    }
  }
}

proof fn setting_aside_keeps_counts(wholes: [F64], rest: [F64], bounds: Span) {
  require rest.size == wholes.size,
    every i in 0..wholes.size {
      identical(rest[i], decimals.narrowed(wholes[i], F64(bounds.low), F64(bounds.high)))
    }

  decreases wholes.size

  claim every span: Span {
    sum = span.outlier_count(rest) + bounds.outlier_count(wholes)
    span.outlier_count(wholes) <= sum
      and (not is_inside(span, bounds) or span.outlier_count(wholes) == sum)
  }

  if wholes.size > 0 {
    setting_aside_keeps_counts(wholes[..wholes.size - 1], rest[..rest.size - 1], bounds)
  }
}
