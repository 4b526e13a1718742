// Why a span costs as much as it would for the rest, plus a patch for each copy that's set aside.

part of far_off

spec fn is_inside(span: Span, bounds: Span) -> Bool {
  bounds.low <= span.low and span.high <= bounds.high
}

// Whether each span inside the bounds costs at least this many bytes, if it has no more than 32
// far-off values that they don't.
spec fn none_inside_is_under(bytes: Int, integers: [F64], bounds: Span, budget: Budget) -> Bool {
  every span: Span {
    if is_inside(span, bounds)
        and span.far_off_count(integers) <= bounds.far_off_count(integers) + max_far_off {
      cost_of(span, integers, budget) >= bytes
    }
  }
}

proof fn setting_aside_keeps_counts(integers: [F64], rest: [F64], bounds: Span) {
  require rest.size == integers.size,
    every i in 0..integers.size {
      identical(rest[i], decimals.narrowed(integers[i], F64(bounds.low), F64(bounds.high)))
    }

  decreases integers.size

  claim every span: Span {
    sum = span.far_off_count(rest) + bounds.far_off_count(integers)
    span.far_off_count(integers) <= sum
      and (not is_inside(span, bounds) or span.far_off_count(integers) == sum)
  }

  if integers.size > 0 {
    setting_aside_keeps_counts(integers[..integers.size - 1], rest[..rest.size - 1], bounds)
  }
}
