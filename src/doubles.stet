// The two ways that a caller can hold a double. An F64 has only one NaN, so a NaN's sign and
// payload survive only in a u64. Values that are kept whole must therefore go by their patterns,
// and never through `number`.

pub trait Double: Plain {
  pattern(self) -> u64 uses nothing
    claim never panics
    claim terminates

  number(self) -> F64 uses nothing
    claim never panics
    claim terminates
    claim identical(result, F64.from_bits(@pattern()))

  from_pattern(pattern: u64) -> Self uses nothing
    claim never panics
    claim terminates

  from_number(number: F64) -> Self uses nothing
    claim never panics
    claim terminates
    claim identical(result, Self.from_pattern(number.bits())) and result.pattern() == number.bits()
}

pub F64 is Double {
  fn pattern(self) -> u64 { @bits() }
  fn number(self) -> F64 { self }
  fn from_pattern(pattern: u64) -> F64 { F64.from_bits(pattern) }
  fn from_number(number: F64) -> F64 { number }
}

pub u64 is Double {
  fn pattern(self) -> u64 { self }
  fn number(self) -> F64 { F64.from_bits(self) }
  fn from_pattern(pattern: u64) -> u64 { pattern }
  fn from_number(number: F64) -> u64 { number.bits() }
}

// Returns an Int that sorts as the double with this pattern does, and is faster to compare.
//
// Read as an Int, a pattern already has the double's sign, and its other 63 bits rise with the
// double's size. That's backward for a negative one, so the shift spreads the sign into a mask that
// flips those bits.
pub inline fn order_key(pattern: u64) -> Int {
  bits = Int.wrap(pattern)
  bits ^ ((bits >> 63) & Int.max_value())
}

// Whether each value is the one that its pattern makes.
pub spec fn are_made_from<T: Double>(values: [T], patterns: [u64]) -> Bool {
  values.size == patterns.size
    and every i in 0..values.size { identical(values[i], T.from_pattern(patterns[i])) }
}

pub spec fn patterns_in<T: Double>(values: [T]) -> [u64] {
  opaque

  claim result.size == values.size
  claim every i in 0..values.size { result[i] == values[i].pattern() }

  values.map(value => value.pattern())
}
