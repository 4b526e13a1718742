import random

fn integer_of(value: F64, places: Places) -> Int {
  var integers = [0]
  _ = scale([value], places, edit integers)
  integers[0]
}

test "dimensions become integers, and the summary leaves out the awkward ones" {
  var integers = [0; 5]
  summary = scale([3.25, -0.07, 1000.005, 0.0, 4.35], 2, edit integers)
  expect integers == [325, -7, awkward, 0, 435]
  expect summary == Summary { smallest: -7, largest: 435, awkward_count: 1 }
  expect summary.width() == 9
}

test "special values are awkward at every power of ten" {
  values = [-0.0, F64.nan(), F64.infinity(), -F64.infinity(), F64.max_value(), F64.from_bits(1)]
  var integers = [0; 6]
  summary = scale(values, each(0..=max_places), edit integers)
  expect summary == Summary { smallest: 0, largest: 0, awkward_count: 6 }
  expect integers == [awkward; 6]
}

test "the ends of the integers' range" {
  for sign in [1, -1] {
    expect integer_of(F64(sign * max_integer), 0) == sign * max_integer
    expect integer_of(F64(sign * (max_integer + 1)), 0) == awkward
    expect integer_of(F64(sign) * (F64(max_integer) + 0.25), 0) == awkward
  }
}

test "no typed number of up to 15 digits is awkward at its own places" (seed: u32) {
  var rng = random.new(seed)
  for digit_count in 1..=15 {
    digits = rng.between(1 - 10.pow(digit_count), 10.pow(digit_count) - 1)
    places = rng.below(max_places + 1)
    typed = "{digits}e-{places}".to_float() else panic("it's a number")
    expect integer_of(typed, places) == digits
  }
}

test "restoring matches a plain conversion" (a: Integer, b: Integer, places: Places) {
  restored = Restorer(min(a, b), places).value(u64((a - b).abs()))
  expect restored.bits() == F64.from_decimal(max(a, b), -places).bits()
}
