import random

// Returns the integer for each value, or none if it fails the check.
fn scale(values: [F64], places: Places) -> (List<Int?>, Summary) {
  var integers = Integers()
  summary = integers.scale(values, places, upcoming: [])
  for i in 0..values.size.round_up(64) {
    is_flagged = (integers.flags_in(i / 64) >> (i % 64)) & 1 == 1
    expect integers.numbers[i].is_nan() == (is_flagged or i >= values.size)
    expect i < values.size or not is_flagged
  }

  (integers.numbers[..values.size].map(number => number.to_int()), summary)
}

fn integer_of(value: F64, places: Places) -> Int? { scale([value], places).0[0] }

test "dimensions become integers, and the summary leaves out those that fail the check" {
  (integers, summary) = scale([3.25, -0.07, 1000.005, 0.0, 4.35], 2)
  expect integers == [325, -7, none, 0, 435]
  expect summary == Summary { smallest: -7, largest: 435, patch_count: 1 }
  expect summary.width() == 9
}

test "special values fail the check at every power of ten" {
  values = [-0.0, F64.nan(), F64.infinity(), -F64.infinity(), F64.max_value(), F64.from_bits(1)]
  (integers, summary) = scale(values, each(0..=max_places))
  expect summary == Summary { smallest: 0, largest: 0, patch_count: 6 }
  expect integers.all(integer => integer is none)
}

test "a value that needs a patch gets the offset 0" {
  expect [12.0, F64.nan(), 17.0, 10.0].map(number => offset_of(number, 10)) == [2, 0, 7, 0]
  expect offset_of(F64(max_integer), -max_integer) == u64(2 * max_integer)
}

test "the ends of the integers' range" {
  for sign in [1, -1] {
    expect integer_of(F64(sign * max_integer), 0) == sign * max_integer
    expect integer_of(F64(sign * (max_integer + 1)), 0) is none
    expect integer_of(F64(sign) * (F64(max_integer) + 0.25), 0) is none
  }
}

test "no typed number of up to 15 digits fails the check at its own places" (seed: u32) {
  var rng = random.new(seed)
  for digit_count in 1..=15 {
    digits = rng.between(1 - 10.pow(digit_count), 10.pow(digit_count) - 1)
    places = rng.below(max_places + 1)
    typed = "{digits}e-{places}".to_float() else panic("it's a number")
    expect integer_of(typed, places) == digits
  }
}

test "restoring matches a direct conversion" (a: Integer, b: Integer, places: Places) {
  restored = Restorer(min(a, b), places).value(u64((a - b).abs()))
  expect restored.bits() == F64.from_decimal(max(a, b), -places).bits()
}

test "each reciprocal is too close to round a quotient the wrong way" {
  places = each(0..=max_places)
  power = powers_of_ten[places]

  // These are shares of the quotient: what `high + low` is off by, and the rounding of
  // `number * low`. A fused multiply-add gives the exact remainder of a division.
  remainder = power.low.mul_add(-power.value, power.high.mul_add(-power.value, 1.0))
  error = remainder.abs() + (power.low * power.value).abs() / F64(1 << 53)
  expect error * F64(5.pow(places)) * F64(1 << 54) < 0.5
}

test "unscaling matches a division, where the quotient is nearest to halfway" {
  places = each(1..=max_places)
  power = powers_of_ten[places]
  modulus = i128(5.pow(places))

  // If number * 2^shift is next to a multiple of 5^places, the quotient has a long run of equal
  // bits after its first `shift` places.
  var inverse = i128(1)
  for _shift in 0..110 {
    for nearest in [inverse, modulus - inverse] {
      for size in 0..=52 {
        number = F64(Int(nearest + i128(1 << size) / modulus * modulus))
        expect power.unscale(number) == number / power.value
        expect power.unscale(-number) == -number / power.value
      }
    }

    inverse = if inverse % 2 == 0 { inverse / 2 } else { (inverse + modulus) / 2 }
  }
}
