// Makes up the values on which the package is compared with its plain versions.

import random

fn failing_pattern(edit rng: random.Rng, near: F64) -> u64 {
  match rng.below(5) {
    0 => 1 << 63                             // Negative zero
    1 => 0xfff0_0000_0000_0000               // Negative infinity
    2 => rng.next() | 0x7ff0_0000_0000_0000  // A NaN
    3 => near.bits() + 1
    else => rng.next()
  }
}

// Returns decimals of one random magnitude and spread, with a random share of failing values.
pub fn any_run(edit rng: random.Rng, count: Size) -> List<u64> {
  places = rng.below(24)
  base = rng.below(1 << rng.below(53)) * rng.between(-1, 1)
  spread = 1 << rng.below(53)
  failing_share = [0.0, 0.01, 0.1, 0.8][rng.below(4)]
  List.filled_by(count, _ => {
    typed = F64.from_decimal(base + rng.below(spread), -places)
    if rng.chance(failing_share) { failing_pattern(edit rng, typed) } else { typed.bits() }
  })
}

// Returns decimals of which up to 40 are outside the spread of the rest, by a little or a lot. They
// may be in order, or in records, and have a random share of failing values among them.
pub fn run_with_tails(edit rng: random.Rng, count: Size) -> List<u64> {
  require count > 0

  spread = rng.between(1, 1 << rng.below(20))
  (skew, field_count) = (rng.between(1, 4), [1, 1, 1, 4, 67][rng.below(5)])
  var integers = List.filled_by(count, i => {
    (rng.below(spread) >> rng.below(skew)) + i % field_count * spread
  })

  (reach, low_share) = (spread << rng.below(1 << rng.below(5)), [0.0, 0.2, 0.5][rng.below(3)])
  (are_equal, first, step) = (rng.chance(0.3), rng.below(count), [0, 0, 1, 64][rng.below(4)])
  for i in 0..rng.below(min(count, 41)) {
    distance = if are_equal { reach } else { rng.between(1, reach) }
    position = if step == 0 { rng.below(count) } else { (first + i * step) % count }
    integers[position] = if rng.chance(low_share) {
      -distance
    } else {
      field_count * spread + distance
    }
  }

  if rng.chance(0.2) { integers.sort() }
  (places, sign) = (rng.below(5), [1, -1][rng.below(2)])
  base = rng.below(1 << rng.below(51))
  failing_share = [0.0, 0.0, 0.05, 0.75][rng.below(4)]
  integers.map(integer => {
    typed = F64.from_decimal(base + sign * integer, -places)
    if rng.chance(failing_share) { failing_pattern(edit rng, typed) } else { typed.bits() }
  })
}

// Returns decimals with up to 36 far-off values, and a marker at either end or both. A marker may
// be near or far, and often occurs about 32 times. A random share of one's copies may have drifted.
pub fn run_with_markers(edit rng: random.Rng, count: Size) -> List<u64> {
  require count > 0

  (spread, places) = (rng.between(1, 1 << rng.below(16)), rng.below(4))
  var integers = List.filled_by(count, _ => rng.below(spread))
  reach = spread << rng.below(1 << rng.below(5))
  for _ in 0..rng.below([1, 4, 37][rng.below(3)]) {
    integers[rng.below(count)] = rng.between(-reach, spread + reach)
  }

  var patterns = integers.map(integer => F64.from_decimal(integer, -places).bits())
  for sign in [1, -1] {
    marker = F64.from_decimal(sign * ((spread + reach) << rng.below(1 << rng.below(5))), -places)
    (drifted_share, steps) = ([0.0, 0.0, 0.5][rng.below(3)], u64(1) << rng.below(4))
    for _ in 0..[0, rng.between(30, 40), rng.below(100), rng.below(count)][rng.below(4)] {
      patterns[rng.below(count)] = marker.bits() + if rng.chance(drifted_share) { steps } else { 0 }
    }
  }

  patterns
}

// Returns either kind of run, after a random share of its values have drifted. The drifts may be
// of one size or many, and are often just at the edge of a width.
pub fn drifted_run(edit rng: random.Rng, count: Size) -> List<u64> {
  require count > 0

  var patterns = if rng.chance(0.5) {
    any_run(edit rng, count)
  } else {
    run_with_tails(edit rng, count)
  }

  for _ in 0..rng.between(1, 3) {
    (share, reach) = ([0.01, 0.05, 0.3, 1.0][rng.below(4)], 1 << rng.below(17))
    least = if rng.chance(0.5) { reach - 1 } else { 0 }
    for edit pattern in patterns {
      if not rng.chance(share) { continue }
      pattern = pattern +% u64.wrap([1, -1][rng.below(2)] * rng.between(least, reach))
    }
  }

  patterns
}
