// Makes up the values on which the package is compared with its plain versions.

import random

fn awkward_pattern(edit rng: random.Rng, near: F64) -> u64 {
  match rng.below(5) {
    0 => 1 << 63                             // Negative zero
    1 => 0xfff0_0000_0000_0000               // Negative infinity
    2 => rng.next() | 0x7ff0_0000_0000_0000  // A NaN
    3 => near.bits() + 1
    else => rng.next()
  }
}

// Returns decimals of one random magnitude and spread, with a random share of awkward values.
pub fn any_run(edit rng: random.Rng, count: Size) -> List<u64> {
  places = rng.below(24)
  base = rng.below(1 << rng.below(53)) * rng.between(-1, 1)
  spread = 1 << rng.below(53)
  awkward_share = [0.0, 0.01, 0.1, 0.8][rng.below(4)]
  List.filled_by(count, _ => {
    typed = F64.from_decimal(base + rng.below(spread), -places)
    if rng.chance(awkward_share) { awkward_pattern(edit rng, typed) } else { typed.bits() }
  })
}
