// Makes up long lists of several kinds of values.

import random

const value_count = 20_000_000

// The checksums are of what tests/plain_writer.tests writes for these values.
pub table Kind  | title: Str                | max_bytes: Int | checksum: u32 {
  typed         | "typed, under 50 m"       | 34_000_000     | 0x88b2_8b10
  typical       | "1% computed"             | 36_000_000     | 0x71d3_9013
  half_computed | "50% computed"            | 140_000_000    | 0x71d0_e314
  noise         | "random bits"             | 160_019_548    | 0x9061_4d11
  every_width   | "every width, 1% special" | 72_000_000     | 0x673f_0c61
}

// Returns the bit patterns of twenty million values.
pub fn Kind.patterns(self) -> List<u64> {
  var rng = random.new(1)
  List.filled_by(value_count, index => make_up(self, index, edit rng))
}

// Returns the bit pattern of the value at this index.
fn make_up(kind: Kind, index: Size, edit rng: random.Rng) -> u64 {
  match kind {
    :typed => dimension(edit rng, computed_share: 0.0).bits()
    :typical => dimension(edit rng, computed_share: 0.01).bits()
    :half_computed => dimension(edit rng, computed_share: 0.5).bits()
    :noise => rng.next()
    :every_width if rng.chance(0.01) => special(edit rng)
    :every_width => {
      block = index / 1024
      spread = 1 << (block % 53)
      F64.from_decimal(rng.below(spread) - spread / 2, -(block % 23)).bits()
    }
  }
}

// Returns negative zero, an infinity, or a NaN with a random sign and payload.
fn special(edit rng: random.Rng) -> u64 {
  sign = u64(1 << 63)
  infinity = F64.infinity().bits()
  [sign, infinity, sign | infinity, rng.next() | infinity][rng.below(4)]
}

fn dimension(edit rng: random.Rng, computed_share: F64) -> F64 {
  if rng.chance(computed_share) {
    50.0 * rng.float()
  } else {
    F64.from_decimal(rng.below(5000), -2)
  }
}
