// Times the package on twenty million values of several kinds, and exits with 1 unless each kind
// packs to the expected bytes and comes back bit for bit, within its size and in seconds.

import floorpack
import random

const value_count = 20_000_000
const rounds = 5
const time_limit = 5s

// The checksums are of what the first version of the package wrote.
table Kind      | title: Str                | max_bytes: Int | checksum: u32 {
  typed         | "typed, under 50 m"       | 34_000_000     | 0x88b2_8b10
  typical       | "1% computed"             | 36_000_000     | 0x71d3_9013
  half_computed | "50% computed"            | 140_000_000    | 0x71d0_e314
  noise         | "random bits"             | 160_019_548    | 0x9061_4d11
  every_width   | "every width, 1% special" | 72_000_000     | 0x673f_0c61
}

// Returns the bit pattern of the value at this index.
fn make_up(kind: Kind, index: Size, edit rng: random.Rng) -> u64 {
  match kind {
    :typed => dimension(edit rng, computed_share: 0.0).bits()
    :typical => dimension(edit rng, computed_share: 0.01).bits()
    :half_computed => dimension(edit rng, computed_share: 0.5).bits()
    :noise => rng.next()
    :every_width if rng.chance(0.01) => special(edit rng)
    :every_width => {
      block = index / 1024
      spread = 1 << (block % 53)
      F64.from_decimal(rng.below(spread) - spread / 2, -(block % 23)).bits()
    }
  }
}

// Returns negative zero, an infinity, or a NaN with a random sign and payload.
fn special(edit rng: random.Rng) -> u64 {
  sign = u64(1 << 63)
  infinity = F64.infinity().bits()
  [sign, infinity, sign | infinity, rng.next() | infinity][rng.below(4)]
}

fn dimension(edit rng: random.Rng, computed_share: F64) -> F64 {
  if rng.chance(computed_share) {
    50.0 * rng.float()
  } else {
    F64.from_decimal(rng.below(5000), -2)
  }
}

// Prints the best times for one kind, and returns whether it met its limits.
fn measure(kind: Kind) -> Bool {
  var rng = random.new(1)
  patterns = List.filled_by(value_count, index => make_up(kind, index, edit rng))
  values = patterns.map(pattern => F64.from_bits(pattern))
  var is_exact = patterns_come_back(patterns, kind.checksum)

  var pack_time = 1h, unpack_time = 1h, size = 0
  for _ in 0..rounds {
    started = Clock.monotonic()
    bytes = floorpack.pack(values)
    packed = Clock.monotonic()
    restored = floorpack.unpack(bytes)
    unpack_time = min(unpack_time, Clock.monotonic() - packed)
    pack_time = min(pack_time, packed - started)
    size = bytes.size
    is_exact = is_exact and have_same_bits(values, restored)
  }

  percent = (100.0 * F64(size) / F64(8 * value_count)).to_fixed(1)
  times = "pack {pack_time.ms()} ms, unpack {unpack_time.ms()} ms"
  verdict = if is_exact { "exact" } else { "NOT EXACT" }
  Console.print("{kind.title}: {size.with_commas()} bytes ({percent}%), {times}, {verdict}")
  is_exact and size <= kind.max_bytes and pack_time + unpack_time <= time_limit
}

fn patterns_come_back(patterns: [u64], checksum: u32) -> Bool {
  bytes = floorpack.pack_bits(patterns)
  bytes.ends_with(checksum.le_bytes()) and floorpack.unpack_bits(bytes) == patterns
}

fn have_same_bits(a: [F64], b: [F64]) -> Bool {
  if a.size != b.size { return false }
  for i, value in a {
    if value.bits() != b[i].bits() { return false }
  }

  true
}

fn main() -> u8 {
  if Kind.all.all(kind => measure(kind)) { 0 } else { 1 }
}
