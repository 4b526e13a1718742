// Times the package on twenty million values of several kinds, and exits with 1 unless each kind
// packs to the expected bytes and comes back bit for bit, within its size and in seconds.

import floorpack
import ./kinds { Kind }
import /tests/helpers { have_same_bits }

const rounds = 5
const time_limit = 5s

// Prints the best times for one kind, and returns whether it met its limits.
fn measure(kind: Kind) -> Bool {
  patterns = kind.patterns()
  values = patterns.map(pattern => F64.from_bits(pattern))
  var is_exact = patterns_come_back(patterns, kind.checksum)

  var pack_time = 1h, unpack_time = 1h, size = 0
  for _ in 0..rounds {
    started = Clock.monotonic()
    bytes = floorpack.pack(values)
    packed = Clock.monotonic()
    restored = floorpack.unpack(bytes)
    unpack_time = min(unpack_time, Clock.monotonic() - packed)
    pack_time = min(pack_time, packed - started)
    size = bytes.size
    is_exact = is_exact and have_same_bits(values, restored)
  }

  percent = (100.0 * F64(size) / F64(8 * values.size)).to_fixed(1)
  times = "pack {pack_time.ms()} ms, unpack {unpack_time.ms()} ms"
  verdict = if is_exact { "exact" } else { "NOT EXACT" }
  Console.print("{kind.title}: {size.with_commas()} bytes ({percent}%), {times}, {verdict}")
  is_exact and size <= kind.max_bytes and pack_time + unpack_time <= time_limit
}

fn patterns_come_back(patterns: [u64], checksum: u32) -> Bool {
  bytes = floorpack.pack_bits(patterns)
  bytes.ends_with(checksum.le_bytes()) and floorpack.unpack_bits(bytes) == patterns
}

fn main() -> u8 {
  if Kind.all.all(kind => measure(kind)) { 0 } else { 1 }
}
