// Times the packing of typed values whose spread has several shapes, since that decides how hard it
// is to tell whether any are far off. The values stay in the cache, and only one core is used.

import floorpack
import random

const list_count = 100
const rounds = 300

table Shape  | title: Str {
  even       | "evenly spread"
  rising     | "rising"
  records    | "records on a site grid"
  skewed     | "a tenth ten times as long"
  half_far   | "half map coordinates"
  bell       | "a bell curve"
  one_marker | "one marker"
  markers    | "3% markers"
}

// Returns a value in hundredths.
fn Shape.make_up(self, index: Size, count: Size, edit rng: random.Rng) -> Int {
  length = rng.below(5000)
  match self {
    :even => length
    :rising => 5000 * index / count
    :records => [53_120_000, 18_040_000, 0, 0][index % 4] + length
    :skewed => if rng.chance(0.1) { length } else { length / 10 }
    :half_far => if index < count / 2 { length } else { 53_120_000 + length }
    :bell => (length + rng.below(5000) + rng.below(5000) + rng.below(5000)) / 3
    :one_marker => if index == 7 { 99_999_999_900 } else { length }
    :markers => if index % 32 == 7 { -999_900 } else { length }
  }
}

// Returns the mean size of a list of `count` values, and the mean time to pack one in the best
// round.
fn measure(shape: Shape, count: Size) -> Text {
  var rng = random.new(1), best = 1h, size = 0
  values = List.filled_by(list_count * count, i => {
    F64.from_decimal(shape.make_up(i % count, count, edit rng), -2)
  })

  for _ in 0..rounds {
    started = Clock.monotonic()
    size = 0
    for list in values.chunks(count) { size += floorpack.pack(list).size }
    best = min(best, Clock.monotonic() - started)
  }

  nanoseconds = 1e9 * best.float_seconds() / F64(list_count)
  "{count} values to {size / list_count} bytes in {nanoseconds.to_fixed(0)} ns"
}

fn main() {
  for shape in Shape.all {
    Console.print("{shape.title}: {measure(shape, 1024)}, {measure(shape, 100)}")
  }
}
