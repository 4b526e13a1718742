// Times getting a thousand values out of twenty million, and exits with 1 unless they're right, and
// quicker to get than the whole list, wherever they are.

import floorpack
import ./kinds { Kind }
import /tests/helpers { bits_of, lengths, median, moved_lengths }

const rounds = 9
const drawing_size = 1000

// The two calls take turns, so that whatever else the machine is doing slows both.
fn is_range_quicker(title: Str, bytes: [u8], starts: [Size]) -> Bool {
  var list_times = List<Duration>(), slowest = 0s
  for start in starts {
    var range_times = List<Duration>()
    for _ in 0..rounds {
      started = Clock.monotonic()
      drawing = floorpack.unpack_range(bytes, start, drawing_size)
      between = Clock.monotonic()
      all = floorpack.unpack(bytes)
      list_times.push(Clock.monotonic() - between)
      range_times.push(between - started)
      if drawing[0].bits() != all[start].bits() { panic("a range is part of the list") }
    }

    slowest = max(slowest, median(range_times))
  }

  Console.print("{title}: a thousand {slowest}, all {median(list_times)}")
  slowest < median(list_times)
}

// Tries the start, the middle and the end of the list, and then all of it as one range.
fn measure(title: Str, patterns: [u64], tight: Bool = false) -> Bool {
  bytes = floorpack.pack_bits(patterns, tight)
  starts: List<Size> = [0, patterns.size / 2, patterns.size - drawing_size]
  for (start, count) in starts.map(start => (start, drawing_size)) + [(0, patterns.size)] {
    if floorpack.unpack_range_bits(bytes, start, count) != patterns[start..start + count] {
      Console.print("{title}: the {count} values from {start} are NOT EXACT")
      return false
    }
  }

  is_range_quicker(title, bytes, starts)
}

// Shows how long a range can be before the whole list is quicker.
fn time_long_ranges(bytes: [u8]) {
  for millions in [1, 2, 5, 10, 20] {
    times = List.filled_by(rounds, _ => {
      started = Clock.monotonic()
      range = floorpack.unpack_range(bytes, 0, millions * 1_000_000)
      if range.is_empty() { panic("a range is never shortened") }
      Clock.monotonic() - started
    })

    Console.print("A range of {millions} million lengths: {median(times)}")
  }
}

fn main() -> u8 {
  bytes = floorpack.pack(lengths(20_000_000))
  last = floorpack.unpack_range(bytes, 19_999_000, 1000)
  if last.size != 1000 or last[0] != 30.0 or last[999] != 48.63 {
    Console.print("The last thousand lengths are NOT EXACT")
    return 1
  }

  time_long_ranges(bytes)
  moved = bits_of(moved_lengths(20_000_000))
  verdicts = [
    Kind.all.count(kind => not measure(kind.title, kind.patterns())) == 0,
    measure("moved once", moved),
    measure("moved once, tight", moved, tight: true),
  ]

  if verdicts.has(false) { 1 } else { 0 }
}
