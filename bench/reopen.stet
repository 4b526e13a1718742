// Saves 400 drawings of 50,000 lengths and keeps the bytes. Then it reopens them, or just copies
// them, and keeps the values, so that each needs fresh memory. It prints both times in
// microseconds. Memory is only fresh once, so slow/reopen.sh runs this many times.
//
//     reopen unpack|copy

import floorpack
import /tests/helpers { lengths }

const drawing_count = 400
const drawing_size = 50_000

fn main() -> u8 {
  [mode] = Env.args() else {
    Log.line("usage: reopen unpack|copy")
    return 2
  }

  drawings = List.filled_by(drawing_count, _ => lengths(drawing_size))

  started = Clock.monotonic()
  saved = drawings.map(values => floorpack.pack(values))
  between = Clock.monotonic()
  opened = if mode == "copy" {
    drawings.map(values => copy values)
  } else {
    saved.map(bytes => floorpack.unpack(bytes))
  }

  Console.print("{(between - started).micros()} {(Clock.monotonic() - between).micros()}")
  if opened == drawings and saved.size == drawing_count { 0 } else { 1 }
}
