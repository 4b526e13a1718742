// Times a drawing program that saves and reopens an archive of twenty million dimensions, as one
// list and as separate drawings. It exits with 1 unless every value comes back bit for bit,
// and neither is larger than its limit.
//
//     archive [ROUNDS]

import floorpack
import random
import /tests/helpers { have_same_bits, median }

const value_count = 20_000_000
const default_rounds = 30

// These are just what the archive packs to, as this program prints, so that any growth fails. Lower
// them if packing improves, and measure them again if `make_drawings` changes.
const max_drawings_size = 52_291_477
const max_list_size = 53_273_636

type Kind = metres | millimetres | site_grid | computed

fn any_kind(edit rng: random.Rng) -> Kind {
  match rng.below(20) {
    0 => :computed
    1..=3 => :millimetres
    4..=6 => :site_grid
    else => :metres
  }
}

fn typed_value(kind: Kind, index: Size, edit rng: random.Rng) -> F64 {
  match kind {
    :metres if rng.chance(0.02) => F64.from_decimal(rng.below(50_000), -3)
    :metres | :computed => F64.from_decimal(rng.below(5000), -2)
    :millimetres => F64(rng.below(50_000))
    :site_grid => {
      origin = if index % 2 == 0 { 53_120_000 } else { 18_040_000 }
      F64.from_decimal(origin + rng.below(50_000), -2)
    }
  }
}

fn make_drawing(size: Size, edit rng: random.Rng) -> List<F64> {
  kind = any_kind(edit rng)
  computed_share = if kind is :computed { 1.0 } else { 0.01 + 0.04 * rng.float() }
  var running_sum = 0.0
  List.filled_by(size, index => {
    typed = typed_value(kind, index, edit rng)
    running_sum = if index % 16 == 0 { typed } else { running_sum + typed }
    if rng.chance(0.0005) {
      if rng.chance(0.5) { -0.0 } else { F64.nan() }
    } else if not rng.chance(computed_share) {
      typed
    } else if kind is :metres and rng.chance(0.5) {
      running_sum
    } else {
      typed.hypot(typed_value(kind, index, edit rng))
    }
  })
}

// There are as many drawings of 50 to 500 values as of 5,000 to 50,000.
fn make_drawings() -> List<List<F64>> {
  var rng = random.new(1), drawings = List<List<F64>>(), left = value_count
  while left > 0 {
    size = min(left, (50.0 * F64(1000).pow(rng.float())).to_int() else panic("it's finite"))
    drawings.push(make_drawing(size, edit rng))
    left -= size
  }

  drawings
}

fn milliseconds(time: Duration) -> Text { "{(1000.0 * time.float_seconds()).to_fixed(1)} ms" }

// Prints the median times to save and to reopen all of the lists, and returns whether they came
// back and were within `max_size`.
fn measure(title: Str, lists: [List<F64>], max_size: Int, rounds: Int) -> Bool {
  var save_times = List<Duration>(), reopen_times = List<Duration>(), size = 0, is_exact = true
  for round in 0..rounds {
    started = Clock.monotonic()
    saved = lists.map(values => floorpack.pack(values))
    save_times.push(Clock.monotonic() - started)
    size = saved.sum(bytes => bytes.size)

    reopening = Clock.monotonic()
    for i, bytes in saved {
      reopened = floorpack.unpack(bytes)
      is_exact = is_exact and reopened.size == lists[i].size
      if round == 0 { is_exact = is_exact and have_same_bits(reopened, lists[i]) }
    }

    reopen_times.push(Clock.monotonic() - reopening)
  }

  times = "save {milliseconds(median(save_times))}, reopen {milliseconds(median(reopen_times))}"
  verdict = if is_exact { "exact" } else { "NOT EXACT" }
  Console.print("{title}: {size.with_commas()} bytes, {times}, {verdict}")
  is_exact and size <= max_size
}

fn main() -> u8 {
  rounds = Env.args().first()?.to_int() else default_rounds
  drawings = make_drawings()
  are_drawings_right = measure("{drawings.size} drawings", drawings, max_drawings_size, rounds)
  is_list_right = measure("one list", [drawings.flatten()], max_list_size, rounds)
  if are_drawings_right and is_list_right { 0 } else { 1 }
}
