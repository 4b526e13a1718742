// Times twenty million edited dimensions of several kinds, with tight packing and without. It exits
// with 1 unless each kind packs tightly in seconds and within its size, unpacks more quickly, and
// comes back bit for bit. Each line ends with the tight data's checksum.
//
//     edited [ROUNDS]

import floorpack
import random
import /tests/helpers { have_same_bits }

const value_count = 20_000_000
const default_rounds = 5
const time_limit = 5s

table Edit | title: Str                      | max_percent: Int {
  unedited | "unedited"                      | 21
  moved    | "moved once"                    | 24
  mirrored | "mirrored"                      | 29
  reworked | "fifty edits"                   | 30
  inches   | "converted from inches"         | 31
  totals   | "running totals"                | 43
  thirds   | "thirds of a foot"              | 94
  single   | "through single precision"      | 95
  map      | "onto map coordinates and back" | 60
  noise    | "random bits"                   | 101
}

fn length(edit rng: random.Rng) -> F64 { F64(rng.below(5000)) / 100.0 }

// Each block's worth of values is edited by its own amounts.
fn Edit.make_block(self, edit rng: random.Rng) -> List<F64> {
  var values = List.filled_by(1024, _ => length(edit rng)), total = 0.0
  for round in 0..if self is :reworked { 50 } else { 1 } {
    distance = F64(rng.between(1, 500)) / 100.0
    for edit value in values {
      total += value
      value = match self {
        :unedited => value
        :moved | :reworked => if round % 2 == 0 { value + distance } else { value - distance }
        :mirrored => 50.0 + distance - value
        :inches => F64(rng.below(480)) * 25.4
        :totals => total
        :thirds => F64(rng.below(480)) / 3.0
        :single => F64(F32(value))
        :map => value + 531200.25 - 531200.25
        :noise => F64.from_bits(rng.next())
      }
    }
  }

  values
}

data Result { size: Size, checksum: u32, pack_time: Duration, unpack_time: Duration }

Result is Shown {
  fn text(self) -> Text {
    percent = (100.0 * F64(@size) / F64(8 * value_count)).to_fixed(1)
    "{percent}%, pack {@pack_time.ms()} ms, unpack {@unpack_time.ms()} ms"
  }
}

// Returns the best times.
fn measure(values: [F64], tight: Bool, rounds: Int) -> Result {
  var best = Result { size: 0, checksum: 0, pack_time: 1h, unpack_time: 1h }
  for _ in 0..rounds {
    started = Clock.monotonic()
    bytes = floorpack.pack(values, tight)
    packed = Clock.monotonic()
    restored = floorpack.unpack(bytes)
    best.unpack_time = min(best.unpack_time, Clock.monotonic() - packed)
    best.pack_time = min(best.pack_time, packed - started)
    (best.size, best.checksum) = (bytes.size, bytes.load_le32(bytes.size - 4))

    if not have_same_bits(restored, values) { panic("every value comes back bit for bit") }
  }

  best
}

fn meets_limits(kind: Edit, rounds: Int) -> Bool {
  var rng = random.new(1), values = List<F64>()
  for _ in 0..value_count.ceil_div(1024) { values.append(kind.make_block(edit rng)) }
  values.truncate(value_count)

  (ordinary, tight) = (measure(values, false, rounds), measure(values, true, rounds))
  Console.print("{kind.title}: {ordinary}; tight {tight}; {tight.checksum}")
  tight.size <= min(ordinary.size, 8 * value_count * kind.max_percent / 100)
    and tight.unpack_time < tight.pack_time <= time_limit
}

fn main() -> u8 {
  rounds = Env.args().first()?.to_int() else default_rounds
  if Edit.all.count(kind => not meets_limits(kind, rounds)) == 0 { 0 } else { 1 }
}
