// Packs and unpacks twenty million values of each kind, in lists of the given size, and exits with
// 1 unless unpacking is the quicker for every kind.
//
//     quicker LIST_SIZE ROUNDS

import floorpack
import ./kinds { Kind }
import /tests/helpers { median }

// The two directions take turns, so that whatever else the machine is doing slows both.
fn is_unpacking_quicker(kind: Kind, list_size: Int, rounds: Int) -> Bool {
  values = kind.patterns().map(pattern => F64.from_bits(pattern))
  var pack_times = List<Duration>(), unpack_times = List<Duration>()
  for _ in 0..rounds {
    for list in values.chunks(list_size) {
      started = Clock.monotonic()
      bytes = floorpack.pack(list)
      packed = Clock.monotonic()
      restored = floorpack.unpack(bytes)
      unpack_times.push(Clock.monotonic() - packed)
      pack_times.push(packed - started)
      if restored.size != list.size { panic("every value comes back") }
    }
  }

  (pack_time, unpack_time) = (median(pack_times), median(unpack_times))
  Console.print("{kind.title}: pack {pack_time}, unpack {unpack_time}")
  unpack_time < pack_time
}

fn main() -> u8 {
  [list_size, rounds] = Env.args().filter_map(arg => arg.to_int()) else {
    Log.line("usage: quicker LIST_SIZE ROUNDS")
    return 2
  }

  if Kind.all.count(kind => not is_unpacking_quicker(kind, list_size, rounds)) == 0 { 0 } else { 1 }
}
