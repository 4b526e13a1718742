// What the tests and the benchmarks share. It isn't a .tests file, since a program can't import
// one.

import crc
import floorpack { Refusal }

// Typed lengths that are spread evenly under 50 m. A block of them packs to 1,692 bytes. `origin`
// is added to each, in hundredths.
pub fn lengths(count: Size = 1024, origin: Int = 0) -> List<F64> {
  List.filled_by(count, i => F64(origin + hundredths_at(i)) / 100.0)
}

// The length at a position, in hundredths.
pub fn hundredths_at(position: Size) -> Int { 137 * position % 5000 }

// The lengths after an edit, which leaves about a quarter of them just off their decimals.
pub fn moved_lengths(count: Size = 1024) -> List<F64> {
  lengths(count).map(length => length + 1.35)
}

pub fn bits_of(values: [F64]) -> List<u64> { values.map(value => value.bits()) }

// This doesn't copy the lists, which may be long.
pub fn have_same_bits(a: [F64], b: [F64]) -> Bool {
  if a.size != b.size { return false }
  for i, value in a {
    if value.bits() != b[i].bits() { return false }
  }

  true
}

// Corrects the checksum, as someone who forged the data would.
pub fn reseal(edit bytes: [u8]) {
  end = bytes.size - 4
  bytes.store_le32(end, crc.crc32c(0, bytes[..end]))
}

pub fn refusal_of(call: fn() -> Size fails Refusal) -> Refusal? {
  _ = call() catch refusal { return refusal }
  none
}

pub fn median(times: [Duration]) -> Duration { times.sorted()[times.size / 2] }
