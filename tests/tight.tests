// What tight packing saves a user, in bytes.

import floorpack
import random
import ./helpers { bits_of, lengths, moved_lengths, reseal }

fn noise() -> List<u64> {
  var rng = random.new(1)
  List.filled_by(1024, _ => rng.next())
}

fn stepped(value: F64, steps: Int) -> F64 { F64.from_bits(value.bits() +% u64.wrap(steps)) }

// Also checks that both calls write the same bytes, in version 2, and that every value comes back.
fn tight_size(values: [F64]) -> Int {
  bytes = floorpack.pack(values, tight: true)
  expect floorpack.pack_bits(bits_of(values), tight: true) == bytes
  expect bytes[3] == 2
  expect bits_of(floorpack.unpack(bytes)) == bits_of(values)
  expect floorpack.unpack_bits(bytes) == bits_of(values)
  bytes.size
}

test "moved lengths shrink, and so do their negatives and a short block" {
  sign = each(1.0, -1.0)
  values = moved_lengths().map(length => sign * length)
  expect floorpack.pack(values).size == 4432 and tight_size(values) <= 1996
  expect floorpack.pack(values[..50]).size == 234 and tight_size(values[..50]) <= 184
}

test "if no block gains, the bytes are those without the option" {
  (patterns, size) = each((bits_of(lengths()), 1692), (List<u64>(), 16), (noise(), 8209))
  bytes = floorpack.pack_bits(patterns, tight: true)
  expect bytes == floorpack.pack_bits(patterns)
  expect bytes.size == size and bytes[3] == 1
}

test "conversions from inches shrink" {
  values = List.filled_by(1024, i => F64(137 * i % 480) * 25.4)
  expect floorpack.pack(values).size == 5874 and tight_size(values) <= 2508
}

test "a block shrinks even if every value has drifted" {
  (steps, max_size) = each((1, 1996), (32_767, 3788))
  typed = lengths(origin: 100)
  values = List.filled_by(1024, i => stepped(typed[i], if i % 2 == 0 { steps } else { -steps }))
  expect floorpack.pack(values).size == 8209 and tight_size(values) <= max_size
}

test "32 far-off values cost ten bytes each, whether or not they've drifted" {
  far = stepped(each(531200.25, 999_999_999.0, -9999.0), each(0, 1, 20_000))
  expect tight_size([far; 32] + moved_lengths()[32..]) == tight_size(moved_lengths()) + 320
}

test "any number of far-off values that drifted further cost ten bytes each" {
  far = stepped(531200.25, 2)
  expect tight_size([far; 60] + moved_lengths()[60..]) == tight_size(moved_lengths()) + 600
}

test "a marker's copies count together, though only some have drifted" {
  sign = each(1.0, -1.0)
  marker = sign * 999_999_999.0
  others = List.filled_by(20, i => -sign * (9999.0 + F64(i)))
  values = others + [marker; 20] + [stepped(marker, 1); 20] + lengths()[60..]
  expect tight_size(values) == 1692 + 600 + 2 + 256
}

test "leftovers near zero, and values just too large to scale, don't widen a block" {
  kept_whole = each(F64.from_bits(1), -F64.from_bits(1), -0.0, F64(1 << 51), -F64(1 << 51) + 0.5)
  eastings = List.filled_by(1024, i => stepped(F64(531_200_000 + i % 64), 7))
  expect tight_size([kept_whole; 40] + eastings[40..]) == tight_size(eastings) + 400
}

test "special and far-off values cost ten bytes each, and a NaN keeps its sign and payload" {
  kept_whole = [
    -0.0,
    F64.nan(),
    F64.infinity(),
    0.1 + 0.2 - 0.3,
    999_999_999.0,
    stepped(531200.25, 1),
  ]
  values = kept_whole + moved_lengths()[6..]
  expect floorpack.pack(values).size == 4482 and tight_size(values) <= 2056

  var patterns = bits_of(values)
  patterns[1] = 0xfff8_0000_0000_1234
  bytes = floorpack.pack_bits(patterns, tight: true)
  expect bytes.size <= 2056 and floorpack.unpack_bits(bytes) == patterns
}

test "in a mixed list, the blocks that don't gain have the same bytes" {
  patterns = bits_of(lengths() + moved_lengths()) + noise()
  (ordinary, tight) = (floorpack.pack_bits(patterns), floorpack.pack_bits(patterns, tight: true))
  expect ordinary.size == 14_301 and tight.size <= 11_865 and tight[3] == 2
  expect tight[12..][..1676] == ordinary[12..][..1676]
  expect tight.last_items(8197)[..8193] == ordinary.last_items(8197)[..8193]
  expect floorpack.unpack_bits(tight) == patterns
}

test "version 2 is refused if it's cut, lengthened, damaged or over the limit" {
  var bytes = floorpack.pack(moved_lengths(), tight: true)
  for size in 0..bytes.size { expect floorpack.unpack(bytes[..size]) fails :truncated }
  expect floorpack.unpack(bytes + [0]) fails :trailing_bytes(_)
  for bit in 0..8 * bytes.size {
    bytes[bit / 8] ^= u8(1) << (bit % 8)
    expect floorpack.unpack(bytes) fails _
    bytes[bit / 8] ^= u8(1) << (bit % 8)
  }

  expect floorpack.unpack(bytes, max_values: 1023) fails :too_many_values(1024)
  expect floorpack.unpack(bytes, max_values: 1024).size == 1024
}

test "drifted blocks are refused under any other version" {
  var bytes = floorpack.pack(moved_lengths(), tight: true)
  bytes[3] = each(1, 3)
  reseal(edit bytes)
  if bytes[3] == 1 {
    expect floorpack.unpack(bytes) fails :malformed_block(12)
  } else {
    expect floorpack.unpack(bytes) fails :unknown_version(3)
  }
}
