// Why checksums can be multiplied and joined.

part of checksums

// The product of b and the terms of a that are below x^count.
spec fn partial_product(a: u32, b: u32, count: Int) -> u32 {
  require count <= 32
  decreases count

  if count <= 0 { return 0 }
  has_term = (a >> (32 - count)) & 1 == 1
  partial_product(a, b, count - 1) ^ if has_term { times_x_to(b, count - 1) } else { 0 }
}

proof fn multiplying_shifts(a: u32, power: Int) {
  require power >= 0

  claim partial_product(a, times_x_to(one, power), 32) == times_x_to(a, power)

  one_changes_nothing(a, 32)
  shifts_commute(a, power, 32)
}

proof fn one_changes_nothing(a: u32, count: Int) {
  require 0 <= count <= 32
  decreases count

  claim partial_product(a, one, count) == u32.wrap((u64(a) >> (32 - count)) << (32 - count))
  claim count == 32 or times_x_to(one, count) == one >> count

  if count > 0 { one_changes_nothing(a, count - 1) }
}

proof fn shifts_commute(a: u32, power: Int, count: Int) {
  require power >= 0, 0 <= count <= 32
  decreases count

  claim partial_product(a, times_x_to(one, power), count)
    == times_x_to(partial_product(a, one, count), power)

  crc.shift_bits_zero(polynomial, power)
  if count > 0 {
    shifts_commute(a, power, count - 1)
    crc.shift_bits_add(one, polynomial, power, count - 1)
    crc.shift_bits_add(one, polynomial, count - 1, power)
    crc.shift_bits_xor(
      partial_product(a, one, count - 1),
      times_x_to(one, count - 1),
      polynomial,
      power,
    )
  }
}

// A difference between two registers is multiplied by x for each bit that both are given.
proof fn difference_shifts(a: u32, b: u32, bytes: [u8], count: Int) {
  require 0 <= count <= bytes.size
  decreases count

  claim Crc.register_after(a ^ b, polynomial, bytes, count)
    == times_x_to(a, 8 * count) ^ Crc.register_after(b, polynomial, bytes, count)

  if count > 0 {
    difference_shifts(a, b, bytes, count - 1)
    spec shifted = times_x_to(a, 8 * (count - 1))
    spec register = Crc.register_after(b, polynomial, bytes, count - 1)
    prove (shifted ^ register) ^ u32(bytes[count - 1])
      == shifted ^ (register ^ u32(bytes[count - 1]))
    crc.shift_bits_xor(shifted, register ^ u32(bytes[count - 1]), polynomial, 8)
    crc.shift_bits_add(a, polynomial, 8 * (count - 1), 8)
  }
}

proof fn shifting_loses_nothing(a: u32, b: u32, power: Int) {
  require a != b
  decreases power

  claim times_x_to(a, power) != times_x_to(b, power)

  if power > 0 { shifting_loses_nothing(a, b, power - 1) }
}

proof fn registers_stay_apart(bytes: [u8], damaged: [u8], at: Int, count: Int) {
  require 0 <= at < bytes.size == damaged.size, damaged[at] != bytes[at], 0 <= count <= bytes.size
  require every i in 0..bytes.size { i == at or damaged[i] == bytes[i] }
  decreases count

  claim (register_of(bytes, count) == register_of(damaged, count)) == (count <= at)

  if count > 0 {
    registers_stay_apart(bytes, damaged, at, count - 1)
    spec a = register_of(bytes, count - 1) ^ u32(bytes[count - 1])
    spec b = register_of(damaged, count - 1) ^ u32(damaged[count - 1])
    if count > at { shifting_loses_nothing(a, b, 8) }
  }
}

spec fn register_of(bytes: [u8], count: Int) -> u32 {
  require count <= bytes.size

  Crc.register_after(~u32(0), polynomial, bytes, count)
}
