// Lets several cores each take the CRC-32C of a part of the data.
//
// A checksum is a polynomial, with x^0 in its top bit. Each bit of data that follows a part
// multiplies the part's checksum by x, and the whole's checksum is the XOR of those products.

part proofs/checksums

import crc { Crc }

must not panic

pub const size = 4

const polynomial = u32(0x82f6_3b78)
const one = u32(1 << 31)

// What some bytes add to the checksum of a whole that has `size_after` more after them.
pub spec fn share_of(bytes: [u8], size_after: Int) -> u32 {
  times_x_to(crc.crc32c_of(0, bytes), 8 * size_after)
}

pub spec fn times_x_to(value: u32, power: Int) -> u32 { Crc.shift_bits(value, polynomial, power) }

// Neighboring parts' shares add up to the share of the two together.
pub proof fn shares_add_up(first: [u8], second: [u8], size_after: Int) {
  require size_after >= 0

  claim share_of(first, second.size + size_after) ^ share_of(second, size_after)
    == share_of(first + second, size_after)

  checksums_join(first, second)
  crc.shift_bits_add(crc.crc32c_of(0, first), polynomial, 8 * second.size, 8 * size_after)
  crc.shift_bits_xor(
    share_of(first, second.size),
    crc.crc32c_of(0, second),
    polynomial,
    8 * size_after,
  )
}

pub proof fn nothing_has_no_share(size_after: Int) {
  require size_after >= 0

  claim share_of([], size_after) == 0

  crc.shift_bits_zero(polynomial, 8 * size_after)
}

// Taking a checksum a part at a time gives the whole's.
pub proof fn checksum_continues(first: [u8], second: [u8]) {
  claim crc.crc32c_of(crc.crc32c_of(0, first), second) == crc.crc32c_of(0, first + second)
}

pub proof fn checksums_join(first: [u8], second: [u8]) {
  claim crc.crc32c_of(0, first + second) == share_of(first, second.size) ^ crc.crc32c_of(0, second)

  checksum_continues(first, second)
  difference_shifts(crc.crc32c_of(0, first), ~u32(0), second, second.size)
}

pub proof fn a_changed_byte_shows(bytes: [u8], damaged: [u8], at: Int) {
  require 0 <= at < bytes.size == damaged.size, damaged[at] != bytes[at]
  require every i in 0..bytes.size { i == at or damaged[i] == bytes[i] }

  claim crc.crc32c_of(0, bytes) != crc.crc32c_of(0, damaged)

  registers_stay_apart(bytes, damaged, at, bytes.size)
}

// Given a part's own checksum, returns its share of the whole's, which is the XOR of all the
// shares. std's `Crc64.combine` could do this, but claims nothing about its answer.
pub fn share(checksum: u32, size_after: Size) -> u32 {
  claim result == times_x_to(checksum, 8 * size_after)
  claim terminates

  var product = checksum, factor = one >> 8, left = size_after
  spec var step = 8
  while left > 0 {
    invariant step > 0 and factor == times_x_to(one, step)
    invariant times_x_to(product, step * left) == times_x_to(checksum, 8 * size_after)
    decreases left

    proof multiplying_shifts(product, step)
    proof multiplying_shifts(factor, step)
    proof crc.shift_bits_add(one, polynomial, step, step)
    proof crc.shift_bits_add(product, polynomial, step, step * (left - 1))
    if left % 2 == 1 { product = multiply(product, factor) }
    factor = multiply(factor, factor)
    left /= 2
    spec step *= 2
  }

  product
}

fn multiply(a: u32, b: u32) -> u32 {
  claim result == partial_product(a, b, 32)

  var product = u32(0), term = b
  for power in 0..32 {
    invariant product == partial_product(a, b, power) and term == times_x_to(b, power)

    product ^= term *% ((a >> (31 - power)) & 1)
    term = (term >> 1) ^ (polynomial *% (term & 1))
  }

  product
}
