// Version 2 of the format lets a block begin with drifts, which say how far each value is from the
// one that the rest of the block gives. A drifted block is:
//
//   1 byte    254
//   1 byte    the width of each drift in bits, from 0 to 16
//   …         a number of that width for each value, laid out as offsets are (offsets.stet)
//   …         a scaled or raw block of as many values (blocks.stet)
//
// A value's drift is its number less 2^(width - 1), or 0 if the width is 0. Its bit pattern is the
// one that the inner block gives it, after any patch, plus its drift, modulo 2^64. So a drift of 1
// is one step away from zero, and a forged one that crosses zero or infinity still has one meaning.
//
// It's malformed if its width is over 16, or its inner block is malformed or drifted too. A block
// that doesn't start with 254 is just as in version 1.

part format/drifts, proofs/drifts

import cpu/simd512
import ./blocks { Count, Flaw, Packer, capacity }
import ./decimals { Drift, Places }
import ./doubles { Double, are_made_from, patterns_in }
import ./offsets

pub const max_width = 16

const tag = 254
const header_size = 2

pub type Width = Int where 0 <= it <= max_width

// The bytes that come before the inner block.
pub fn prefix_size(count: Count, width: Width) -> Int {
  header_size + offsets.packed_size(count, width)
}

// The number that stands for no drift.
inline fn bias(width: Width) -> u64 { (u64(1) << width) >> 1 }

// Whether `pack` stores this drift. It has the same reach in both directions, so it never writes
// the lowest number that a width has room for.
pub inline fn fits(drift: Drift, width: Width) -> Bool { 2 * drift.abs() < i32(1) << width }

// Returns a drifted block of the values. Each drift that fits is taken off its value before the
// inner block is packed, so the values come back whatever `measured` holds.
pub simd fn pack<T: Double>(
  edit packer: Packer,
  values: [T],
  places: Places,
  measured: [Drift],
  width: Width,
) -> List<u8> {
  require 1 <= values.size <= capacity, measured.size == values.size

  claim never panics
  claim is_block_of(result, patterns_in(values), allows_drift: true)

  simd512.enable()
  count = values.size
  var numbers = [u64(0); capacity], imagined = [u64(0); capacity]
  for i in 0..count {
    // The decoder adds back just what's taken off here.
    invariant every k in 0..i {
      imagined[k] +% (numbers[k] -% bias(width)) == values[k].pattern()
    }

    drift = if fits(measured[i], width) { u64.wrap(measured[i]) } else { 0 }
    numbers[i] = bias(width) +% drift
    imagined[i] = values[i].pattern() -% drift
  }

  var block = List.filled(prefix_size(count, width), u8(0))
  (block[0], block[1]) = (tag, u8(width))
  offsets.pack(numbers, count, width, edit block[header_size..], number => number)
  spec packed = block[header_size..]
  prove every i in 0..count { drift_at(packed, width, i) == numbers[i] -% bias(width) }
  packer.pack(imagined[..count], places, [], edit block)
  proof drifted_block_is_read(block, width, imagined[..count], patterns_in(values))
  block
}

// A block of any kind that `parse` has checked. If it has no drifts, their width is 0.
pub type Block {
  pub readonly count: Count,
  pub readonly byte_size: Size,
  pub readonly patterns: ProofOnly<List<u64>>,
  width: Width,
  packed: [u8],
  inner: blocks.Block,
}
  claim @inner.count == @count and @packed.size == offsets.packed_size(@count, @width)
  claim @patterns == with_drifts(@inner.patterns, @packed, @width)

// Checks the block of `count` values that the input starts with.
pub inline fn parse(input: [u8], count: Count, allows_drift: Bool) -> Block fails Flaw {
  claim never panics
  claim succeeds == starts_with_block(input, count, allows_drift)
  claim if succeeds {
    result.count == count
      and result.byte_size == size_of(input, count)
      and result.patterns == patterns_of(input[..result.byte_size], count)
  }

  var width: Width = 0, start: Size = 0, packed = input[..0]
  if allows_drift and input.first() == tag {
    if input.size < header_size { fail :truncated }
    width = Width.of(input[1]) else fail :malformed
    start = prefix_size(count, width)
    packed = input.slice(header_size, start) else fail :truncated
  }

  inner = blocks.parse(input[start..], count)
  spec patterns = with_drifts(inner.patterns, packed, width)
  byte_size = start + inner.byte_size
  Block { count, byte_size, patterns: proof_only(patterns), width, packed, inner }
}

// Like `blocks.stated_size`, for a block of any kind.
pub fn stated_size(input: [u8], count: Count, allows_drift: Bool) -> Size? {
  claim never panics
  claim if starts_with_block(input, count, allows_drift) { result == size_of(input, count) }
  claim if result is some(size) { size <= 1 << 21 }

  if not allows_drift or input.first() != tag { return blocks.stated_size(input, count) }
  start = prefix_size(count, try Width.of(try input.get(1)))
  start + try blocks.stated_size(try input.slice(start, input.size), count)
}

pub inline fn Block.unpack<T: Double>(self, edit values: [T]) {
  require values.size == @count

  claim never panics
  claim are_made_from(values, @patterns)

  if @width == 0 { @inner.unpack(edit values) } else { @unpack_drifted(edit values) }
}

pub inline fn Block.append_to<T: Double>(self, edit values: List<T>) {
  claim never panics
  claim values.size == old values.size + @count and identical(values[..old values.size], old values)
  claim are_made_from(values[old values.size..], @patterns)

  if @width == 0 { return @inner.append_to(edit values) }
  first = values.size
  values.grow_by(@count, T.from_pattern(0))
  @unpack_drifted(edit values[first..])
}

simd fn Block.unpack_drifted<T: Double>(self, edit values: [T]) {
  require values.size == @count

  claim never panics
  claim are_made_from(values, @patterns)

  simd512.enable()

  // These can't go straight into the values, where a NaN could lose bits before its drift is added.
  var patterns = [u64(0); capacity]
  @inner.unpack(edit patterns[..@count])
  middle = bias(@width)
  offsets.unpack(
    @packed,
    @count,
    @width,
    number => number -% middle,
    (start, drifts) => {
      invariant every i in 0..start { identical(values[i], T.from_pattern(@patterns[i])) }

      add_drifts(
        patterns[start..start + drifts.size],
        drifts,
        edit values[start..start + drifts.size],
      )
    },
  )
}

inline fn add_drifts<T: Double>(patterns: [u64], drifts: [u64], edit values: [T]) {
  proved require patterns.size == drifts.size == values.size

  claim never panics
  claim every i in 0..values.size {
    identical(values[i], T.from_pattern(patterns[i] +% drifts[i]))
  }

  for i in 0..drifts.size { values[i] = T.from_pattern(patterns[i] +% drifts[i]) }
}
