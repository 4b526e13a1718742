import floorpack { pack_bits }
import random
import /tests/helpers { bits_of, reseal }

// Returns the values, or why there are none. With no `piece_blocks`, they're unpacked in order.
fn outcome(bytes: [u8], piece_blocks: Size?) -> (List<u64>, Refusal?) {
  values = {
    count = read_header(bytes)
    if piece_blocks is some(size) {
      unpack_in_pieces<u64>(bytes, count, size)
    } else {
      unpack_in_order<u64>(bytes, count)
    }
  } catch refusal {
    return ([], refusal)
  }

  (values, none)
}

// Returns four scaled blocks with patches, and then a short raw one.
fn five_blocks() -> List<u64> {
  typed = List.filled_by(4096, i => if i % 500 == 0 { -0.0 } else { F64(i % 3 + i / 1024) / 10.0 })
  bits_of(typed) + [1, 0xffff_ffff_ffff_ffff]
}

test "values come back in pieces of any size" {
  patterns = five_blocks()[..each(0, 1, 1024, 2048, 4098)]
  expect outcome(pack_bits(patterns), each(1, 2, 3, 5, 9)) == (copy patterns, none)
}

test "every width, and noise, comes back in pieces" {
  var rng = random.new(2)
  width = each(0..=52)
  typed = bits_of(List.filled_by(1024 + 23, _ => F64(rng.below(1 << width))))
  patterns = List.filled_by(1024, _ => rng.next()) + typed
  expect outcome(pack_bits(patterns), 2) == (copy patterns, none)
}

test "each piece's checksum counts, and the first malformed block is the one reported" {
  var bytes = pack_bits(five_blocks())
  starts = piece_starts(bytes, 4098, 1)
  bytes[starts[each(0..5)] + 13] ^= 1
  expect outcome(bytes, 1).1 == :wrong_checksum

  (bytes[starts[1]], bytes[starts[3]]) = (23, 23)
  expect outcome(bytes, 1).1 == :malformed_block(starts[1])
  expect outcome(bytes[..bytes.size - 1], 1).1 == :malformed_block(starts[1])
}

// Returns drifted, scaled, drifted, scaled and raw blocks.
fn edited_blocks() -> List<u64> {
  typed = five_blocks()
  List.filled_by(typed.size, i => typed[i] ^ u64(1 - i / 1024 % 2))
}

test "drifted values come back in pieces of any size" {
  patterns = edited_blocks()[..each(1024, 2100, 4098)]
  bytes = pack_bits(patterns, tight: true)
  expect bytes[3] == 2
  expect outcome(bytes, each(1, 2, 3, 9)) == (copy patterns, none)
}

// Like `outcome`, for a range.
fn range_outcome(bytes: [u8], start: Int, count: Int, piece_blocks: Size) -> (List<u64>, Refusal?) {
  values = unpack_range<u64>(bytes, start, count, piece_blocks) catch refusal {
    return ([], refusal)
  }

  (values, none)
}

test "a range may begin in any piece, and run on into others" {
  patterns = edited_blocks()[..each(4096, 4098)]
  bytes = pack_bits(patterns, tight: true)
  (start, piece_blocks) = (each(0, 1023, 1024, 2047, 2048, 3073, 4096), each(1, 2, 3))
  for end in [start, min(start + 2, patterns.size), patterns.size] {
    expect range_outcome(bytes, start, end - start, piece_blocks)
      == (copy patterns[start..end], none)
  }
}

// Returns a byte in or just before a block's header, since most damage elsewhere only changes the
// checksum.
fn near_a_header(starts: [Size], edit rng: random.Rng) -> Int {
  starts[rng.between(1, 4)] + rng.between(-30, 11)
}

// Returns a byte in either header of the drifted block at `start`.
fn in_a_drifted_header(bytes: [u8], start: Size, edit rng: random.Rng) -> Int {
  expect bytes[start] == 254
  start + [0, drifts.prefix_size(1024, bytes[start + 1])][rng.below(2)] + rng.below(4)
}

// Flips up to three bits, and may also correct the checksum, cut the data short or add to it.
fn damaged(original: [u8], aims_at_drifts: Bool, edit rng: random.Rng) -> List<u8> {
  var bytes = copy original
  starts = piece_starts(original, 4098, 1)
  for _ in 0..if aims_at_drifts { 1 } else { rng.between(1, 3) } {
    at = if aims_at_drifts {
      in_a_drifted_header(original, starts[2], edit rng)
    } else {
      near_a_header(starts, edit rng)
    }

    bytes[at] ^= u8(1) << rng.below(8)
  }

  if rng.chance(0.5) { reseal(edit bytes) }
  match rng.below(5) {
    0 => bytes.truncate(rng.below(bytes.size))
    1 => bytes.push(0)
    else => {}
  }

  bytes
}

test "damaged data gets the same answer in order, in pieces and for a range" (seed: u32) {
  var rng = random.new(seed)
  drifted = pack_bits(edited_blocks(), tight: true)
  for bytes in [
    damaged(pack_bits(five_blocks()), aims_at_drifts: false, edit rng),
    damaged(pack_bits(edited_blocks()), aims_at_drifts: false, edit rng),
    damaged(drifted, aims_at_drifts: false, edit rng),
    damaged(drifted, aims_at_drifts: true, edit rng),
  ] {
    (patterns, refusal) = outcome(bytes, none)
    expect outcome(bytes, rng.between(1, 3)) == (patterns, refusal)

    start = rng.below(4000)
    expected = if refusal is none { patterns[start..start + 98] } else { patterns[..] }
    expect range_outcome(bytes, start, 98, rng.between(1, 3)) == (copy expected, refusal)
  }
}
