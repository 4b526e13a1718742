// Gives each call that unpacks long data that's damaged in many ways, and exits with 1 unless they
// all give the right refusal for each. Tests run on one core, so test/damage.sh builds this to
// use several.

import floorpack { Refusal }
import io
import random
import ./helpers { refusal_of, reseal }

// The first is just too long for one core, and the second makes five pieces of the most blocks.
const block_counts = [257, 2100]

// The last block is short.
const last_count = 1000

// `starts` has the byte at which each block starts, and then the one at which the checksum does.
data Sample { patterns: List<u64>, bytes: List<u8>, starts: List<Size> }

// Most blocks are typed, with patches, and every seventh is raw.
fn make_block(index: Size, count: Size, edit rng: random.Rng) -> List<u64> {
  List.filled_by(count, i => {
    is_noise = index % 7 == 3 or i % 100 == 99
    if is_noise { rng.next() >> 2 } else { F64.from_decimal(rng.below(5000), -2).bits() }
  })
}

// Packs a block at a time, to learn where each starts, and so that only unpacking starts threads.
fn make_sample(block_count: Size, tight: Bool) -> Sample {
  var rng = random.new(block_count), patterns = List<u64>()
  var bytes = copy floorpack.pack([])[..12], starts: List<Size> = [12]
  for index in 0..block_count {
    count = if index == block_count - 1 { last_count } else { 1024 }
    drift = u64(tight and index % 5 != 0)
    block = make_block(index, count, edit rng).map(pattern => pattern + drift)
    packed = floorpack.pack_bits(block, tight)
    bytes[3] = max(bytes[3], packed[3])
    bytes.extend(packed[12..packed.size - 4])
    starts.push(bytes.size)
    patterns.extend(block)
  }

  bytes.store_le64(4, u64(patterns.size))
  bytes.grow_by(4, 0)
  reseal(edit bytes)
  Sample { patterns, bytes, starts }
}

fn with_byte(bytes: [u8], at: Size, byte: u8) -> List<u8> {
  concat([bytes[..at], [byte], bytes[at + 1..]])
}

type WrongAnswer { damage: Text }

WrongAnswer is Shown {
  fn text(self) -> Text { "a wrong answer for {@damage}" }
}

fn expect_refusal(damage: Str, bytes: [u8], expected: Refusal, max_values: Size = 1 << 40) {
  of_values = refusal_of(() => floorpack.unpack(bytes, max_values).size)
  of_patterns = refusal_of(() => floorpack.unpack_bits(bytes, max_values).size)
  if of_values != expected or of_patterns != expected { fail WrongAnswer { damage } }
  if expected is :too_many_values(_) { return }  // A range has no such limit.

  of_range = refusal_of(() => floorpack.unpack_range(bytes, 2000, 1000).size)
  of_range_bits = refusal_of(() => floorpack.unpack_range_bits(bytes, 2000, 1000).size)
  if of_range != expected or of_range_bits != expected { fail WrongAnswer { damage } }
}

fn damage_block(sample: Sample, index: Size) {
  Sample { bytes, starts, .. } = sample
  (start, end) = (starts[index], starts[index + 1])
  for at in [start + 12, end - 1] {
    expect_refusal("a flip at {at}", with_byte(bytes, at, bytes[at] ^ 1), :wrong_checksum)
  }

  for size in [start, start + 1, end - 1] {
    expect_refusal("a cut at {size}", bytes[..size], :truncated)
  }

  if bytes[start] == 255 { return }

  // A width that's too great stops the search for the pieces. The others get as far as a core.
  flaws = [("places", start, 23), ("width", start + 1, 53), ("position", end - 9, 4)]
  for (field, at, byte) in flaws {
    damage = "the {field} of block {index}"
    var forged = with_byte(bytes, at, u8(byte))
    reseal(edit forged)
    expect_refusal(damage, forged, :malformed_block(start))

    // Another core may reach the last block first.
    twice = with_byte(forged, starts[starts.size - 2], 23)
    expect_refusal("{damage}, and the last block", twice, :malformed_block(start))
  }
}

fn damage_frame(sample: Sample) {
  Sample { patterns, bytes, .. } = sample
  for at in bytes.size - 4..bytes.size {
    expect_refusal("a flip at {at}", with_byte(bytes, at, bytes[at] ^ 0x80), :wrong_checksum)
    expect_refusal("a cut at {at}", bytes[..at], :truncated)
  }

  // One more value takes as many bytes, so only the header's share of the checksum shows it.
  var recounted = copy bytes
  recounted.store_le64(4, u64(patterns.size + 1))
  expect_refusal("a wrong count", recounted, :wrong_checksum)

  expect_refusal("an extra byte", bytes + [0], :trailing_bytes(bytes.size))
  expect_refusal("a limit", bytes, :too_many_values(patterns.size), max_values: patterns.size - 1)
}

fn main() {
  for (block_count, tight) in block_counts.flat_map(count => [(count, false), (count, true)]) {
    sample = make_sample(block_count, tight)
    start = sample.patterns.size - 3000
    if floorpack.unpack_bits(sample.bytes) != sample.patterns
        or floorpack.unpack_range_bits(sample.bytes, start, 3000) != sample.patterns[start..] {
      fail WrongAnswer { damage: "no damage" }
    }

    // These are on both sides of where pieces meet, in one sample or the other.
    for index in [0, 3, 64, 65, 130, 195, 511, 512, 1024, 1536, 2047, 2048, block_count - 1] {
      if index < block_count { damage_block(sample, index) }
    }

    damage_frame(sample)
  }

  // Only Linux lists a program's threads.
  threads = io.list_names("/proc/self/task") catch io.Error { reason: :missing, .. } { [] }
  Console.print("Every refusal was right. Threads: {threads.size}")
}
