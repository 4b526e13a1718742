// Packs the walls of a block of flats, gets them back, and shows what happens to a damaged copy.

import floorpack

fn wall_lengths() -> List<F64> {
  var lengths = List<F64>()
  for _ in 0..40 {
    lengths.extend([4.25, 3.6, 0.9, 2.1, 5.75, 3.05, 1.2, 0.12, 2.85, 6.4, 0.76, 1.65])
  }

  lengths.push(F64(4.25).hypot(3.6))  // Nobody typed this diagonal, so it will be kept whole.
  lengths
}

fn main() {
  lengths = wall_lengths()
  bytes = floorpack.pack(lengths)
  Console.print("{lengths.size} lengths: {8 * lengths.size} bytes as doubles, {bytes.size} packed")

  restored = floorpack.unpack(bytes, max_values: 1_000_000)
  Console.print("The last three come back as {restored.last_items(3)}")

  _ = floorpack.unpack(bytes[..100]) catch refusal {
    Console.print("The first 100 bytes alone are refused: {refusal}")
  }
}
