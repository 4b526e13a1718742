import random

// Follows the layout one bit at a time. A round trip alone would miss a mistake that pack and
// unpack shared.
fn plain_pack(offsets: [Int], width: Int) -> List<u8> {
  var bytes = List<u8>()
  for i, offset in offsets {
    for bit in 0..width {
      place = i / 4 * width + bit
      bytes.grow_to((place / 64 + 1) * 32, 0)
      bytes[place / 64 * 32 + i % 4 * 8 + place % 64 / 8] |= u8((offset >> bit) & 1) << (place % 8)
    }
  }

  bytes
}

test "every width matches the plain layout, and is read back" {
  var rng = random.new(1)
  for width in 0..=max_width {
    for count in [0, 1, 2, 3, 4, 5, 16, 17, 63, 255, 256, 257, 1024] {
      largest = (1 << width) - 1
      offsets = List.filled_by(count, i => if i % 7 == 0 { largest } else { rng.below(1 << width) })
      var packed = List.filled(packed_size(count, width), u8(99))
      pack(offsets + [0; 15], count, width, edit packed, offset => u64(offset))
      expect packed == plain_pack(offsets, width)

      var unpacked = List<Int>()
      unpack(
        packed,
        count,
        width,
        offset => Int(offset),
        (start, batch) => {
          expect start == unpacked.size
          unpacked.extend(batch)
        },
      )

      expect unpacked == offsets
    }
  }
}

test "the widest offsets for a size fit it, and no wider ones do" (size: u16) {
  for count in 1..=1024 {
    width = widest(count, size)
    expect packed_size(count, width) <= size
    expect width == max_width or packed_size(count, width + 1) > size
  }
}
