// Chooses a block's power of ten from a sample of its values. A poor choice only costs space, since
// every value is checked afterward.

import ./decimals { Places }
import ./doubles { Double }

const sample_size = 32

// The sample has one value from each of 32 stretches of the block, and these say how far into its
// stretch each is, in 32nds. Evenly spaced values would all be the same field of records such as
// (x, y, width, depth), at some sizes of block. This is a shuffle of 0 to 31 that sees any third
// of the fields of a record of up to eight, at every size.
const depths: [u8; sample_size] = [
  0, 18, 19, 25, 21, 16, 28, 3, 8, 13, 30, 11, 22, 9, 26, 31,
  10, 24, 1, 20, 12, 15, 5, 29, 23, 7, 4, 27, 6, 14, 17, 2,
]

// Returns the places at which the sample packs smallest, if each awkward value takes `patch_bits`
// more than the others. Of two that tie, it returns the fewer.
pub simd fn choose_places<T: Double>(values: [T], patch_bits: u8) -> Places {
  require not values.is_empty()

  var sample = [values[0]; sample_size]
  for i, depth in depths {
    (start, end) = (i * values.size / sample_size, (i + 1) * values.size / sample_size)
    sample[i] = values[start + (end - start) * depth / sample_size]
  }

  var best: Places = 0, best_bits = Int.max_value()
  for places in 0..=decimals.max_places {
    summary = decimals.summarize(sample, places)
    offset_bits = sample_size * summary.width()
    bits = offset_bits + summary.awkward_count * patch_bits
    if bits < best_bits { (best, best_bits) = (places, bits) }

    // More places would widen the offsets, and couldn't save enough patches to pay for that.
    if offset_bits >= best_bits { break }
  }

  best
}
