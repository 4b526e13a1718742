// Chooses a block's power of ten from a sample of its values. A poor choice only costs space, since
// every value is checked afterward.

import ./decimals { Places }
import ./doubles { Double }

const sample_size = 32

// Returns the places at which the sample packs smallest, if each awkward value takes `patch_bits`
// more than the others. Of two that tie, it returns the fewer.
pub simd fn choose_places<T: Double>(values: [T], patch_bits: u8) -> Places {
  require not values.is_empty()

  // This takes every 31st of 1,024 values. Every 32nd would see only one field of records such as
  // (x, y) or (x, y, width, depth).
  var sample = [values[0]; sample_size]
  for i in 0..sample_size {
    sample[i] = values[(i + 1) * values.size / (sample_size + 1)]
  }

  var best: Places = 0, best_bits = Int.max_value()
  for places in 0..=decimals.max_places {
    summary = decimals.summarize(sample, places)
    offset_bits = sample_size * summary.width()
    bits = offset_bits + summary.awkward_count * patch_bits
    if bits < best_bits { (best, best_bits) = (places, bits) }

    // More places would widen the offsets, and couldn't save enough patches to pay for that.
    if offset_bits >= best_bits { break }
  }

  best
}
