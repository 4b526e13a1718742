// Suggests a block's power of ten from samples of its values, for powers.stet to try. A poor
// suggestion only costs space, since every value is checked afterward.
//
// The first choice estimates the size of a sample of 32 values. A second opinion takes 64, and
// ignores how far apart they are. Each comes in a kind for ordinary packing and one for tight, and
// all four are the same search, with different estimates.

import cpu/simd512
import sorted/numbers
import ./blocks
import ./decimals { Drift, Integer, Places, capacity }
import ./doubles { Double }
import ./drifts

const patch_bits = 8 * blocks.patch_size

const sample_size = 32

// A second opinion looks at this many values, so that 32 markers or NaNs still leave a full sample.
const second_size = 2 * sample_size

// A decimal place adds log2(10) bits to each offset.
const place_bits = second_size * 10 / 3

// A block is only packed a second time if that seems to save more than three bits for each value,
// which is just under what one place too many costs.
const least_gain = 3 * second_size

// The sample has one value from each of 32 stretches of the block, and these say how far into its
// stretch each is, in 32nds. Evenly spaced values would all be the same field of records such as
// (x, y, width, depth), at some sizes of block. This is a shuffle of 0 to 31 that sees any third
// of the fields of a record of up to eight, at every size.
const depths: [u8; sample_size] = [
  0, 18, 19, 25, 21, 16, 28, 3, 8, 13, 30, 11, 22, 9, 26, 31,
  10, 24, 1, 20, 12, 15, 5, 29, 23, 7, 4, 27, 6, 14, 17, 2,
]

// The bits that a sample seems to take at some places. With more places, it's taken to need at
// least `floor`.
data Estimate { bits: Int, floor: Int }

// Returns the places whose estimate is least, and its bits. Of two that tie, it returns the fewer.
inline fn cheapest(estimate_at: fn(Places) -> Estimate) -> (Places, Int) {
  var best: Places = 0, best_bits = Int.max_value()
  for places in 0..=decimals.max_places {
    Estimate { bits, floor } = estimate_at(places)
    if bits < best_bits { (best, best_bits) = (places, bits) }
    if floor >= best_bits { break }
  }

  (best, best_bits)
}

// Returns the places at which the sample packs smallest, if each value that fails takes a patch.
pub simd fn first_choice<T: Double>(values: [T]) -> Places {
  require not values.is_empty()

  sample = sample_of(values)
  (best, _) = cheapest(places => {
    summary = decimals.summarize(sample, places)

    // More places could save patches, but would only widen the offsets.
    offset_bits = sample_size * summary.width()
    Estimate { bits: offset_bits + summary.patch_count * patch_bits, floor: offset_bits }
  })

  best
}

// Does the same for tight packing, where a value only has to be near its decimal.
pub simd fn first_tight_choice<T: Double>(values: [T]) -> Places {
  require not values.is_empty()

  simd512.enable()
  var sample = [0.0; sample_size]
  for i, value in sample_of(values) { sample[i] = value.number() }
  numbers.sort_floats(edit sample)

  var measured: [Drift; sample_size] = [0; sample_size]
  (best, _) = cheapest(places => {
    decimals.measure_drifts(sample, places, edit measured)
    offset_bits = least_offset_bits(sample, measured, places)
    Estimate { bits: offset_bits + least_drift_bits(measured), floor: offset_bits }
  })

  best
}

// Returns other places that are worth trying, if there are any. Markers or NaNs can sway the first
// choice by filling its sample, and so can one far-off value, since it only widens the offsets
// where it passes the check. So this takes a larger sample, and just counts the values that fail.
pub simd fn second_opinion<T: Double>(values: [T], first: Places) -> Places? {
  require not values.is_empty()

  simd512.enable()
  sample = second_sample_of(values)
  clearly_cheaper(first, places => decimals.count_failing(sample, places) * patch_bits)
}

// Does the same for tight packing.
pub simd fn second_tight_opinion<T: Double>(values: [T], first: Places) -> Places? {
  require not values.is_empty()

  simd512.enable()
  sample = second_sample_of(values)
  clearly_cheaper(first, places => {
    var measured: [Drift; second_size] = [0; second_size]
    decimals.measure_drifts(sample, places, edit measured)
    least_drift_bits(measured)
  })
}

// Returns the places that cost least, if that's clearly less than the first do. `bits_at` gives all
// but the offsets, which each place is taken to widen by as much as any other.
inline fn clearly_cheaper(first: Places, bits_at: fn(Places) -> Size) -> Places? {
  var seen: Int? = none
  (best, best_bits) = cheapest(places => {
    bits = places * place_bits + bits_at(places)
    if places == first { seen = bits }
    Estimate { bits, floor: (places + 1) * place_bits }
  })

  // The search may have stopped before it reached the first choice.
  first_bits = seen else (first * place_bits + bits_at(first))
  if first_bits - best_bits > least_gain { best } else { none }
}

// What the offsets of a sorted sample take. Far-off values count as patches, since otherwise one of
// them would favor places so many that it's too large to scale.
inline fn least_offset_bits(
  sample: [F64; sample_size],
  measured: [Drift; sample_size],
  places: Places,
) -> Int {
  var integers: [Integer; sample_size] = [0; sample_size], count: Size = 0
  for i in 0..sample_size {
    if measured[i] == decimals.too_far { continue }
    integers[count] = decimals.nearest_integer(sample[i], places)
    count += 1
  }

  var least = count * patch_bits
  for far_count in 0..count {
    if far_count * patch_bits >= least { break }
    for low in 0..far_count + 1 {
      spread = integers[low + count - far_count - 1] - integers[low]
      least = min(least, sample_size * u64(spread.abs()).bit_width() + far_count * patch_bits)
    }
  }

  least
}

// What the drifts take at their best width, with a patch for each that doesn't fit.
inline fn least_drift_bits(measured: [Drift]) -> Size {
  require measured.size <= second_size

  var least: Size = measured.size * patch_bits
  sure_bits = measured.count(drift => drift == decimals.too_far) * patch_bits
  for width in 0..drifts.max_width + 1 {
    if measured.size * width + sure_bits >= least { break }
    misfit_count = measured.count(drift => not drifts.fits(drift, width))
    least = min(least, measured.size * width + misfit_count * patch_bits)
  }

  least
}

// Returns a sample of each half.
inline fn second_sample_of<T: Double>(values: [T]) -> [T; second_size] {
  require not values.is_empty()

  var sample = [values[0]; second_size]
  half = values.size.ceil_div(2)
  sample[..sample_size].copy_from(sample_of(values[..half]))
  sample[sample_size..].copy_from(sample_of(values[values.size - half..]))
  sample
}

inline fn sample_of<T: Double>(values: [T]) -> [T; sample_size] {
  require not values.is_empty()

  // In a full block or half of one the positions are constants, which is several times as fast.
  if values.size == capacity { return pick(values[..capacity]) }
  if values.size == capacity / 2 { return pick(values[..capacity / 2]) }
  pick(values)
}

inline fn pick<T: Double>(values: [T]) -> [T; sample_size] {
  require not values.is_empty()

  var sample = [values[0]; sample_size]
  for i, depth in depths {
    (start, end) = (i * values.size / sample_size, (i + 1) * values.size / sample_size)
    sample[i] = values[start + (end - start) * depth / sample_size]
  }

  sample
}
