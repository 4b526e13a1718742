// Tight packing. It replaces the values that are near their decimals by those, packs the result as
// any other block, and puts the drifts in front (drifts.stet).

import cpu/simd512
import ./blocks { Packer, capacity, patch_size }
import ./decimals { Drift, Places }
import ./doubles { Double, patterns_in }
import ./drifts { Width }
import ./spans { max_far_off }

// The output ends with the values' block, from the byte `start`. This replaces that with a drifted
// block at these places, if any width of drift makes one that's smaller.
pub simd fn shrink<T: Double>(
  edit packer: Packer,
  values: [T],
  places: Places,
  start: Size,
  edit output: List<u8>,
) {
  require 1 <= values.size <= capacity, start <= output.size

  claim never panics
  claim is_kept_or_shrunk(old output, output, start, patterns_in(values))

  simd512.enable()
  var room: [Drift; capacity] = [0; capacity]
  edit measured = room[..values.size]
  decimals.measure_drifts(values, places, edit measured)

  var overheads = [0; drifts.max_width + 1], cheapest: Width = 0
  for width in 0..drifts.max_width + 1 {
    overheads[width] = overhead(measured, width)
    if overheads[width] < overheads[cheapest] { cheapest = width }
  }

  // Wider drifts leave the offsets no fewer integers to span, so they can't make up for a greater
  // overhead, unless they complete a marker. Narrower ones can, if the values that they keep whole
  // are far off.
  widest = if splits_marker(values, measured, cheapest) { drifts.max_width } else { cheapest }
  for width in reverse 0..widest + 1 {
    if overheads[width] >= output.size - start { continue }
    block = drifts.pack(edit packer, values, places, measured, width)
    if block.size < output.size - start {
      output.truncate(start)
      output.extend(block)
    }
  }
}

pub spec fn is_kept_or_shrunk(before: [u8], after: [u8], start: Size, patterns: [u64]) -> Bool {
  after == before
    or start < after.size < before.size
      and after[..start] == before[..start]
      and drifts.is_block_of(after[start..], patterns, allows_drift: true)
}

// The bytes that go to drifts of this width, and to patches for the values whose drifts don't fit.
inline fn overhead(measured: [Drift], width: Width) -> Int {
  require 1 <= measured.size <= capacity

  drifts.prefix_size(measured.size, width)
    + patch_size * measured.count(drift => not drifts.fits(drift, width))
}

// Whether the lowest or highest decimal at this width has enough copies to be a marker
// (far_off.stet), but only with those whose drifts don't fit.
simd fn splits_marker<T: Double>(values: [T], measured: [Drift], width: Width) -> Bool {
  require measured.size == values.size <= capacity

  simd512.enable()
  if measured.count(drift => (drift != decimals.too_far) & (not drifts.fits(drift, width))) == 0 {
    return false
  }

  var low = Int.max_value(), high = Int.min_value()
  for i in 0..values.size {
    (key, fits) = (decimal_key(values[i], measured[i]), drifts.fits(measured[i], width))
    low = min(low, if fits { key } else { Int.max_value() })
    high = max(high, if fits { key } else { Int.min_value() })
  }

  for end in [low, high] {
    var copies = 0, fitting = 0
    for i in 0..values.size {
      is_copy = decimal_key(values[i], measured[i]) == end
      copies += Int(is_copy)
      fitting += Int(is_copy & drifts.fits(measured[i], width))
    }

    if fitting <= max_far_off < copies { return true }
  }

  false
}

// An integer that's in the same order as the value's decimal, which is faster to compare.
inline fn decimal_key<T: Double>(value: T, drift: Drift) -> Int {
  bits = Int.wrap(value.pattern() -% u64.wrap(drift))
  bits ^ ((bits >> 63) & Int.max_value())
}
