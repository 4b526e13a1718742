// Tight packing. It replaces the values that are near their decimals by those, packs the result as
// any other block, and puts the drifts in front (drifts.stet).

import cpu/simd512
import ./blocks { Packer, capacity, patch_size }
import ./decimals { Drift, Places }
import ./doubles { Double, patterns_in }
import ./drifts { Width }
import ./far_off { is_frequent_marker }

// The output ends with the values' block, from the byte `start`. This replaces that with a drifted
// block at these places, if any width of drift makes one that's smaller.
pub simd fn shrink<T: Double>(
  edit packer: Packer,
  values: [T],
  places: Places,
  start: Size,
  edit output: List<u8>,
) {
  require 1 <= values.size <= capacity, start <= output.size

  claim never panics
  claim is_kept_or_shrunk(old output, output, start, patterns_in(values))

  simd512.enable()
  var room: [Drift; capacity] = [0; capacity]
  edit measured = room[..values.size]
  decimals.measure_drifts(values, places, edit measured)

  var overheads = [0; drifts.max_width + 1], cheapest: Width = 0
  for width in 0..drifts.max_width + 1 {
    overheads[width] = overhead(measured, width)
    if overheads[width] < overheads[cheapest] { cheapest = width }
  }

  // Wider drifts leave the offsets no fewer integers to span, so they can't make up for a greater
  // overhead, unless they complete a frequent marker. Narrower ones can, if the values that they
  // keep whole are far off.
  widest = if splits_marker(values, measured, cheapest) { drifts.max_width } else { cheapest }
  for width in reverse 0..widest + 1 {
    if overheads[width] >= output.size - start { continue }
    block = drifts.pack(edit packer, values, places, measured, width)
    if block.size < output.size - start {
      output.truncate(start)
      output.extend(block)
    }
  }
}

pub spec fn is_kept_or_shrunk(before: [u8], after: [u8], start: Size, patterns: [u64]) -> Bool {
  after == before
    or start < after.size < before.size
      and after[..start] == before[..start]
      and drifts.is_block_of(after[start..], patterns, allows_drift: true)
}

// The bytes that go to drifts of this width, and to patches for the values whose drifts don't fit.
inline fn overhead(measured: [Drift], width: Width) -> Int {
  require 1 <= measured.size <= capacity

  drifts.prefix_size(measured.size, width)
    + patch_size * measured.count(drift => not drifts.fits(drift, width))
}

// Whether the lowest or highest decimal at this width is a frequent marker, but only if it gets
// back the copies whose drifts don't fit. The block hasn't been scaled at this width or any wider
// one, so this goes by the decimals themselves.
simd fn splits_marker<T: Double>(values: [T], measured: [Drift], width: Width) -> Bool {
  require measured.size == values.size <= capacity

  simd512.enable()
  if measured.count(drift => (drift != decimals.too_far) & (not drifts.fits(drift, width))) == 0 {
    return false
  }

  var low = Int.max_value(), high = Int.min_value()
  for i in 0..values.size {
    (key, fits) = (decimal_key(values[i], measured[i]), drifts.fits(measured[i], width))
    low = min(low, if fits { key } else { Int.max_value() })
    high = max(high, if fits { key } else { Int.min_value() })
  }

  for end in [low, high] {
    var copies = 0, fitting = 0
    for i in 0..values.size {
      is_copy = decimal_key(values[i], measured[i]) == end
      copies += Int(is_copy)
      fitting += Int(is_copy & drifts.fits(measured[i], width))
    }

    if is_frequent_marker(copies) and not is_frequent_marker(fitting) { return true }
  }

  false
}

// A value that's `too_far` has no decimal, so its key means nothing. If that happens to match an
// end, it only makes `shrink` try more widths.
inline fn decimal_key<T: Double>(value: T, drift: Drift) -> Int {
  doubles.order_key(value.pattern() -% u64.wrap(drift))
}
