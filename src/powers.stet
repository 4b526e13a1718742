// Chooses a block's power of ten. Samples suggest a few numbers of places (sampling.stet), and this
// packs the block at those that are worth trying, and keeps the smallest.

import ./blocks { Packer }
import ./decimals { Places }
import ./doubles { Double, patterns_in }
import ./drifts
import ./sampling
import ./tight

// Appends a block of the values. `upcoming` is what will be packed next, and is only a hint.
pub inline fn pack_block<T: Double>(
  edit packer: Packer,
  values: [T],
  upcoming: [T],
  is_tight: Bool,
  edit output: List<u8>,
) {
  proved require 1 <= values.size <= blocks.capacity

  claim never panics
  claim old output.size < output.size <= old output.size + 8 * values.size + 1
  claim output[..old output.size] == old output
  claim drifts.is_block_of(output[old output.size..], patterns_in(values), allows_drift: is_tight)

  start = output.size
  first = sampling.first_choice(values)
  taken = pack_ordinary_block(edit packer, values, first, upcoming, edit output)
  if not is_tight { return }

  choices = tight_choices(values, first, taken)
  for i, places in choices {
    if not choices[..i].has(places) {
      tight.shrink(edit packer, values, places, start, edit output)
    }
  }
}

// Appends a block that has no drifts, at the first choice of places unless a second opinion makes
// it smaller. Returns the places that it took.
inline fn pack_ordinary_block<T: Double>(
  edit packer: Packer,
  values: [T],
  first: Places,
  upcoming: [T],
  edit output: List<u8>,
) -> Places {
  proved require 1 <= values.size <= blocks.capacity

  claim never panics
  claim old output.size < output.size <= old output.size + 8 * values.size + 1
  claim output[..old output.size] == old output
  claim blocks.is_block_of(output[old output.size..], patterns_in(values))

  start = output.size
  packer.pack(values, first, upcoming, edit output)

  // If far-off or failing values have swayed the first choice, they leave some value to be kept
  // whole.
  if not blocks.keeps_any_whole(output[start..]) { return first }
  second = sampling.second_opinion(values, first) else return first
  var block = List<u8>()
  packer.pack(values, second, [], edit block)
  if block.size >= output.size - start { return first }

  output.truncate(start)
  output.extend(block)
  second
}

// The places at which drifts are tried, given the ordinary block's first choice and the places that
// it took. They're usually all the same. The order doesn't change the block's size, but of two that
// tie the earlier is kept, so it can change the bytes.
inline fn tight_choices<T: Double>(values: [T], first: Places, taken: Places) -> [Places; 4] {
  require not values.is_empty()

  tight_first = sampling.first_tight_choice(values)
  [
    // This is the likeliest to win, since its sample allows for drift.
    tight_first,

    // The block stays here if nothing beats it. Tight packing's bound on its size holds only at
    // places where drifts were tried.
    taken,

    // The second opinion counts each drifted value as failing, so the places that it overruled may
    // still be the best with drifts.
    first,

    // Markers or NaNs may have swayed the tight sample too.
    sampling.second_tight_opinion(values, tight_first) else tight_first,
  ]
}
