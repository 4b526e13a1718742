import floorpack
import random
import /tests/samples { drifted_run }

// Only a few blocks in 100,000 need this, and these seeds were found by a search. If `drifted_run`
// changes, the checks on the choices fail, and you'll need other seeds that pass them.
test "drifts are tried at the first choice of places, though the ordinary block took the second" {
  (seed, max_size) = each((5948, 2232), (10_703, 3230), (46_154, 1678))
  var rng = random.new(seed), packer = Packer(), ordinary = List<u8>()
  patterns = drifted_run(edit rng, 1024)
  first = sampling.first_choice(patterns)
  taken = pack_ordinary_block(edit packer, patterns, first, [], edit ordinary)
  expect tight_choices(patterns, first, taken).count(places => places == first) == 1

  // The block is drifted, and its inner block begins with its places.
  bytes = floorpack.pack_bits(patterns, tight: true)
  expect bytes[12] == 254 and bytes[12 + drifts.prefix_size(1024, bytes[13])] == first
  expect bytes.size <= max_size
}
