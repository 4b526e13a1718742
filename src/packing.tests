import random
import sim

// Returns blocks that pack to very different sizes: typed, all equal, and noise.
fn mixed_blocks(count: Size) -> List<u64> {
  var rng = random.new(count)
  List.filled_by(count, i => {
    match i / blocks.capacity % 3 {
      0 => F64.from_decimal(rng.below(5000), if rng.chance(0.03) { -3 } else { -2 }).bits()
      1 => F64(2.4).bits()
      else => rng.next()
    }
  })
}

test "however a list is divided, its bytes are the same" {
  values =
    each(mixed_blocks(1), mixed_blocks(4096), mixed_blocks(11_000), List.filled(5000, u64(0)))
  expected = pack_framed("head", values, Sizes { single_core: 100 })
  for single_core_join in [1, 2, 5, 100] {
    expect pack_framed("head", values, Sizes { single_core: 0, max_piece: 1, single_core_join })
      == expected
    expect pack_framed("head", values, Sizes { single_core: 0, max_piece: 3, single_core_join })
      == expected
  }
}

test "however a list is divided, its tight bytes are the same" {
  values = mixed_blocks(6190).map(pattern => pattern ^ 1)
  expected = pack_framed("head", values, Sizes { single_core: 100 }, is_tight: true)
  expect expected.size < pack_framed("head", values).size

  sizes = Sizes { single_core: 0, max_piece: each(1, 3), single_core_join: each(1, 100) }
  expect pack_framed("head", values, sizes, is_tight: true) == expected
}

test "a result has no spare capacity, whatever it holds and however it's divided" (seed: u32) {
  var rng = random.new(seed)
  values = mixed_blocks(6000)[rng.below(3000)..3000 + rng.below(3000)]
  sizes = Sizes {
    single_core: rng.below(4),
    max_piece: rng.between(1, 3),
    single_core_join: rng.between(1, 6),
  }

  var bytes = pack_framed("a longer header", values, sizes)

  // Only a list that's full has to move in order to grow.
  expect sim.bytes_allocated(() => bytes.push(0)) > 0
}
