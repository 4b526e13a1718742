import random
import ./decimals { Integers }

fn compare_with_sorting(values: [F64]) {
  var integers = Integers()
  _ = integers.scale(values, 0, upcoming: [])
  (lows, highs) = find(integers.numbers[..values.size.round_up(64)])

  ranked = values.filter_map(value => value.to_int()).sorted()
  for i in 0..count {
    expect lows[i] == (ranked.get(i) else max_integer)
    expect highs[i] == (ranked.get(ranked.size - 1 - i) else -max_integer)
  }
}

test "the ends are those of the sorted integers, however many are equal or failing" (seed: u32) {
  var rng = random.new(seed)
  (reach, failing_share) = (1 << rng.below(51), [0.0, 0.5, 0.98][rng.below(3)])
  compare_with_sorting(List.filled_by(rng.between(1, capacity), _ => {
    if rng.chance(failing_share) { F64.nan() } else { F64(rng.between(-reach, reach)) }
  }))
}

test "the ends are found even if they fill a few columns" {
  compare_with_sorting(List.filled_by(capacity, i => F64(i % column_count * capacity + i)))
}
