import floorpack
import random
import /tests/helpers { lengths, moved_lengths }

fn typed(count: Size, places: Int) -> List<F64> {
  var rng = random.new(7)
  List.filled_by(count, _ => F64.from_decimal(rng.below(500) * 10 + rng.between(1, 9), -places))
}

test "it finds the places that were typed" {
  places = each(0..=decimals.max_places)
  for count in [1, 2, 31, 32, 33, 1024] { expect first_choice(typed(count, places)) == places }
}

test "one finer or special value doesn't sway it, wherever that is" {
  intruder = each(1.23456, F64.nan(), -0.0, F64.infinity())
  var values = typed(1024, 2)
  for i in 0..values.size {
    usual = replace(edit values[i], intruder)
    expect first_choice(values) == 2
    values[i] = usual
  }
}

test "it sees each field of a list of records" {
  field_count = each(2, 3, 4, 5, 6, 8)
  fine = typed(1024, 2)
  for field in 0..field_count {
    values =
      List.filled_by(1024, i => if i % field_count == field { fine[i] } else { fine[i].round() })
    expect first_choice(values) == 2
  }
}

// Returns a block of records. Fields whose bits are set have two places, and the rest are `other`.
fn records(field_count: Int, typed_fields: Int, other: fn(F64) -> F64) -> List<F64> {
  fine = typed(1024, 2)
  List.filled_by(1024, i => {
    if (typed_fields >> (i % field_count)) & 1 == 1 { fine[i] } else { other(fine[i]) }
  })
}

// A short drawing, or the end of a long one, can have any number of values.
fn sizes_that_mislead(values: [F64]) -> List<Int> {
  var sizes = List<Int>()
  for size in sample_size..=values.size {
    if first_choice(values[..size]) != 2 { sizes.push(size) }
  }

  sizes
}

test "it sees any third of a short record's fields, in a block of any size" {
  field_count = each(2..=8)
  for typed_fields in 0..1 << field_count {
    if u64(typed_fields).count_ones() != field_count.ceil_div(3) { continue }
    expect sizes_that_mislead(records(field_count, typed_fields, value => value.round())) == []
  }
}

test "no one field hides the rest of a record, in a block of any size" (seed: u32) {
  var rng = random.new(seed)
  field_count = rng.between(3, 40)
  typed_fields = (1 << field_count) - 1 - (1 << rng.below(field_count))
  is_failing = rng.chance(0.5)
  values =
    records(field_count, typed_fields, value => if is_failing { -0.0 } else { value.round() })
  expect sizes_that_mislead(values) == []
}

fn drifted(values: [F64], steps: u64) -> List<F64> {
  values.map(value => F64.from_bits(value.bits() + steps))
}

test "for tight packing, it finds the places that were typed though every value has drifted" {
  places = each(0..=decimals.max_places)
  for count in [3, 31, 32, 33, 1024] {
    for steps in [0, 1, 32_767] {
      expect first_tight_choice(drifted(typed(count, places), u64(steps))) == places
    }
  }
}

test "for tight packing, a few far-off or special values don't sway it" {
  intruder = each(999_999_999.0, -531200.25, 1e13, F64.nan(), -0.0, F64.infinity())
  var values = drifted(typed(sample_size, 2), each(1, 32_767))
  for i in 0..8 {
    values[i] = intruder
    expect first_tight_choice(values) == 2
  }
}

// Returns the positions in a full block that the first choice looks at.
fn sampled_positions() -> List<Int> {
  sample = sample_of(List.filled_by(1024, i => u64(i)))
  sample.map(position => Int(position))
}

// Returns the plan with up to 32 markers or NaNs, in a random mix. Most go where they do most harm.
fn with_markers_or_nans(take values: List<F64>, edit rng: random.Rng) -> (List<F64>, Int) {
  var positions = sampled_positions()
  rng.shuffle(edit positions)
  if rng.chance(0.3) { positions[rng.below(positions.size)] = rng.below(1024) }

  var kinds = [999_999_999.0, -9999.0, F64.nan()]
  rng.shuffle(edit kinds)
  (kind_count, count) = (rng.between(1, 3), 32 - rng.below(1 << rng.below(6)))
  for position in positions[..count] { values[position] = kinds[rng.below(kind_count)] }
  (values, count)
}

test "up to 32 markers or NaNs cost ten bytes each, even if they're aimed at the sample" (
  seed: u32,
) {
  var rng = random.new(seed)
  (plan, tight) = match rng.below(3) {
    0 => (lengths(), rng.chance(0.5))
    1 => (moved_lengths(), rng.chance(0.5))
    else => (drifted(lengths(origin: 1), 1), true)
  }

  (values, count) = with_markers_or_nans(copy plan, edit rng)
  expect floorpack.pack(values, tight).size <= floorpack.pack(plan, tight).size + 10 * count
}

// Each marker or NaN takes away one value's vote, so the worst that 32 can do is to replace those
// that need both places. This doesn't depend on what they'd make of the first choice.
test "no 32 markers or NaNs sway the second opinion of the lengths, moved or not" {
  intruder = each(999_999_999.0, -9999.0, F64.nan())
  var values = each(lengths(), moved_lengths())
  voters = second_sample_of(List.filled_by(1024, i => u64(i))).filter(i => {
    value = [values[Int(i)]; 8]
    decimals.count_failing(value, 2) == 0 and decimals.count_failing(value, 1) > 0
  })

  for position in voters[..32] { values[Int(position)] = intruder }
  for first in 0..=decimals.max_places {
    expect second_opinion(values, first) == if first == 2 { none } else { 2 }
  }
}
