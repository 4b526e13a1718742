import random

fn typed(count: Size, places: Int) -> List<F64> {
  var rng = random.new(7)
  List.filled_by(count, _ => F64.from_decimal(rng.below(500) * 10 + rng.between(1, 9), -places))
}

test "it finds the places that were typed" {
  places = each(0..=decimals.max_places)
  for count in [1, 2, 31, 32, 33, 1024] { expect choose_places(typed(count, places), 80) == places }
}

test "one finer or special value doesn't sway it, wherever that is" {
  odd = each(1.23456, F64.nan(), -0.0, F64.infinity())
  var values = typed(1024, 2)
  for i in 0..values.size {
    usual = replace(edit values[i], odd)
    expect choose_places(values, 80) == 2
    values[i] = usual
  }
}

test "it sees each field of a list of records" {
  field_count = each(2, 3, 4, 5, 6, 8)
  fine = typed(1024, 2)
  for field in 0..field_count {
    values =
      List.filled_by(1024, i => if i % field_count == field { fine[i] } else { fine[i].round() })
    expect choose_places(values, 80) == 2
  }
}
