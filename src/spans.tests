import ./decimals { Integers }
import /tests/helpers { hundredths_at }

fn is_searched(count: Size, integer_at: fn(Int) -> Int) -> Bool {
  var integers = Integers()
  summary = integers.scale(List.filled_by(count, i => F64(integer_at(i))), 0, upcoming: [])
  budget = Budget { count, bytes: offsets.packed_size(count, summary.width()) }
  bounds = Span { low: summary.smallest, high: summary.largest }
  might_gain(integers.numbers[..count.round_up(group_size)], bounds, budget, max_far_off)
}

// The bytes would be the same if they were, so no other test would notice.
test "usual blocks that gain nothing aren't searched" {
  count = each(100, 1000, 1024)
  expect not is_searched(count, _ => 240)
  expect not is_searched(count, i => hundredths_at(i))
  expect not is_searched(count, i => 5000 * i / count)
  expect not is_searched(count, i => [60, 90, 210, 240][i % 4])
  expect not is_searched(count, i => [53_120_000, 18_040_000, 0][i % 3] + hundredths_at(i))
  expect is_searched(count, i => if i == 7 { 53_120_025 } else { hundredths_at(i) })
}

test "nor is one whose values crowd toward either end" {
  sign = each(1, -1)
  expect not is_searched(1024, i => sign * if i % 10 == 0 { 5 * i } else { i % 500 })
}

test "nor is one whose two tails are only too large together" {
  expect not is_searched(1024, i => if i < 20 { i % 2 * 7000 } else { 2000 + 137 * i % 3000 })
}
