import /tests/helpers { bits_of }

// Returns a drifted block of up to four values, each of which is alone in its lane.
fn forged(width: u8, numbers: [u64], inner: [u8]) -> List<u8> {
  var bytes: List<u8> = [254, width]
  for lane in 0..4 { bytes.put_le64(numbers.get(lane) else 0) }
  bytes + inner
}

// Returns a scaled block whose values are all the same.
fn tenths(integer: Int) -> List<u8> { concat([[1, 0, 0, 0], u64.wrap(integer).le_bytes()]) }

fn expect_patterns(bytes: [u8], patterns: [u64]) {
  block = parse(bytes, patterns.size, allows_drift: true)
  expect block.byte_size == bytes.size
  expect stated_size(bytes, patterns.size, allows_drift: true) == bytes.size

  var appended: List<u64> = [77]
  block.append_to(edit appended)
  expect appended[0] == 77 and appended[1..] == patterns

  var values = List.filled(patterns.size, 77.0)
  block.unpack(edit values)
  expect bits_of(values) == patterns.map(pattern => F64.from_bits(pattern).bits())
}

test "a drifted block, worked by hand" {
  sign = each(1, -1)
  sizes = [3.3, 3.3000000000000003, 3.2999999999999994, 3.299999999999999]
  expect_patterns(
    forged(2, [2, 3, 1, 0], tenths(33 * sign)),
    sizes.map(x => (F64(sign) * x).bits()),
  )
}

test "drifts of no width change nothing" {
  expect_patterns(concat([[254, 0], tenths(33)]), [F64(3.3).bits(); 3])
}

test "a forged drift wraps around below zero" {
  expect_patterns(forged(16, [0, 0x7fff, 0xffff], tenths(0)), [
    u64.wrap(-0x8000),
    u64.wrap(-1),
    0x7fff,
  ])
}

test "a forged drift is added to all the bits of a NaN, in a patch or a raw block" {
  infinity = F64.infinity().bits()
  nan = (infinity + 1).le_bytes()
  inner = each(concat([[255], nan]), concat([[0, 0, 1, 0], [0; 10], nan]))
  expect_patterns(forged(1, [0], inner), [infinity])
}

test "a drifted block is malformed in version 1, if it's too wide, or if its inner block is" {
  valid = forged(2, [], tenths(33))
  expect parse(valid, 4, allows_drift: false) fails :malformed
  expect parse(forged(each(17, 255), [], tenths(33)), 4, allows_drift: true) fails :malformed
  expect parse(forged(2, [], tenths(1 << 51)), 4, allows_drift: true) fails :malformed
  expect parse(forged(2, [], valid), 4, allows_drift: true) fails :malformed
}

test "a drifted block that's cut anywhere is truncated" {
  bytes = forged(2, [], tenths(33))
  for size in 0..bytes.size {
    expect parse(bytes[..size], 4, allows_drift: true) fails :truncated
  }
}
