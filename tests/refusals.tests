// What a user is told about bad data, and what a corrected checksum lets through.

import floorpack { pack, unpack, unpack_range }
import ./helpers { lengths, refusal_of, reseal }

fn expect_text(bytes: [u8], expected: Str) {
  expect refusal_of(() => unpack(bytes).size).map(refusal => "{refusal}") == expected
  expect refusal_of(() => unpack_range(bytes, 1, 2).size).map(refusal => "{refusal}") == expected
}

test "a refusal has the same text for the list as for a range" {
  expect_text("FPX", "this isn't floorpack data")
  expect_text("", "the data is cut short")
  expect_text("FP", "the data is cut short")

  var bytes = pack(lengths())
  expect_text(
    concat([bytes[..3], [3], bytes[4..]]),
    "the data is in version 3 of the format, and not 1 or 2",
  )
  expect_text(bytes + [0], "there's more after the end of the data, at byte 1692")
  bytes[1000] ^= 1
  expect_text(bytes, "the data is damaged, since its checksum doesn't match")
}

test "version 2 with no drifted block is accepted" {
  var bytes = pack(lengths())
  bytes[3] = 2
  reseal(edit bytes)
  expect unpack(bytes) == lengths()
  expect unpack_range(bytes, 1, 2) == [1.37, 2.74]
}

test "a forged power of ten is accepted, and gives other values" {
  var bytes = pack(lengths())
  expect bytes[12] == 2
  bytes[12] = 1
  reseal(edit bytes)
  expect unpack(bytes)[..3] == [0.0, 13.7, 27.4]
  expect unpack_range(bytes, 1, 2) == [13.7, 27.4]
}
