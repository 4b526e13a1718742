fn combines(first: [u8], second: [u8]) -> Bool {
  shares = share(crc.crc32c(0, first), second.size) ^ share(crc.crc32c(0, second), 0)
  shares == crc.crc32c(0, concat([first, second]))
}

test "two parts' checksums combine into the whole's" (first: List<u8>, second: List<u8>) {
  expect combines(first, second)
}

test "that holds for an empty part, and a long one" {
  parts = List.filled_by(each(0, 1, 100_003), i => u8.wrap(i * i))
  expect combines("plan", parts) and combines(parts, "plan")
}
