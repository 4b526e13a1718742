test "keys are in the order of their doubles" (a: F64, b: F64) {
  (low, high) = if a < b { (a, b) } else { (b, a) }
  if low < high { expect order_key(low.bits()) < order_key(high.bits()) }
}
