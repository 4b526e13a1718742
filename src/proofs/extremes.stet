// Why the keys that are sorted are integers.

part of extremes

pub spec fn are_wholes(wholes: [F64]) -> Bool {
  every whole in wholes { whole.is_nan() or is_whole(whole) }
}

spec fn are_keys(keys: [F64]) -> Bool {
  every key in keys { is_whole(key) }
}

proof fn negating_is_exact(integer: Integer) {
  claim identical(0.0 - F64(integer), F64(-integer))

  prove identical(F64(0) - F64(integer), F64(0 - integer))
}
