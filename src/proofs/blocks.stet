// Why a block's code follows its format.

part of blocks

// What a checked block's value is, before any patch.
spec fn Contents.unpatched(self, i: Int) -> u64 {
  opaque

  match self {
    :raw(bytes) => u64_at(bytes, 8 * i)
    :scaled(Scaled { places, width, base, packed, .. }) =>
      scaled_pattern(places, width, base, packed, i)
  }
}

spec fn Contents.patches(self) -> [u8] {
  if self is :scaled(scaled) { scaled.patches } else { [] }
}
