// The rules that compare calls. They're stated on what a user calls, and don't mention the format,
// so a mistake in its description couldn't make them say less.

import ./floorpack { pack, pack_bits, unpack, unpack_bits }

pub proof fn values_come_back(values: [F64]) {
  claim identical(unpack(pack(values))[..], values)
  claim unpack_bits(pack(values)) == values.map(value => value.bits())
}

pub proof fn patterns_come_back(patterns: [u64]) {
  claim unpack_bits(pack_bits(patterns)) == patterns
}
