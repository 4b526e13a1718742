// Why a drifted block that's written follows its format.

part of drifts

proof fn drifted_block_is_read(bytes: [u8], width: Width, imagined: [u64], patterns: [u64]) {
  require 1 <= patterns.size <= capacity, imagined.size == patterns.size

  spec start = prefix_size(patterns.size, width)

  require start <= bytes.size, bytes[0] == tag, bytes[1] == width
  require blocks.is_block_of(bytes[start..], imagined)
  require every i in 0..patterns.size {
    imagined[i] +% drift_at(bytes[header_size..start], width, i) == patterns[i]
  }

  claim is_block_of(bytes, patterns, allows_drift: true)
}
