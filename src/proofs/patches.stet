// Why every flagged value gets a patch, in order.

part of blocks

// Whether the patches are in order, hold the right patterns, and leave out no flagged value.
spec fn has_patches_for(patches: [u8], integers: Integers, patterns: [u64]) -> Bool {
  opaque

  patterns.size <= capacity
    and are_patches(patches, patterns.size)
    and (every k in 0..patches.size / patch_size {
      patterns.get(position_of(patches, k)) == pattern_in(patches, k)
    })
    and every i in 0..patterns.size {
      if integers.is_flagged(i) {
        any k in 0..patches.size / patch_size { position_of(patches, k) == i }
      }
    }
}

// Whether these are just the flagged positions below `end`, in order.
spec fn lists_flags(positions: [u16], integers: Integers, end: Int) -> Bool {
  opaque

  end <= capacity
    and (every k in 0..positions.size { positions[k] < end and integers.is_flagged(positions[k]) })
    and (every k in 1..positions.size { positions[k - 1] < positions[k] })
    and every i in 0..end {
      if integers.is_flagged(i) {
        any k in 0..positions.size { positions[k] == i }
      }
    }
}

spec fn without_lowest(word: u64, count: Int) -> u64 {
  decreases count

  if count <= 0 { return word }
  rest = without_lowest(word, count - 1)
  rest & (rest -% 1)
}

spec fn nth_flag(word: u64, n: Int) -> Int { without_lowest(word, n).trailing_zeros() }

proof fn lowest_flag_goes(word: u64) {
  require word != 0

  spec rest = word & (word -% 1)
  claim word.trailing_zeros() < rest.trailing_zeros()
    and has_bit(word, word.trailing_zeros()) by bits
  claim rest.count_ones() == word.count_ones() - 1
  claim every bit in 0..64 {
    has_bit(rest, bit) == (has_bit(word, bit) and bit != word.trailing_zeros())
  } by bits
}

proof fn flags_are_taken_in_turn(word: u64, count: Int) {
  require 0 <= count <= word.count_ones()
  decreases count

  spec rest = without_lowest(word, count)
  claim rest.count_ones() == word.count_ones() - count
  claim every k in 0..count {
    has_bit(word, nth_flag(word, k)) and nth_flag(word, k) < nth_flag(word, k + 1)
  }

  claim every bit in 0..64 {
    if has_bit(rest, bit) { has_bit(word, bit) }
  }

  claim every bit in 0..64 {
    if has_bit(word, bit) {
      has_bit(rest, bit) or any k in 0..count { nth_flag(word, k) == bit }
    }
  }

  if count > 0 {
    flags_are_taken_in_turn(word, count - 1)
    lowest_flag_goes(without_lowest(word, count - 1))
  }
}

proof fn lists_join(before: [u16], added: [u16], integers: Integers, word: Int) {
  require 0 <= word < capacity / 64, lists_flags(before, integers, 64 * word)
  require added.size == integers.flags_in(word).count_ones()
  require every k in 0..added.size { added[k] == 64 * word + nth_flag(integers.flags_in(word), k) }

  claim lists_flags(before + added, integers, 64 * (word + 1))

  spec (flags, all) = (integers.flags_in(word), before + added)
  flags_are_taken_in_turn(flags, added.size)
  prove without_lowest(flags, added.size) == 0
  prove every k in 0..added.size { all[before.size + k] == 64 * word + nth_flag(flags, k) }
  prove every k in 0..all.size { all[k] < 64 * (word + 1) and integers.is_flagged(all[k]) }
  prove every i in 0..64 * (word + 1) {
    if integers.is_flagged(i) {
      any k in 0..all.size { all[k] == i }
    }
  }
}

proof fn earlier_patches_stay(before: [u8], after: [u8], count: Int) {
  require 0 <= patch_size * count <= before.size == after.size
  require after[..patch_size * count] == before[..patch_size * count]

  claim every k in 0..count {
    position_of(after, k) == position_of(before, k)
      and pattern_in(after, k) == pattern_in(before, k)
  }
}

proof fn listed_flags_are_patched(
  patches: [u8],
  positions: [u16],
  integers: Integers,
  patterns: [u64],
) {
  require lists_flags(positions, integers, 64 * patterns.size.ceil_div(64)),
    patches.size == patch_size * positions.size
  require every k in 0..positions.size {
    position_of(patches, k) == positions[k] and patterns.get(positions[k]) == pattern_in(patches, k)
  }

  claim has_patches_for(patches, integers, patterns)
}

proof fn no_flags_need_no_patches(patches: [u8], integers: Integers, patterns: [u64]) {
  require patches.size == 0,
    patterns.size <= capacity,
    integers.flag_count(patterns.size.ceil_div(64)) == 0

  claim has_patches_for(patches, integers, patterns)

  nothing_is_flagged(integers, patterns.size.ceil_div(64))
}

proof fn nothing_is_flagged(integers: Integers, words: Int) {
  require 0 <= words <= capacity / 64, integers.flag_count(words) == 0
  decreases words

  claim every i in 0..64 * words { not integers.is_flagged(i) }

  if words > 0 { nothing_is_flagged(integers, words - 1) }
}

// So a block has no more patches than values.
proof fn positions_rise(patches: [u8], count: Count, applied: Int) {
  require are_patches(patches, count), 0 <= applied <= patches.size / patch_size
  decreases applied

  claim applied == 0 or applied - 1 <= position_of(patches, applied - 1) < count

  if applied > 0 { positions_rise(patches, count, applied - 1) }
}

proof fn patching_restores(unpatched: u64, i: Int, patches: [u8], applied: Int, patterns: [u64]) {
  require 0 <= i < patterns.size
  require every k in 0..applied {
    patterns.get(position_of(patches, k)) == pattern_in(patches, k)
  }

  require unpatched == patterns[i] or any k in 0..applied { position_of(patches, k) == i }
  decreases applied

  claim patched(unpatched, i, patches, applied) == patterns[i]

  if applied > 0 and position_of(patches, applied - 1) != i {
    patching_restores(unpatched, i, patches, applied - 1, patterns)
  }
}
