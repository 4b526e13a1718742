// Packs and unpacks one block of values. A block doesn't store how many it has, and its numbers are
// little-endian. A scaled block is:
//
//   1 byte    the decimal places, from 0 to 22
//   1 byte    the width of each offset in bits, from 0 to 52
//   2 bytes   the number of patches
//   8 bytes   the base, which is signed and less than 2^51 in size
//   …         an offset for each value (offsets.stet), which means (base + offset) / 10^places
//   …         the patches, by rising position: 2 bytes of position and 8 of the double that goes there
//
// If that wouldn't be smaller, the block is raw: the byte 255, and then 8 bytes for each double.

part format/blocks, proofs/blocks, proofs/narrowing, proofs/patches

import cpu/simd512
import ./decimals { Integer, Places, Restorer, Summary, Integers }
import ./doubles { Double, are_made_from, patterns_in }
import ./far_off
import ./offsets { Width }
import ./spans { Budget, Span }

pub const capacity = decimals.capacity

// The bytes that it takes to keep one value whole.
pub const patch_size = 10

const raw_tag = 255
const scaled_header_size = 12

// The search for flags writes this many positions for each 64 values, whether or not it
// finds them, since a loop that stopped at the last one would be mispredicted.
const usual_finds = 6

pub type Count = Int where 1 <= it <= capacity
pub type Flaw = truncated | malformed

// Holds the working space for one block, so that it isn't cleared for each.
pub type Packer { integers: Integers, positions: [u16; capacity + usual_finds] }

pub fn Packer.new() -> Packer {
  Packer { integers: Integers(), positions: [0; capacity + usual_finds] }
}

// Appends a block of the values. `upcoming` is what will be packed next, and is only a hint.
pub simd fn Packer.pack<T: Double>(
  edit self,
  values: [T],
  places: Places,
  upcoming: [T],
  edit output: List<u8>,
) {
  require 1 <= values.size <= capacity

  claim never panics

  // A block never grows by more than one byte.
  claim old output.size < output.size <= old output.size + 8 * values.size + 1
  claim output[..old output.size] == old output
  claim is_block_of(output[old output.size..], patterns_in(values))

  simd512.enable()
  checked = @integers.scale(values, places, upcoming)
  @put_smallest(values, places, checked, edit output)
}

// Appends the smallest block that it can make of values that have been scaled and checked.
inline fn Packer.put_smallest<T: Double>(
  edit self,
  values: [T],
  places: Places,
  checked: Summary,
  edit output: List<u8>,
) {
  proved require 1 <= values.size <= capacity
  proved require describes(@integers, checked, places, patterns_in(values))

  claim never panics
  claim old output.size < output.size and output[..old output.size] == old output
  claim is_block_of(output[old output.size..], patterns_in(values))
  claim is_smallest(output.size - old output.size, values.size, old @integers, checked)

  summary = @flag_far_off(values, places, checked)
  size = scaled_size(values.size, summary.width(), summary.patch_count)
  start = output.size
  if size >= raw_size(values.size) {
    output.push(raw_tag)
    output.put_le64s(values, value => value.pattern())
    proof raw_block_is_read(output[start..], patterns_in(values))
    return
  }

  output.grow_by(size, 0)
  @put_scaled(values, places, summary, edit output[start..])
}

// Whether a block of this size is no larger than a raw one, than one that only keeps whole the
// values that fail the check, or than one that also keeps whole all that are outside any span.
// There may be up to 32 of those, besides a lowest or highest value that has more than 32 copies.
spec fn is_smallest(size: Int, count: Count, integers: Integers, checked: Summary) -> Bool {
  opaque

  claim if result { size <= raw_size(count) }

  size <= raw_size(count)
    and size <= scaled_size(count, checked.width(), checked.patch_count)
    and every span: Span {
      numbers = integers.numbers[..64 * count.ceil_div(64)]
      far_count = span.far_off_count(numbers)
      if far_count - far_off.copies_outside(span, numbers, checked) <= 32 {
        size <= scaled_size(count, span.width(), checked.patch_count) + 10 * far_count
      }
    }
}

// Flags far-off values too, if the block is then smaller, and smaller than a raw one.
inline fn Packer.flag_far_off<T: Double>(
  edit self,
  values: [T],
  places: Places,
  summary: Summary,
) -> Summary {
  proved require 1 <= values.size <= capacity
  proved require describes(@integers, summary, places, patterns_in(values))

  claim never panics
  claim describes(@integers, result, places, patterns_in(values))
  claim is_smallest(stored_size(values.size, result), values.size, old @integers, summary)

  count = values.size
  size = stored_size(count, summary)
  budget = Budget { count, bytes: size - scaled_size(count, 0, summary.patch_count) }
  span = far_off.choose_span(@integers.numbers[..count.round_up(64)], summary, budget)
    else return summary
  narrowed = @integers.narrow(count, span.low, span.high)
  proof far_off_are_flagged(old @integers, @integers, span, count, count.ceil_div(64))
  narrowed
}

inline fn Packer.put_scaled<T: Double>(
  edit self,
  values: [T],
  places: Places,
  summary: Summary,
  edit block: [u8],
) {
  proved require 1 <= values.size <= capacity
  proved require describes(@integers, summary, places, patterns_in(values))
  proved require block.size == scaled_size(values.size, summary.width(), summary.patch_count)

  claim never panics
  claim is_block_of(block, patterns_in(values))

  width = summary.width()
  (block[0], block[1]) = (u8(places), u8(width))
  block.store_le16(2, u16(summary.patch_count))
  block.store_le64(4, u64.wrap(summary.smallest))
  spec header = block[..scaled_header_size]
  prove has_header(header, places, width, summary)

  patches_start = scaled_header_size + offsets.packed_size(values.size, width)
  proof offsets_fit(@integers, summary, places, patterns_in(values))
  @put_offsets(values.size, summary.smallest, width, edit block[scaled_header_size..patches_start])
  spec (integers, packed) = (@integers, block[scaled_header_size..patches_start])
  if summary.patch_count > 0 { @put_patches(values, edit block[patches_start..]) }
  proof if summary.patch_count == 0 {
    no_flags_need_no_patches(block[patches_start..], integers, patterns_in(values))
  }

  prove block[..scaled_header_size] == header and block[scaled_header_size..patches_start] == packed
  proof scaled_block_is_read(block, integers, summary, places, patterns_in(values))
}

inline fn Packer.put_offsets(self, count: Count, base: Integer, width: Width, edit packed: [u8]) {
  proved require packed.size == offsets.packed_size(count, width)
  proved require every i in 0..count.round_up(16) {
    decimals.offset_of(@integers.numbers[i], base) < 1 << width
  }

  claim never panics
  claim every i in 0..count {
    offsets.offset_at(packed, width, i) == decimals.offset_of(@integers.numbers[i], base)
  }

  offsets.pack(
    @integers.numbers,
    count,
    width,
    edit packed,
    number => decimals.offset_of(number, base),
  )
}

simd fn Packer.put_patches<T: Double>(edit self, values: [T], edit patches: [u8]) {
  require values.size <= capacity
  proved require @integers.has_flags_for(values.size)
  proved require patches.size == patch_size * @integers.flag_count(values.size.ceil_div(64))

  claim never panics
  claim has_patches_for(patches, old @integers, patterns_in(values))

  var found: Size = 0
  for word in 0..values.size.ceil_div(64) {
    invariant found == @integers.flag_count(word)
    invariant lists_flags(@positions[..found], @integers, 64 * word)

    spec before = @positions[..found]
    count = find_flags(@integers.flags_in(word), 64 * word, edit @positions[found..])
    prove @positions[..found + count] == before + @positions[found..][..count]
    proof lists_join(before, @positions[found..][..count], @integers, word)
    found += count
  }

  spec positions = @positions[..found]
  proof unfold lists_flags(positions, @integers, 64 * values.size.ceil_div(64))
  prove every k in 0..found { positions[k] < values.size }
  for i, position in @positions[..found] {
    invariant every k in 0..i {
      position_of(patches, k) == positions[k]
        and pattern_in(patches, k) == values[positions[k]].pattern()
    }

    spec before = patches
    edit patch = patches.chunk(i, patch_size)
    patch.store_le16(0, position)
    patch.store_le64(2, values[position].pattern())
    proof earlier_patches_stay(before, patches, i)
    prove position_of(patches, i) == position
    prove pattern_in(patches, i) == values[position].pattern()
  }

  proof listed_flags_are_patched(patches, positions, @integers, patterns_in(values))
}

// Writes the positions of a word's flags, where its lowest bit is at `first`, and returns how many
// there are.
inline fn find_flags(word: u64, first: Int, edit positions: [u16]) -> Int {
  proved require 0 <= first < capacity, positions.size >= max(word.count_ones(), usual_finds)

  claim never panics
  claim result == word.count_ones()
  claim every k in 0..result { positions[k] == first + nth_flag(word, k) }

  var flags = word
  count = flags.count_ones()
  edit usual = positions[..usual_finds]
  for i in 0..usual_finds {
    invariant flags == without_lowest(word, i)

    usual[i] = u16(first + flags.trailing_zeros())
    flags &= flags -% 1
  }

  for i in usual_finds..count {
    invariant flags == without_lowest(word, i)

    positions[i] = u16(first + flags.trailing_zeros())
    flags &= flags -% 1
  }

  count
}

// A block that `parse` has checked, so unpacking it can't fail.
pub type Block {
  pub readonly count: Count,
  pub readonly byte_size: Size,
  pub readonly patterns: ProofOnly<List<u64>>,
  contents: Contents,
}
  claim match @contents {
    :raw(bytes) => bytes.size == 8 * @count
    :scaled(Scaled { width, packed, patches, .. }) => {
      packed.size == offsets.packed_size(@count, width) and are_patches(patches, @count)
    }
  }

  claim @patterns.size == @count
  claim every i in 0..@count {
    @patterns[i] == patched(
      @contents.unpatched(i),
      i,
      @contents.patches(),
      @contents.patches().size / patch_size,
    )
  }

type Contents = raw([u8]) | scaled(Scaled)
type Scaled { places: Places, width: Width, base: Integer, packed: [u8], patches: [u8] }

// Checks the block of `count` values that the input starts with.
pub fn parse(input: [u8], count: Count) -> Block fails Flaw {
  claim never panics
  claim succeeds == starts_with_block(input, count)
  claim if succeeds {
    result.count == count
      and result.byte_size == size_of(input, count)
      and result.patterns == patterns_of(input[..result.byte_size], count)
  }

  spec bytes = input[..min(size_of(input, count), input.size)]
  spec patterns = patterns_of(bytes, count)
  if input.first() == raw_tag {
    raw = input.slice(1, raw_size(count)) else fail :truncated
    return Block {
      count,
      byte_size: raw_size(count),
      patterns: proof_only(patterns),
      contents: :raw(raw),
    }
  }

  if input.size < scaled_header_size { fail :truncated }
  places = Places.of(input[0]) else fail :malformed
  width = Width.of(input[1]) else fail :malformed
  patch_count = input.load_le16(2)
  base = Integer.of(Int.wrap(input.load_le64(4))) else fail :malformed
  if patch_count > count { fail :malformed }

  byte_size = scaled_size(count, width, patch_count)
  if byte_size > input.size { fail :truncated }
  patches_start = scaled_header_size + offsets.packed_size(count, width)
  packed = input[scaled_header_size..patches_start]
  patches = input[patches_start..byte_size]
  prove u64_at(bytes, 4) == input.load_le64(4) and u16_at(bytes, 2) == patch_count
  if not are_in_order(patches, count) { fail :malformed }

  contents = Contents.scaled(Scaled { places, width, base, packed, patches })
  Block { count, byte_size, patterns: proof_only(patterns), contents }
}

// Returns the size that the header of a block of `count` values gives, or none if there's no
// header. It checks nothing else, so the block still has to be parsed.
pub fn stated_size(input: [u8], count: Count) -> Size? {
  claim never panics
  claim if starts_with_block(input, count) { result == size_of(input, count) }
  claim if result is some(size) { size <= 1 << 20 }

  if input.first() == raw_tag { return raw_size(count) }
  patch_count = try input.le16(2)
  scaled_size(count, try Width.of(input[1]), patch_count)
}

// Whether a block is raw, or has patches.
pub fn keeps_any_whole(block: [u8]) -> Bool { block.first() == raw_tag or block.le16(2) != 0 }

// Whether the positions rise, and are all inside the block. Two patches for one position would
// leave its value in doubt.
fn are_in_order(patches: [u8], count: Count) -> Bool {
  claim result == are_patches(patches, count)

  var previous = -1
  for i in 0..patches.size / patch_size {
    invariant previous == if i == 0 { -1 } else { position_of(patches, i - 1) }

    position = Int(patches.chunk(i, patch_size).load_le16(0))
    if position <= previous or position >= count { return false }
    previous = position
  }

  true
}

pub simd fn Block.unpack<T: Double>(self, edit values: [T]) {
  require values.size == @count

  claim never panics
  claim are_made_from(values, @patterns)

  @restore<T>((start, batch) => {
    invariant every i in 0..start { identical(values[i], T.from_pattern(@contents.unpatched(i))) }

    prove start + batch.size <= @count
    prove every i in 0..batch.size {
      identical(batch[i], T.from_pattern(@contents.unpatched(start + i)))
    }

    // A long list's new pages have left this core's cache by the time that they're written.
    values.prefetch(start + 256)
    values.prefetch(start + 264)
    values[start..start + batch.size].copy_from(batch)
  })

  @patch(edit values)
}

// Like `unpack`, but the list doesn't have to be filled with zeros first.
pub simd fn Block.append_to<T: Double>(self, edit values: List<T>) {
  claim never panics
  claim values.size == old values.size + @count and identical(values[..old values.size], old values)
  claim are_made_from(values[old values.size..], @patterns)

  first = values.size
  @restore<T>((start, batch) => {
    invariant values.size == first + start and identical(values[..first], old values)
    invariant every i in 0..start {
      identical(values[first + i], T.from_pattern(@contents.unpatched(i)))
    }

    prove every i in 0..batch.size {
      identical(batch[i], T.from_pattern(@contents.unpatched(start + i)))
    }

    values.extend(batch)
  })

  @patch(edit values[first..])
}

// Passes the values to `put` as `offsets.unpack` does. Those that have patches aren't right yet.
inline fn Block.restore<T: Double>(self, put: fn(Int, [T])) {
  simd512.enable()
  match @contents {
    :raw(bytes) => {
      for index in 0..@count / 8 {
        bytes.prefetch(64 * index + 4096)  // The processor doesn't look past the end of a page.
        put(8 * index, read_raw<T, 8>(bytes, 8 * index))
      }

      for i in @count / 8 * 8..@count { put(i, read_raw<T, 1>(bytes, i)) }
    }
    :scaled(Scaled { places, width, base, packed, .. }) => {
      restorer = Restorer(base, places)
      offsets.unpack(packed, @count, width, offset => T.from_number(restorer.value(offset)), put)
    }
  }
}

inline fn read_raw<T: Double, n>(bytes: [u8], start: Size) -> [T; n] {
  proved require 8 * (start + n) <= bytes.size

  claim never panics
  claim every i in 0..n {
    identical(result[i], T.from_pattern(u64_at(bytes, 8 * (start + i))))
  }

  row = bytes[8 * start..8 * (start + n)]
  var values = [T.from_pattern(0); n]
  for i in 0..n { values[i] = T.from_pattern(row.load_le64(8 * i)) }
  values
}

inline fn Block.patch<T: Double>(self, edit values: [T]) {
  proved require values.size == @count
  proved require every i in 0..@count {
    identical(values[i], T.from_pattern(@contents.unpatched(i)))
  }

  claim never panics
  claim are_made_from(values, @patterns)

  :scaled(Scaled { patches, .. }) = @contents else return
  for i in 0..patches.size / patch_size {
    invariant every k in 0..@count {
      identical(values[k], T.from_pattern(patched(@contents.unpatched(k), k, patches, i)))
    }

    patch = patches.chunk(i, patch_size)
    values[patch.load_le16(0)] = T.from_pattern(patch.load_le64(2))
  }
}

inline fn stored_size(count: Count, summary: Summary) -> Int {
  min(scaled_size(count, summary.width(), summary.patch_count), raw_size(count))
}

fn raw_size(count: Count) -> Int { 1 + 8 * count }

fn scaled_size(count: Count, width: Width, patch_count: Size) -> Int {
  scaled_header_size + offsets.packed_size(count, width) + patch_count * patch_size
}
