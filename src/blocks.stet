// Packs and unpacks one block of values. A block doesn't store how many it has, and its numbers are
// little-endian. A scaled block is:
//
//   1 byte    the decimal places, from 0 to 22
//   1 byte    the width of each offset in bits, from 0 to 52
//   2 bytes   the number of patches
//   8 bytes   the base, which is signed and less than 2^51 in size
//   …         an offset for each value (offsets.stet), which means (base + offset) / 10^places
//   …         the patches, by rising position: 2 bytes of position and 8 of the double that goes there
//
// If that wouldn't be smaller, the block is raw: the byte 255, and then 8 bytes for each double.

import cpu/simd512
import ./decimals { Integer, Places, Restorer, Wholes }
import ./doubles { Double }
import ./offsets { Width }
import ./sampling

pub const capacity = decimals.capacity

const raw_tag = 255
const scaled_header_size = 12
const patch_size = 10

// The search for awkward values writes this many positions for each 64 values, whether or not it
// finds them, since a loop that stopped at the last one would be mispredicted.
const usual_finds = 6

pub type Count = Int where 1 <= it <= capacity
pub type Flaw = truncated | malformed

// Holds the working space for one block, so that it isn't cleared for each.
pub type Packer { wholes: Wholes, positions: [u16; capacity + usual_finds] }

pub fn Packer.new() -> Packer {
  Packer { wholes: Wholes(), positions: [0; capacity + usual_finds] }
}

// Appends a block of the values. `upcoming` is what will be packed next, and is only a hint.
pub simd fn Packer.pack<T: Double>(edit self, values: [T], upcoming: [T], edit output: List<u8>) {
  require 1 <= values.size <= capacity

  // A block never grows by more than one byte.
  claim output.size <= old output.size + 8 * values.size + 1

  places = sampling.choose_places(values, 8 * patch_size)
  summary = @wholes.scale(values, places, upcoming)
  width = summary.width()
  size = scaled_size(values.size, width, summary.awkward_count)
  if size >= raw_size(values.size) {
    output.push(raw_tag)
    output.put_le64s(values, value => value.pattern())
    return
  }

  start = output.size
  output.grow_by(size, 0)
  edit block = output[start..]
  (block[0], block[1]) = (u8(places), u8(width))
  block.store_le16(2, u16(summary.awkward_count))
  block.store_le64(4, u64.wrap(summary.smallest))

  patches_start = scaled_header_size + offsets.packed_size(values.size, width)
  @put_offsets(values.size, summary.smallest, width, edit block[scaled_header_size..patches_start])
  if summary.awkward_count > 0 { @put_patches(values, edit block[patches_start..]) }
}

simd fn Packer.put_offsets(self, count: Count, base: Integer, width: Width, edit packed: [u8]) {
  offsets.pack(@wholes.numbers, count, width, edit packed, whole => decimals.offset_of(whole, base))
}

simd fn Packer.put_patches<T: Double>(edit self, values: [T], edit patches: [u8]) {
  require values.size <= capacity

  var found: Size = 0
  for word in 0..values.size.ceil_div(64) {
    var marks = @wholes.marks_in(word)
    count = marks.count_ones()
    edit usual = @positions[found..found + usual_finds]
    for i in 0..usual_finds {
      usual[i] = u16(64 * word + marks.trailing_zeros())
      marks &= marks -% 1
    }

    for i in usual_finds..count {
      @positions[found + i] = u16(64 * word + marks.trailing_zeros())
      marks &= marks -% 1
    }

    found += count
  }

  for i, position in @positions[..found] {
    edit patch = patches.chunk(i, patch_size)
    patch.store_le16(0, position)
    patch.store_le64(2, values[position].pattern())
  }
}

// A block that `parse` has checked, so unpacking it can't fail.
pub type Block { pub readonly count: Count, pub readonly byte_size: Size, contents: Contents }

type Contents = raw([u8]) | scaled(Scaled)
type Scaled { places: Places, width: Width, base: Integer, packed: [u8], patches: [u8] }

// Checks the block of `count` values that the input starts with.
pub fn parse(input: [u8], count: Count) -> Block fails Flaw {
  claim never panics
  claim if succeeds { result.byte_size <= input.size }

  if input.first() == raw_tag {
    raw = input.slice(1, raw_size(count)) else fail :truncated
    return Block { count, byte_size: raw_size(count), contents: :raw(raw) }
  }

  if input.size < scaled_header_size { fail :truncated }
  places = Places.of(input[0]) else fail :malformed
  width = Width.of(input[1]) else fail :malformed
  patch_count = input.load_le16(2)
  base = Integer.of(Int.wrap(input.load_le64(4))) else fail :malformed
  if patch_count > count { fail :malformed }

  byte_size = scaled_size(count, width, patch_count)
  if byte_size > input.size { fail :truncated }
  patches_start = scaled_header_size + offsets.packed_size(count, width)
  packed = input[scaled_header_size..patches_start]
  patches = input[patches_start..byte_size]
  if not are_in_order(patches, count) { fail :malformed }

  Block { count, byte_size, contents: :scaled(Scaled { places, width, base, packed, patches }) }
}

// Returns the size that the header of a block of `count` values gives, or none if there's no
// header. It checks nothing else, so the block still has to be parsed.
pub fn stated_size(input: [u8], count: Count) -> Size? {
  if input.first() == raw_tag { return raw_size(count) }
  patch_count = try input.le16(2)
  scaled_size(count, try Width.of(input[1]), patch_count)
}

// Whether the positions rise, and are all inside the block. Two patches for one position would
// leave its value in doubt.
fn are_in_order(patches: [u8], count: Count) -> Bool {
  var previous = -1
  for i in 0..patches.size / patch_size {
    position = Int(patches.chunk(i, patch_size).load_le16(0))
    if position <= previous or position >= count { return false }
    previous = position
  }

  true
}

pub simd fn Block.unpack<T: Double>(self, edit values: [T]) {
  require values.size == @count

  @restore<T>((start, batch) => {
    // A long list's new pages have left this core's cache by the time that they're written.
    values.prefetch(start + 256)
    values.prefetch(start + 264)
    values[start..start + batch.size].copy_from(batch)
  })

  @patch(edit values)
}

// Like `unpack`, but the list doesn't have to be filled with zeros first.
pub simd fn Block.append_to<T: Double>(self, edit values: List<T>) {
  start = values.size
  @restore<T>((_, batch) => values.extend(batch))
  @patch(edit values[start..])
}

// Passes the values to `put` as `offsets.unpack` does. Those that have patches aren't right yet.
inline fn Block.restore<T: Double>(self, put: fn(Size, [T])) {
  simd512.enable()
  match @contents {
    :raw(bytes) => {
      for index in 0..@count / 8 {
        bytes.prefetch(64 * index + 4096)  // The processor doesn't look past the end of a page.
        row = bytes.chunk(index, 64)
        var values = [T.from_pattern(0); 8]
        for i in 0..8 { values[i] = T.from_pattern(row.load_le64(8 * i)) }
        put(8 * index, values)
      }

      for i in @count / 8 * 8..@count { put(i, [T.from_pattern(bytes.load_le64(8 * i))]) }
    }
    :scaled(Scaled { places, width, base, packed, .. }) => {
      restorer = Restorer(base, places)
      offsets.unpack(packed, @count, width, offset => T.from_number(restorer.value(offset)), put)
    }
  }
}

inline fn Block.patch<T: Double>(self, edit values: [T]) {
  :scaled(Scaled { patches, .. }) = @contents else return
  for i in 0..patches.size / patch_size {
    patch = patches.chunk(i, patch_size)
    values[patch.load_le16(0)] = T.from_pattern(patch.load_le64(2))
  }
}

fn raw_size(count: Count) -> Int { 1 + 8 * count }

fn scaled_size(count: Count, width: Width, patch_count: Size) -> Int {
  scaled_header_size + offsets.packed_size(count, width) + patch_count * patch_size
}
