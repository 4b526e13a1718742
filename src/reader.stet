// Reads a run of blocks in order, and checks each.

import crc
import ./blocks
import ./checksums
import ./doubles { Double, are_made_from }
import ./drifts { Block }
import ./frame { allows_drift, header_size, is_version_2 }
import ./refusals { Refusal }
import ./runs

// The byte after the last block that was read, and the checksum of the bytes up to there.
pub data Ending { at: Size, checksum: u32 }

// A refusal is returned as a value, since the prover can't follow a parallel loop that fails.
pub type Outcome = accepted(Ending) | refused(Refusal)

// Walks all the blocks of data that has `count` values, and checks how it ends.
pub inline fn read_all(input: [u8], count: Size, visit: fn(Int, Block)) fails Refusal {
  proved require input.size >= header_size

  ending = walk(input, header_size, count, summed_from: 0, sums_each_block: false, visit)
  frame.check_ending(input, ending.at, ending.checksum)
}

// Walks one piece's blocks. Its checksum is of those alone.
pub inline fn read_piece(
  input: [u8],
  from: Size,
  count: Size,
  sums_each_block: Bool,
  visit: fn(Int, Block),
) -> Outcome {
  proved require from <= input.size

  ending = walk(input, from, count, summed_from: from, sums_each_block, visit) catch refusal {
    return :refused(refusal)
  }

  :accepted(ending)
}

// Checks the blocks of `count` values that begin at the byte `from`, and passes each to `visit`
// with the position of its first value among those. The checksum begins at the byte `summed_from`.
//
// It's quickest to take that in one call at the end, unless `visit` will have pushed the blocks out
// of the cache by then. For that, `sums_each_block` takes it as it goes.
inline fn walk(
  input: [u8],
  from: Size,
  count: Size,
  summed_from: Size,
  sums_each_block: Bool,
  visit: fn(Int, Block),
) -> Ending fails Refusal {
  proved require summed_from <= from <= input.size

  var reader = Reader(input, from, count), summed = summed_from, checksum = u32(0)
  while reader.done < count {
    invariant reader.reads(input, from, count) and summed_from <= summed <= reader.at
    invariant checksum == crc.crc32c_of(0, input[summed_from..summed])
    decreases count - reader.done

    start = reader.done
    visit(start, reader.next_block())
    if sums_each_block {
      proof checksums.checksum_continues(input[summed_from..summed], input[summed..reader.at])
      checksum = crc.crc32c(checksum, input[summed..reader.at])
      summed = reader.at
    }
  }

  proof checksums.checksum_continues(input[summed_from..summed], input[summed..reader.at])
  Ending { at: reader.at, checksum: crc.crc32c(checksum, input[summed..reader.at]) }
}

// Checks the blocks of `count` values that begin at the byte `from`, one at a time. `done` values
// have been read so far, and the next block is at the byte `at`.
pub type Reader {
  pub readonly input: [u8],
  pub readonly from: Size,
  pub readonly count: Size,
  pub readonly at: Size,
  pub readonly done: Size,
}

pub inline fn Reader.new(input: [u8], from: Size, count: Size) -> Reader {
  proved require from <= input.size

  claim result.reads(input, from, count) and result.done == 0 and result.at == from
  claim result.patterns() == []

  Reader { input, from, count, at: from, done: 0 }
}

// Whether it's partway through these blocks, and all that it has read was valid.
pub spec fn Reader.reads(self, input: [u8], from: Int, count: Int) -> Bool {
  (@input == input and @from == from and @count == count)
    and from <= @at <= input.size
    and (@done == count or @done < count and @done % blocks.capacity == 0)
    and runs.read(input[from..], @done, is_version_2(input)) is some(run)
    and @at == from + run.size
}

pub spec fn Reader.patterns(self) -> [u64] {
  if @from <= @input.size and runs.read(@input[@from..], @done, is_version_2(@input)) is some(run) {
    run.patterns
  } else {
    []
  }
}

pub inline fn Reader.next_block(edit self) -> Block fails Refusal {
  proved require @reads(@input, @from, @count), @done < @count

  claim never panics
  claim if fails {
    runs.read((old self).input[old @from..], old @count, is_version_2(old @input)) is none
  }

  claim if succeeds {
    @reads(old @input, old @from, old @count)
      and @done == old @done + result.count
      and @at > old @at
      and @patterns() == (old self).patterns() + result.patterns
  }

  proof runs.reading_steps(@input[@from..], @done, @count, is_version_2(@input))
  count = min(@count - @done, blocks.capacity)
  block = drifts.parse(@input[@at..], count, allows_drift(@input)) catch flaw {
    match flaw {
      :truncated => fail :truncated
      :malformed => fail :malformed_block(@at)
    }
  }

  @at += block.byte_size
  @done += block.count
  block
}

// Returns `count` values from position `start` of those that it has to read, and unpacks only the
// blocks that they're in.
pub fn Reader.unpack_range<T: Double>(self, start: Size, count: Size) -> List<T> fails Refusal {
  proved require @reads(@input, @from, @count), @done == 0, start + count <= @count

  claim never panics
  claim if runs.read(@input[@from..], @count, is_version_2(@input)) is some(run) {
    succeeds and are_made_from(result, run.patterns[start..start + count])
  }

  var reader = self, values = List<T>(), unpacked = [T.from_pattern(0); blocks.capacity]
  values.reserve_exact(count)
  while reader.done < start + count {
    invariant are_made_from(
      values,
      reader.patterns()[min(start, reader.done)..min(start + count, reader.done)],
    )
    decreases @count - reader.done

    first = reader.done
    block = reader.next_block()
    if reader.done <= start { continue }

    block.unpack(edit unpacked[..block.count])
    values.extend(unpacked[max(start - first, 0)..min(start + count - first, block.count)])
  }

  proof if reader.done < @count {
    runs.reading_splits(@input[@from..], reader.done, @count - reader.done, is_version_2(@input))
  }

  values
}
