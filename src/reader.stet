// Reads a run of blocks in order, and checks each.

import ./blocks
import ./doubles { Double, are_made_from }
import ./drifts { Block }
import ./frame { allows_drift, is_version_2 }
import ./refusals { Refusal }
import ./runs

// Checks the blocks of `count` values that begin at the byte `from`, one at a time. `done` values
// have been read so far, and the next block is at the byte `at`.
pub type Reader {
  pub readonly input: [u8],
  pub readonly from: Size,
  pub readonly count: Size,
  pub readonly at: Size,
  pub readonly done: Size,
}

pub inline fn Reader.new(input: [u8], from: Size, count: Size) -> Reader {
  proved require from <= input.size

  claim result.reads(input, from, count) and result.done == 0 and result.at == from
  claim result.patterns() == []

  Reader { input, from, count, at: from, done: 0 }
}

// Whether it's partway through these blocks, and all that it has read was valid.
pub spec fn Reader.reads(self, input: [u8], from: Int, count: Int) -> Bool {
  (@input == input and @from == from and @count == count)
    and from <= @at <= input.size
    and (@done == count or @done < count and @done % blocks.capacity == 0)
    and runs.read(input[from..], @done, is_version_2(input)) is some(run)
    and @at == from + run.size
}

pub spec fn Reader.patterns(self) -> [u64] {
  if @from <= @input.size and runs.read(@input[@from..], @done, is_version_2(@input)) is some(run) {
    run.patterns
  } else {
    []
  }
}

pub inline fn Reader.next_block(edit self) -> Block fails Refusal {
  proved require @reads(@input, @from, @count), @done < @count

  claim never panics
  claim if fails {
    runs.read((old self).input[old @from..], old @count, is_version_2(old @input)) is none
  }

  claim if succeeds {
    @reads(old @input, old @from, old @count)
      and @done == old @done + result.count
      and @at > old @at
      and @patterns() == (old self).patterns() + result.patterns
  }

  proof runs.reading_steps(@input[@from..], @done, @count, is_version_2(@input))
  count = min(@count - @done, blocks.capacity)
  block = drifts.parse(@input[@at..], count, allows_drift(@input)) catch flaw {
    match flaw {
      :truncated => fail :truncated
      :malformed => fail :malformed_block(@at)
    }
  }

  @at += block.byte_size
  @done += block.count
  block
}

// Returns `count` values from position `start` of those that it has to read, and unpacks only the
// blocks that they're in.
pub fn Reader.unpack_range<T: Double>(self, start: Size, count: Size) -> List<T> fails Refusal {
  proved require @reads(@input, @from, @count), @done == 0, start + count <= @count

  claim never panics
  claim if runs.read(@input[@from..], @count, is_version_2(@input)) is some(run) {
    succeeds and are_made_from(result, run.patterns[start..start + count])
  }

  var reader = self, values = List<T>(), unpacked = [T.from_pattern(0); blocks.capacity]
  values.reserve_exact(count)
  while reader.done < start + count {
    invariant are_made_from(
      values,
      reader.patterns()[min(start, reader.done)..min(start + count, reader.done)],
    )
    decreases @count - reader.done

    first = reader.done
    block = reader.next_block()
    if reader.done <= start { continue }

    block.unpack(edit unpacked[..block.count])
    values.extend(unpacked[max(start - first, 0)..min(start + count - first, block.count)])
  }

  proof if reader.done < @count {
    runs.reading_splits(@input[@from..], reader.done, @count - reader.done, is_version_2(@input))
  }

  values
}
