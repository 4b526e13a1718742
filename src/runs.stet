// Says what a run of blocks means. Every block but the last has 1,024 values. There's no code here,
// only what packing and unpacking are both proved against.

import ./blocks { capacity }

// How many bytes a run takes, and its values' bit patterns.
pub spec data Run { size: Int, patterns: List<u64> }

// The blocks of `count` values that the input starts with, or none if any is malformed or cut
// short.
pub spec fn read(input: [u8], count: Int) -> Run? {
  opaque

  decreases count

  claim if result is some(run) {
    0 <= run.size <= input.size and run.patterns.size == max(count, 0)
  }

  if count <= 0 { return Run { size: 0, patterns: [] } }
  last_count = (count - 1) % capacity + 1
  earlier = try read(input, count - last_count)
  join(earlier, try read_block(input[earlier.size..], last_count))
}

pub spec fn read_block(input: [u8], count: blocks.Count) -> Run? {
  opaque

  claim if result is some(run) { 0 < run.size <= input.size and run.patterns.size == count }

  if not blocks.starts_with_block(input, count) { return none }
  size = blocks.size_of(input, count)
  Run { size, patterns: blocks.patterns_of(input[..size], count) }
}

pub spec fn join(first: Run, second: Run) -> Run {
  Run { size: first.size + second.size, patterns: first.patterns + second.patterns }
}

// After some whole blocks, the rest can be read on their own.
pub proof fn reading_splits(input: [u8], first_count: Int, more: Int) {
  require first_count >= 0, first_count % capacity == 0, more >= 0
  decreases more

  claim if read(input, first_count) is some(first)
      and read(input[first.size..], more) is some(second) {
    read(input, first_count + more) == join(first, second)
  } else {
    read(input, first_count + more) is none
  }

  spec last_count = (more - 1) % capacity + 1
  if more > 0 {
    reading_splits(input, first_count, more - last_count)
    prove (first_count + more - 1) % capacity + 1 == last_count
    unfold read(input, first_count + more)
  }

  if read(input, first_count) is some(first) {
    unfold read(input[first.size..], more)
    if more > 0 and read(input[first.size..], more - last_count) is some(middle) {
      prove input[first.size..][middle.size..] == input[first.size + middle.size..]
    }
  }
}

// This is one step through a run of `count` values, of which `done` have been read.
pub proof fn reading_steps(input: [u8], done: Int, count: Int) {
  require 0 <= done < count, done % capacity == 0

  spec next = min(count - done, capacity)
  claim if read(input, done) is some(first)
      and read_block(input[first.size..], next) is some(block) {
    read(input, done + next) == join(first, block)
  } else {
    read(input, done + next) is none and read(input, count) is none
  }

  unfold read(input, done + next)
  if done + next < count { reading_splits(input, done + next, count - done - next) }
}
