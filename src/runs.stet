// Says what a run of blocks means. Every block but the last has 1,024 values. There's no code here,
// only what packing and unpacking are both proved against.

import ./blocks { capacity }
import ./drifts

// How many bytes a run takes, and its values' bit patterns.
pub spec data Run { size: Int, patterns: List<u64> }

// The blocks of `count` values that the input starts with, or none if any is malformed or cut
// short.
pub spec fn read(input: [u8], count: Int, allows_drift: Bool) -> Run? {
  opaque

  decreases count

  claim if result is some(run) {
    0 <= run.size <= input.size and run.patterns.size == max(count, 0)
  }

  if count <= 0 { return Run { size: 0, patterns: [] } }
  last_count = (count - 1) % capacity + 1
  earlier = try read(input, count - last_count, allows_drift)
  join(earlier, try read_block(input[earlier.size..], last_count, allows_drift))
}

pub spec fn read_block(input: [u8], count: blocks.Count, allows_drift: Bool) -> Run? {
  opaque

  claim if result is some(run) { 0 < run.size <= input.size and run.patterns.size == count }

  if not drifts.starts_with_block(input, count, allows_drift) { return none }
  size = drifts.size_of(input, count)
  Run { size, patterns: drifts.patterns_of(input[..size], count) }
}

pub spec fn join(first: Run, second: Run) -> Run {
  Run { size: first.size + second.size, patterns: first.patterns + second.patterns }
}

// Whether the bytes are just the blocks of these values.
pub spec fn is_run_of(bytes: [u8], patterns: [u64], allows_drift: Bool) -> Bool {
  read(bytes, patterns.size, allows_drift) is some(run)
    and run.size == bytes.size
    and run.patterns == patterns
}

// After some whole blocks, the rest can be read on their own.
pub proof fn reading_splits(input: [u8], first_count: Int, more: Int, allows_drift: Bool) {
  require first_count >= 0, first_count % capacity == 0, more >= 0
  decreases more

  claim if read(input, first_count, allows_drift) is some(first)
      and read(input[first.size..], more, allows_drift) is some(second) {
    read(input, first_count + more, allows_drift) == join(first, second)
  } else {
    read(input, first_count + more, allows_drift) is none
  }

  spec last_count = (more - 1) % capacity + 1
  if more > 0 {
    reading_splits(input, first_count, more - last_count, allows_drift)
  }
}

// This is one step through a run of `count` values, of which `done` have been read.
pub proof fn reading_steps(input: [u8], done: Int, count: Int, allows_drift: Bool) {
  require 0 <= done < count, done % capacity == 0

  spec next = min(count - done, capacity)
  claim if read(input, done, allows_drift) is some(first)
      and read_block(input[first.size..], next, allows_drift) is some(block) {
    read(input, done + next, allows_drift) == join(first, block)
  } else {
    read(input, done + next, allows_drift) is none and read(input, count, allows_drift) is none
  }
}

// What follows a run doesn't change it.
pub proof fn reading_ignores_rest(input: [u8], rest: [u8], count: Int, allows_drift: Bool) {
  require read(input, count, allows_drift) is not none
  decreases count

  claim read(input + rest, count, allows_drift) == read(input, count, allows_drift)

  spec last_count = (count - 1) % capacity + 1
  if count > 0 and read(input, count - last_count, allows_drift) is some(earlier) {
    reading_ignores_rest(input, rest, count - last_count, allows_drift)
  }
}

pub proof fn one_block_is_a_run(bytes: [u8], patterns: [u64], allows_drift: Bool) {
  require drifts.is_block_of(bytes, patterns, allows_drift)

  claim is_run_of(bytes, patterns, allows_drift)
}

pub proof fn runs_join(
  first: [u8],
  first_patterns: [u64],
  second: [u8],
  second_patterns: [u64],
  allows_drift: Bool,
) {
  require first_patterns.size % capacity == 0
  require is_run_of(first, first_patterns, allows_drift),
    is_run_of(second, second_patterns, allows_drift)

  claim is_run_of(first + second, first_patterns + second_patterns, allows_drift)

  reading_ignores_rest(first, second, first_patterns.size, allows_drift)
  reading_splits(first + second, first_patterns.size, second_patterns.size, allows_drift)
}
