// One task's blocks that were made larger than a chunk. Each is a run of whole chunks, and may have
// shrunk to just one.

import ./runs { Run }
import ./sizes { chunk_bits, chunk_size }

pub type LargeBlocks {
  lengths: Map<Int, Int> = Map(),  // The number of chunks in each block, by its offset.
  most_blocks: Int = 0,            // The map's largest size since it was last trimmed.
  pub readonly chunk_count: Int = 0,
}
  claim every offset, length in @lengths { offset >= 0 and offset % chunk_size == 0 and length > 0 }

pub spec fn LargeBlocks.are_apart(self) -> Bool {
  every low, length in @lengths {
    every high, _ in @lengths {
      if low < high { low + length * chunk_size <= high }
    }
  }
}

// The size of the live block that starts at this offset, if there is one.
pub spec fn LargeBlocks.block_at(self, offset: Int) -> Int? {
  (try @lengths.get(offset)) * chunk_size
}

pub spec fn LargeBlocks.has(self, chunk: Int) -> Bool {
  any offset, length in @lengths { 0 <= chunk - offset / chunk_size < length }
}

// This has a block in `run`, which `fewer` has no part of, and they're otherwise the same.
pub spec fn LargeBlocks.has_one_more_than(self, fewer: LargeBlocks, run: Run) -> Bool {
  offset = run.start * chunk_size
  fewer.block_at(offset) is none
    and @block_at(offset) == (run.end - run.start) * chunk_size
    and (every other: Int { other == offset or @block_at(other) == fewer.block_at(other) })
    and (every chunk: Int { @has(chunk) == (fewer.has(chunk) or run.has(chunk)) })
    and (every chunk: Int { not (fewer.has(chunk) and run.has(chunk)) })
}

pub fn LargeBlocks.new() -> LargeBlocks {
  claim result.are_apart() and every chunk: Int { not result.has(chunk) }

  LargeBlocks {}
}

// Makes a block of these chunks, and returns its offset.
pub fn LargeBlocks.add(edit self, run: Run) -> Int {
  proved require 0 <= run.start < run.end
  spec has_room = (old self).are_apart()
    and every chunk: Int { not ((old self).has(chunk) and run.has(chunk)) }
  claim result == run.start * chunk_size
  claim if has_room { @are_apart() and @has_one_more_than(old self, run) }

  prove every other, length in @lengths {
    if has_room {
      other / chunk_size + length <= run.start or run.end <= other / chunk_size
    }
  } by {
    first_shared = max(run.start, other / chunk_size)
    prove not (@has(first_shared) and run.has(first_shared))
  }

  offset = run.start << chunk_bits
  @lengths[offset] = run.length()
  @most_blocks = max(@most_blocks, @lengths.size)
  @chunk_count += run.length()
  offset
}

// Removes the block that starts at an offset, if one does, and returns its chunks.
pub fn LargeBlocks.remove(edit self, offset: Size) -> Run? {
  claim if result is some(run) {
    run.start * chunk_size == offset
      and if (old self).are_apart() { @are_apart() and (old self).has_one_more_than(self, run) }
  } else {
    identical(self, old self) and @block_at(offset) is none
  }

  length = try @lengths.swap_remove(offset)
  @chunk_count -= length
  start = offset >> chunk_bits
  Run { start, end: start + length }
}

// Cuts the block at an offset down to its first `length` chunks, and returns the rest.
pub fn LargeBlocks.shrink(edit self, offset: Size, length: Int) -> Run {
  proved require @block_at(offset) is some(size) and 0 < length * chunk_size < size
  claim result.start * chunk_size == offset + length * chunk_size
  claim (old self).block_at(offset) == result.end * chunk_size - offset
  claim @block_at(offset) == length * chunk_size
  claim every other: Int {
    other == offset or @block_at(other) == (old self).block_at(other)
  }

  claim if (old self).are_apart() {
    @are_apart() and every chunk: Int {
      (old self).has(chunk) == (@has(chunk) or result.has(chunk))
        and not (@has(chunk) and result.has(chunk))
    }
  }

  earlier = replace(edit @lengths[offset], length)
  @chunk_count -= earlier - length
  start = offset >> chunk_bits
  Run { start: start + length, end: start + earlier }
}

// Gives back the map's memory once it's far larger than the task needs, as `Slabs.trim` does. The
// growth is in chunks, and a new block has at least two.
pub fn LargeBlocks.trim(edit self, expected_growth: Int) {
  claim @lengths == old @lengths and @chunk_count == old @chunk_count

  if @most_blocks <= 4 * (@lengths.size + expected_growth / 2) { return }
  @lengths.shrink_to_fit()
  @most_blocks = @lengths.size
}

pub fn LargeBlocks.size_at(self, offset: Int) -> Int? {
  claim result == @block_at(offset)

  (try @lengths.get(offset)) * chunk_size
}
