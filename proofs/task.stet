// The spec functions and lemmas about a task's blocks and chunks.

part of task

import ../pages

// No chunk has two uses. This can't be a claim on the type, because a caller who swapped tasks
// between two allocators would break it at their next meetings.
internal spec fn Task.is_valid(self) -> Bool {
  @large.are_apart() and every chunk: Int {
    Int(@slabs.has_slab(chunk)) + Int(@large.has(chunk)) + Int(@spare.has(chunk)) <= 1
  }
}

// The size of this task's live block that starts at `offset`, if there is one.
internal spec fn Task.block_at(self, offset: Int) -> Int? {
  @slabs.block_at(offset) else @large.block_at(offset)
}

internal spec fn Task.is_in_block(self, offset: Int, address: Int) -> Bool {
  @block_at(offset) is some(size) and offset <= address < offset + size
}

// Whether this is one of the task's chunks, in use or spare.
internal spec fn Task.holds(self, chunk: Int) -> Bool {
  @slabs.has_slab(chunk) or @large.has(chunk) or @spare.has(chunk)
}

internal spec fn Task.is_spare(self, chunk: Int) -> Bool { @spare.has(chunk) }

internal spec fn Task.has_live_block_in(self, chunk: Int) -> Bool {
  any offset: Int {
    @block_at(offset) is some(size)
      and offset < (chunk + 1) * chunk_size
      and chunk * chunk_size < offset + size
  }
}

spec fn Task.has_run_for(self, size: Int) -> Bool { @spare.has_run_of(size.ceil_div(chunk_size)) }

internal spec fn Task.has_held_free(self, offset: Int) -> Bool {
  @held_frees.any(held => held == offset)
}

internal spec fn Task.has_table(self, owners: Owners) -> Bool { identical(@owners, owners) }

spec fn Task.sees_owner(self, chunk: Int, id: Int) -> Bool { is_owner(@owners.value, chunk, id) }

internal spec fn is_owner(owners: [u32], chunk: Int, id: Int) -> Bool {
  0 <= chunk < owners.size and owners[chunk] == id
}

// These compare two states of a task.

internal spec fn Task.has_same_chunks_as(self, other: Task) -> Bool {
  @id == other.id
    and identical(@owners, other.owners)
    and every chunk: Int { @holds(chunk) == other.holds(chunk) }
}

internal spec fn Task.has_same_blocks_as(self, other: Task) -> Bool {
  every offset: Int { @block_at(offset) == other.block_at(offset) }
}

// This has a block at `offset` that `fewer` lacks, and all of the same others.
internal spec fn Task.has_one_more_than(self, fewer: Task, offset: Int) -> Bool {
  fewer.block_at(offset) is none
    and @block_at(offset) is not none
    and every other: Int { other == offset or @block_at(other) == fewer.block_at(other) }
}

spec fn Task.has_same_layout_as(self, other: Task) -> Bool {
  identical(@slabs, other.slabs)
    and identical(@large, other.large)
    and identical(@spare, other.spare)
}

internal spec fn Task.has_same_held_frees_as(self, other: Task) -> Bool {
  @held_frees == other.held_frees
}

// This has the blocks, chunks, demand and held frees that `other` has, which are all that an
// offset, a refusal or a bad free depends on.
internal spec fn Task.allocates_like(self, other: Task) -> Bool {
  @id == other.id
    and identical(@owners, other.owners)
    and @has_same_layout_as(other)
    and identical(@demand, other.demand)
    and @held_frees == other.held_frees
}

// A copy, so that a claim can ask what a call would do. It mustn't reach users.
internal fn Task.twin(self) -> Task {
  claim identical(result, self)

  Task {
    id: @id,
    owners: @owners,
    slabs: @slabs,
    large: @large,
    spare: @spare,
    demand: @demand,
    recorder: @recorder,
    held_frees: @held_frees,
    view: @view,
    padding: @padding,
  }
}

// These show where its blocks lie.

// Every byte of a live block is in one of its task's chunks.
pub proof fn block_is_in_task_chunks(task: Task, offset: Int, byte: Int) {
  require task.is_valid()
  require task.block_at(offset) is some(size) and offset <= byte < offset + size
  claim offset >= 0 and task.holds(byte / chunk_size) and not task.spare.has(byte / chunk_size)
}

proof fn block_touches_only_task_chunks(task: Task, offset: Int) {
  claim every chunk: Int {
    if task.is_valid()
        and task.block_at(offset) is some(size)
        and pages.is_touched(chunk, offset, size) {
      offset >= 0 and task.holds(chunk)
    }
  }
}

// No two of a task's live blocks overlap.
pub proof fn blocks_are_apart(task: Task, low: Int, high: Int) {
  require task.is_valid()
  require low < high and task.block_at(high) is not none
  claim if task.block_at(low) is some(size) { low + size <= high }

  if task.slabs.block_at(high) is not none { slabs.blocks_are_apart(task.slabs, low, high) }
}
