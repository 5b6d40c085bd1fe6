// What the proof of a meeting needs: how its stages leave the allocator.

part of sameplace

// Each task has the blocks that it had before, except those whose frees were held.
spec fn Allocator.has_unheld_blocks_of(self, before: Allocator) -> Bool {
  every id in 0..@tasks.size {
    every offset: Int {
      @block_at(id, offset)
        == if before.is_held(offset) { none } else { before.block_at(id, offset) }
    }
  }
}

spec fn Allocator.has_same_blocks_as(self, other: Allocator) -> Bool {
  @tasks.size == other.tasks.size
    and every id, task in @tasks { task.has_same_blocks_as(other.tasks[id]) }
}

spec fn Allocator.has_same_held_as(self, other: Allocator) -> Bool {
  @tasks.size == other.tasks.size
    and every id, task in @tasks { task.has_same_held_as(other.tasks[id]) }
}

spec fn Allocator.allocates_like(self, other: Allocator) -> Bool {
  @tasks.size == other.tasks.size
    and identical(@owners, other.owners)
    and @meeting_count == other.meeting_count
    and every id, task in @tasks { task.allocates_like(other.tasks[id]) }
}

// Each chunk is either in the pool, or still with the task that the table names.
spec fn Allocator.is_ready_for(self, pool: Runs) -> Bool {
  (every id, task in @tasks {
    task.id == id and task.is_valid() and every chunk: Int {
      task.holds(chunk) == (is_owner(@owners.value, chunk, id) and not pool.has(chunk))
    }
  })
    and (every owner in @owners.value { owner < @tasks.size })
    and every chunk: Int {
      if pool.has(chunk) { 0 <= chunk < @owners.value.size }
    }
}

spec fn Allocator.has_no_idle_chunk(self) -> Bool {
  every task in @tasks {
    every chunk: Int {
      if task.holds(chunk) { task.has_live_block_in(chunk) or task.is_spare(chunk) }
    }
  }
}

// Every byte of a live block is inside the arena, in a chunk that the block's task owns.
pub proof fn block_is_in_own_chunks(allocator: Allocator, id: Int, offset: Int, byte: Int) {
  claim if allocator.is_valid() and allocator.is_in_block(id, offset, byte) {
    0 <= byte < allocator.chunk_count() * chunk_size and allocator.owner_of(byte) == id
  }

  if allocator.is_valid() and allocator.is_in_block(id, offset, byte) {
    tasks.block_is_in_held_chunks(allocator.tasks[id], offset, byte)
  }
}

// No byte is in two live blocks, whichever tasks they belong to.
pub proof fn blocks_never_overlap(
  allocator: Allocator,
  a: Int,
  offset_a: Int,
  b: Int,
  offset_b: Int,
  byte: Int,
) {
  claim if allocator.is_valid()
      and allocator.is_in_block(a, offset_a, byte)
      and allocator.is_in_block(b, offset_b, byte) {
    a == b and offset_a == offset_b
  }

  if not (allocator.is_valid()
      and allocator.is_in_block(a, offset_a, byte)
      and allocator.is_in_block(b, offset_b, byte)) {
    return
  }

  tasks.block_is_in_held_chunks(allocator.tasks[a], offset_a, byte)
  tasks.block_is_in_held_chunks(allocator.tasks[b], offset_b, byte)
  if offset_a != offset_b {
    tasks.blocks_are_apart(allocator.tasks[a], min(offset_a, offset_b), max(offset_a, offset_b))
  }
}
