// What the proof of a meeting needs: how its stages leave the allocator.

part of sameplace

// Each task has the blocks that it had before, except those whose frees were held.
spec fn Allocator.has_unheld_blocks_of(self, before: Allocator) -> Bool {
  every id in 0..@tasks.size {
    every offset: Int {
      @block_at(id, offset)
        == if before.is_held(offset) { none } else { before.block_at(id, offset) }
    }
  }
}

spec fn Allocator.has_same_blocks_as(self, other: Allocator) -> Bool {
  @tasks.size == other.tasks.size
    and every id, task in @tasks { task.has_same_blocks_as(other.tasks[id]) }
}

spec fn Allocator.has_same_held_as(self, other: Allocator) -> Bool {
  @tasks.size == other.tasks.size
    and every id, task in @tasks { task.has_same_held_as(other.tasks[id]) }
}

// Each chunk is either in the pool, or still with the task that the table names.
spec fn Allocator.is_ready_for(self, pool: Runs) -> Bool {
  (every id, task in @tasks {
    task.id == id and task.is_valid() and every chunk: Int {
      task.holds(chunk) == (is_owner(@owners.value, chunk, id) and not pool.has(chunk))
    }
  })
    and (every owner in @owners.value { owner < @tasks.size })
    and every chunk: Int {
      if pool.has(chunk) { 0 <= chunk < @owners.value.size }
    }
}
