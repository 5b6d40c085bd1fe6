// What the proof of a meeting needs: how its stages leave the allocator.

part of sameplace

// Each task has the blocks that it had before, except those whose frees were held.
spec fn Allocator.has_unheld_blocks_of(self, before: Allocator) -> Bool {
  every id in 0..@tasks.size {
    every offset: Int {
      @block_at(id, offset)
        == if before.is_held(offset) { none } else { before.block_at(id, offset) }
    }
  }
}

spec fn Allocator.has_same_blocks_as(self, other: Allocator) -> Bool {
  @tasks.size == other.tasks.size
    and every id, task in @tasks { task.has_same_blocks_as(other.tasks[id]) }
}

spec fn Allocator.has_same_held_frees_as(self, other: Allocator) -> Bool {
  @tasks.size == other.tasks.size
    and every id, task in @tasks { task.has_same_held_frees_as(other.tasks[id]) }
}

spec fn Allocator.allocates_like(self, other: Allocator) -> Bool {
  @tasks.size == other.tasks.size
    and identical(@owners, other.owners)
    and @meeting_count == other.meeting_count
    and every id, task in @tasks { task.allocates_like(other.tasks[id]) }
}

// Each chunk is either in the pool, or still with the task that the table names.
spec fn Allocator.is_ready_for(self, pool: Runs) -> Bool {
  (every id, task in @tasks {
    task.id == id and task.is_valid() and every chunk: Int {
      task.holds(chunk) == (is_owner(@owners.value, chunk, id) and not pool.has(chunk))
    }
  })
    and (every owner in @owners.value { owner < @tasks.size })
    and every chunk: Int {
      if pool.has(chunk) { 0 <= chunk < @owners.value.size }
    }
}

spec fn Allocator.has_no_idle_chunk(self) -> Bool {
  every task in @tasks {
    every chunk: Int {
      if task.holds(chunk) { task.has_live_block_in(chunk) or task.is_spare(chunk) }
    }
  }
}

// Every byte of a live block is inside the arena, in a chunk that the block's task owns.
pub proof fn block_is_in_own_chunks(allocator: Allocator, id: Int, offset: Int, byte: Int) {
  claim if allocator.is_valid() and allocator.is_in_block(id, offset, byte) {
    0 <= byte < allocator.chunk_count() * chunk_size and allocator.owner_of(byte) == id
  }

  if allocator.is_valid() and allocator.is_in_block(id, offset, byte) {
    tasks.block_is_in_task_chunks(allocator.tasks[id], offset, byte)
  }
}

pub proof fn block_fits_in_arena(allocator: Allocator, id: Int, offset: Int) {
  claim if allocator.is_valid() and allocator.block_at(id, offset) is some(size) {
    size <= allocator.chunk_count() * chunk_size
  }

  if allocator.is_valid() and allocator.block_at(id, offset) is not none {
    prove not allocator.tasks[id].holds(allocator.chunk_count())
  }
}

// No byte is in two live blocks, whichever tasks they belong to.
pub proof fn blocks_never_overlap(
  allocator: Allocator,
  a: Int,
  offset_a: Int,
  b: Int,
  offset_b: Int,
  byte: Int,
) {
  claim if allocator.is_valid()
      and allocator.is_in_block(a, offset_a, byte)
      and allocator.is_in_block(b, offset_b, byte) {
    a == b and offset_a == offset_b
  }

  if not (allocator.is_valid()
      and allocator.is_in_block(a, offset_a, byte)
      and allocator.is_in_block(b, offset_b, byte)) {
    return
  }

  tasks.block_is_in_task_chunks(allocator.tasks[a], offset_a, byte)
  tasks.block_is_in_task_chunks(allocator.tasks[b], offset_b, byte)
  if offset_a != offset_b {
    tasks.blocks_are_apart(allocator.tasks[a], min(offset_a, offset_b), max(offset_a, offset_b))
  }
}

// The byte that a task sees at an address in the arena.
pub spec fn Allocator.byte_at(self, id: Int, address: Int) -> u8 {
  if 0 <= id < @tasks.size { @tasks[id].byte_at(address) } else { 0 }
}

pub spec fn Allocator.has_offset(self, offset: Int) -> Bool {
  0 <= offset < @chunk_count() * chunk_size
}

// The size of the live block that starts at `offset`, whoever owns it.
pub spec fn Allocator.live_at(self, offset: Int) -> Int? {
  @block_at(try @owners.value.get(offset / chunk_size), offset)
}

// The size of the block that a task sees at `offset`, whoever owns it.
pub spec fn Allocator.seen_at(self, id: Int, offset: Int) -> Int? {
  if 0 <= id < @tasks.size { @tasks[id].seen_at(offset) } else { none }
}

// Whether a write to this byte of a task's block is held, and won't be dropped.
pub spec fn Allocator.is_written(self, id: Int, offset: Int, address: Int) -> Bool {
  0 <= id < @tasks.size
    and @tasks[id].has_kept(offset)
    and any task in @tasks { task.has_held_write_to(offset, address) }
}

// It holds the arena's bytes, and each task's view is the one snapshot and that task's changes.
pub spec fn Allocator.has_true_views(self) -> Bool {
  @has_noted_changes() and every task in @tasks { task.has_true_view() }
}

spec fn Allocator.has_noted_changes(self) -> Bool {
  @is_valid() and @snapshot is some(snapshot) and every task in @tasks {
    task.has_view_of(snapshot.value) and task.has_noted_changes()
  }
}

spec fn Allocator.has_same_bytes_as(self, other: Allocator) -> Bool {
  @tasks.size == other.tasks.size
    and every id, task in @tasks { task.has_same_bytes_as(other.tasks[id]) }
}

// Each owner sees the bytes that its blocks had before, except where a write was held.
spec fn Allocator.has_unwritten_bytes_of(self, before: Allocator) -> Bool {
  every id, task in before.tasks {
    every offset: Int {
      every address: Int {
        if task.is_in_block(offset, address) and not before.is_written(id, offset, address) {
          @byte_at(id, address) == task.byte_at(address)
        }
      }
    }
  }
}

// The snapshot has the live blocks, and no others.
spec fn Allocator.has_blocks_of(self, snapshot: Snapshot) -> Bool {
  every offset: Int {
    if @has_offset(offset) { snapshot.block_at(offset) == @live_at(offset) }
  }
}

// Every task sees this snapshot, with no change of its own.
spec fn Allocator.shows(self, snapshot: Snapshot) -> Bool {
  every task in @tasks { task.has_new_view_of(snapshot) }
}

// The snapshot has each live block's bytes, as its owner sees them.
spec fn Allocator.has_bytes_of(self, snapshot: Snapshot) -> Bool {
  every task in @tasks {
    every offset: Int {
      every byte: Int {
        if task.is_in_block(offset, byte) { snapshot.byte_at(byte) == task.byte_at(byte) }
      }
    }
  }
}

// Every task sees the bytes of each of `before`'s blocks as their owner did.
spec fn Allocator.shows_all_of(self, before: Allocator) -> Bool {
  @snapshot is some(snapshot)
    and @shows(snapshot.value)
    and @has_blocks_of(snapshot.value)
    and before.has_bytes_of(snapshot.value)
}

proof fn agreeing_snapshot_has_all(allocator: Allocator, snapshot: Snapshot) {
  claim if allocator.is_valid() and every task in allocator.tasks { task.agrees_with(snapshot) } {
    allocator.has_blocks_of(snapshot) and allocator.has_bytes_of(snapshot)
  }

  if not (allocator.is_valid() and every task in allocator.tasks { task.agrees_with(snapshot) }) {
    return
  }

  prove every task in allocator.tasks {
    every offset: Int {
      every byte: Int {
        if task.is_in_block(offset, byte) { byte >= 0 and task.holds(byte / chunk_size) }
      }
    }
  }
}

proof fn same_blocks_are_live(one: Allocator, other: Allocator, offset: Int) {
  claim if one.is_valid() and other.is_valid() and one.has_same_blocks_as(other) {
    one.live_at(offset) == other.live_at(offset)
  }

  if one.owners.value.get(offset / chunk_size) is some(id) {
    block_is_in_own_chunks(other, id, offset, offset)
  }

  if other.owners.value.get(offset / chunk_size) is some(id) {
    block_is_in_own_chunks(one, id, offset, offset)
  }
}

proof fn live_bytes_are_not_spare(allocator: Allocator, pool: Runs) {
  claim every task in allocator.tasks {
    every offset: Int {
      every byte: Int {
        if allocator.is_ready_for(pool) and task.is_in_block(offset, byte) {
          not pool.has(byte.floor_div(chunk_size))
        }
      }
    }
  }
}

// Every task sees each byte of a live block as its owner did `before`, unless a write to it was
// held.
pub spec fn Allocator.shows_unwritten_bytes_of(self, before: Allocator) -> Bool {
  every id: Int {
    every offset: Int {
      every byte: Int {
        if @is_in_block(id, offset, byte) and not before.is_written(id, offset, byte) {
          every reader in 0..@task_count() { @byte_at(reader, byte) == before.byte_at(id, byte) }
        }
      }
    }
  }
}

// `settled` is the allocator once the held writes and frees have been applied.
proof fn meeting_keeps_bytes(before: Allocator, settled: Allocator, after: Allocator) {
  spec is_meeting = settled.has_unheld_blocks_of(before)
    and settled.has_unwritten_bytes_of(before)
    and after.has_same_blocks_as(settled)
    and after.shows_all_of(settled)
  claim if is_meeting { after.shows_unwritten_bytes_of(before) }

  if not is_meeting { return }
  prove every id: Int {
    every offset: Int {
      every byte: Int {
        if after.is_in_block(id, offset, byte) and not before.is_written(id, offset, byte) {
          every reader in 0..after.task_count() {
            after.byte_at(reader, byte) == before.byte_at(id, byte)
          }
        }
      }
    }
  } by {
    prove settled.block_at(id, offset) == before.block_at(id, offset)
  }
}
