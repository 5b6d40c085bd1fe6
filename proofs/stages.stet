// The spec functions and lemmas about what each stage of a meeting does to a task.

part of task

// Held writes

internal spec fn Task.has_write_for(self, id: Int, write: HeldWrite) -> Bool {
  @has_held_write(write) and @sees_owner(write.offset / chunk_size, id)
}

internal spec fn Task.has_posted_writes(self, before: Task) -> Bool {
  @allocates_like(before)
    and @has_same_snapshot_as(before)
    and @has_same_bytes_as(before)
    and @has_kept_same_as(before)
    and if before.has_true_view() { @has_true_view() }
}

internal spec fn Task.can_apply(self, write: HeldWrite) -> Bool {
  @holds(write.offset / chunk_size) and @view is some(view) and view.snapshot.has_room_for(write)
}

internal spec fn Task.has_applied_writes(self, before: Task, inbox: [HeldWrite]) -> Bool {
  @allocates_like(before)
    and @has_same_snapshot_as(before)
    and @has_kept_same_as(before)
    and if before.has_true_view() and every write in inbox { before.can_apply(write) } {
      @has_true_view() and every offset: Int {
        every address: Int {
          if before.is_in_block(offset, address) and @byte_at(address) != before.byte_at(address) {
            before.has_kept(offset) and any write in inbox { write.covers(offset, address) }
          }
        }
      }
    }
}

// The part of a held write that's still inside its own block, and so is made, is in no other.
proof fn write_is_in_no_other_block(task: Task, write: HeldWrite) {
  claim every offset: Int {
    every address: Int {
      if task.is_valid()
          and task.is_in_block(write.offset, address)
          and task.is_in_block(offset, address) {
        offset == write.offset
      }
    }
  } by {
    if offset != write.offset {
      blocks_are_apart(task, min(offset, write.offset), max(offset, write.offset))
    }
  }
}

// Held frees

internal spec fn has_free_of(inbox: [HeldFree], offset: Int) -> Bool {
  any free in inbox { free.offset == offset }
}

internal spec fn Task.has_posted_frees(self, before: Task) -> Bool {
  @held_frees.is_empty()
    and identical(@view, before.view)
    and @has_same_blocks_as(before)
    and if before.is_valid() { @is_valid() and @has_same_chunks_as(before) }
}

internal spec fn Task.has_applied_frees(self, before: Task, inbox: [HeldFree]) -> Bool {
  @held_frees == before.held_frees
    and @has_noted_frees(before)
    and if before.is_valid() {
      @is_valid() and @has_same_chunks_as(before) and every offset: Int {
        @block_at(offset) == if has_free_of(inbox, offset) { none } else { before.block_at(offset) }
      }
    }
}

// The end of a round

// The changes are all in this task's chunks, and make the snapshot agree with it there.
internal spec fn Task.has_given(self, changes: Changes) -> Bool {
  if @has_noted_changes() and @view is some(view) {
    (every chunk: Int {
      if changes.has(chunk) { @holds(chunk) }
    })
      and (every address: Int {
        changes.byte_at(view.snapshot.value, address) == @byte_at(address)
      })
      and every offset: Int {
        if @holds(offset / chunk_size) {
          changes.block_at(view.snapshot.value, offset) == @block_at(offset)
        }
      }
  }
}

// The snapshot has this task's blocks and bytes in its chunks.
internal spec fn Task.agrees_with(self, snapshot: Snapshot) -> Bool {
  every address: Int {
    if address >= 0 and @holds(address / chunk_size) {
      snapshot.block_at(address) == @block_at(address)
        and snapshot.byte_at(address) == @byte_at(address)
    }
  }
}

internal spec fn Task.sees_no_change(self, before: Snapshot, after: Snapshot) -> Bool {
  every address: Int {
    if address >= 0 and @holds(address / chunk_size) {
      after.block_at(address) == before.block_at(address)
        and after.byte_at(address) == before.byte_at(address)
    }
  }
}

internal spec fn Task.has_ended(self, before: Task) -> Bool {
  @id == before.id
    and @held_frees == before.held_frees
    and @has_same_blocks_as(before)
    and @spare_chunks() == 0
    and if before.is_valid() {
      @is_valid()
        and (every chunk: Int { @holds(chunk) == @has_live_block_in(chunk) })
        and (every chunk: Int {
          if @holds(chunk) { before.holds(chunk) }
        })
    }
}

// With its spare chunks gone, each chunk that a task still has holds a live block.
proof fn used_chunks_have_blocks(task: Task, chunk: Int) {
  require task.slabs.emptied_chunks() == 0 and every other: Int { not task.spare.has(other) }
  claim if task.is_valid() { task.holds(chunk) == task.has_live_block_in(chunk) }

  if not task.is_valid() { return }
  prove every offset: Int {
    if task.block_at(offset) is some(size)
        and offset < (chunk + 1) * chunk_size
        and chunk * chunk_size < offset + size {
      task.holds(chunk)
    }
  } by {
    slabs.block_is_in_its_slab(task.slabs, offset)
  }

  if task.slabs.has_slab(chunk) {
    offset = task.slabs.some_block_in(chunk)
    slabs.block_is_in_its_slab(task.slabs, offset)
    prove task.block_at(offset) is not none
  }

  prove every offset: Int {
    if task.large.block_at(offset) is not none {
      task.block_at(offset) == task.large.block_at(offset)
    }
  } by {
    slabs.block_is_in_its_slab(task.slabs, offset)
  }
}

// The start of the next

internal spec fn Task.has_begun(self, before: Task, supply: [Run], owners: Owners) -> Bool {
  @id == before.id
    and @held_frees == before.held_frees
    and @has_same_blocks_as(before)
    and identical(@owners, owners)
    and (every chunk: Int {
      @holds(chunk) == (before.holds(chunk) or covers(supply, chunk))
    })
    and (every chunk: Int {
      @is_spare(chunk) == (before.is_spare(chunk) or covers(supply, chunk))
    })
    and @spare_chunks() == before.spare_chunks() + total_length(supply)
    and if before.is_valid()
        and every chunk: Int { not (before.holds(chunk) and covers(supply, chunk)) } {
          @is_valid()
        }
}

internal spec fn Task.has_new_view_of(self, snapshot: Snapshot) -> Bool {
  @has_view_of(snapshot)
    and @view is some(view)
    and (every chunk: Int { not view.has_changed(chunk) })
    and every address: Int {
      view.block_at(address) == snapshot.block_at(address)
        and view.byte_at(address) == snapshot.byte_at(address)
    }
}
