// What the claims about reading and writing need.

part of task

import ../pages

// The byte that this task sees at an address in the arena.
internal spec fn Task.byte_at(self, address: Int) -> u8 {
  if @view is some(view) { view.byte_at(address) } else { 0 }
}

// The size of the block that this task sees at `offset`, whoever owns it.
internal spec fn Task.seen_at(self, offset: Int) -> Int? {
  view = try @view
  if @sees_owner(offset / chunk_size, @id) { @block_at(offset) } else { view.block_at(offset) }
}

spec fn Task.held_writes(self) -> [HeldWrite] {
  if @view is some(view) { view.held_writes } else { [] }
}

spec fn Task.can_access(self, offset: Int, position: Int, length: Int) -> Bool {
  @seen_at(offset) is some(size) and 0 <= position <= position + length <= size
}

internal spec fn Task.has_same_bytes_as(self, other: Task) -> Bool {
  every address: Int { @byte_at(address) == other.byte_at(address) }
}

internal spec fn Task.is_in_block(self, offset: Int, address: Int) -> Bool {
  @block_at(offset) is some(size) and offset <= address < offset + size
}

// The block at `offset` holds zeros, and every other byte is as in `before`.
spec fn Task.has_cleared(self, before: Task, offset: Int) -> Bool {
  every address: Int {
    @byte_at(address) == if @is_in_block(offset, address) { 0 } else { before.byte_at(address) }
  }
}

// The view knows of every change to the task's blocks, and has changed no other task's chunk.
internal spec fn Task.has_noted_changes(self) -> Bool {
  view = @view else return false
  @is_valid()
    and (every chunk: Int {
      if view.has_changed(chunk) { @holds(chunk) }
    })
    and every offset: Int {
      if @holds(offset / chunk_size) and not view.changed_chunks.has(offset / chunk_size) {
        view.snapshot.block_at(offset) == @block_at(offset)
      }
    }
}

// Also, each of its blocks from the last meeting is still there, unless it has freed that itself.
// A large one may have shrunk.
internal spec fn Task.has_true_view(self) -> Bool {
  @has_noted_changes() and @view is some(view) and every offset: Int {
    if @holds(offset / chunk_size) and view.block_at(offset) is some(size) {
      @block_at(offset) is some(now) and (now == size or chunk_size <= now < size)
    }
  }
}

internal spec fn Task.has_view_of(self, snapshot: Snapshot) -> Bool {
  @view is some(view) and identical(view.snapshot.value, snapshot)
}

internal spec fn Task.has_same_snapshot_as(self, other: Task) -> Bool {
  if other.view is some(view) { @has_view_of(view.snapshot.value) }
}

// Whether the last meeting left a block at this offset, and this task hasn't freed it since.
internal spec fn Task.has_kept(self, offset: Int) -> Bool {
  @view is some(view) and view.block_at(offset) is not none
}

spec fn Task.has_kept_same_as(self, other: Task) -> Bool {
  every offset: Int { @has_kept(offset) == other.has_kept(offset) }
}

internal spec fn Task.has_held_write(self, write: HeldWrite) -> Bool { @held_writes().has(write) }

// The view has noted a new block at `offset`, and is otherwise as in `before`.
spec fn Task.has_noted_block(self, before: Task, offset: Int) -> Bool {
  earlier = before.view else return true
  @view is some(view)
    and identical(view.snapshot, earlier.snapshot)
    and (every other: Int { view.block_at(other) == earlier.block_at(other) })
    and every chunk: Int {
      view.changed_chunks.has(chunk)
          == (earlier.changed_chunks.has(chunk) or chunk == offset / chunk_size)
        and if view.has_changed(chunk) { earlier.has_changed(chunk) or @holds(chunk) }
    }
}

proof fn block_touches_only_held_chunks(task: Task, offset: Int) {
  claim every chunk: Int {
    if task.is_valid()
        and task.block_at(offset) is some(size)
        and pages.is_touched(chunk, offset, size) {
      offset >= 0 and task.holds(chunk)
    }
  }
}

// These say what each stage of a meeting does to a task's view, given how it was before.

internal spec fn Task.has_write_for(self, id: Int, write: HeldWrite) -> Bool {
  @has_held_write(write) and @sees_owner(write.offset / chunk_size, id)
}

internal spec fn Task.has_posted_writes(self, before: Task) -> Bool {
  @allocates_like(before)
    and @has_same_snapshot_as(before)
    and @has_same_bytes_as(before)
    and @has_kept_same_as(before)
    and if before.has_true_view() { @has_true_view() }
}

internal spec fn Task.can_apply(self, write: HeldWrite) -> Bool {
  @holds(write.offset / chunk_size) and @view is some(view) and view.snapshot.has_room_for(write)
}

internal spec fn Task.has_applied_writes(self, before: Task, inbox: [HeldWrite]) -> Bool {
  @allocates_like(before)
    and @has_same_snapshot_as(before)
    and @has_kept_same_as(before)
    and if before.has_true_view() and every write in inbox { before.can_apply(write) } {
      @has_true_view() and every offset: Int {
        every address: Int {
          if before.is_in_block(offset, address) and @byte_at(address) != before.byte_at(address) {
            before.has_kept(offset) and any write in inbox { write.covers(offset, address) }
          }
        }
      }
    }
}

// The changes are all in this task's chunks, and make the snapshot agree with it there.
internal spec fn Task.has_given(self, changes: Changes) -> Bool {
  if @has_noted_changes() and @view is some(view) {
    (every chunk: Int {
      if changes.has(chunk) { @holds(chunk) }
    })
      and (every address: Int {
        changes.byte_at(view.snapshot.value, address) == @byte_at(address)
      })
      and every offset: Int {
        if @holds(offset / chunk_size) {
          changes.block_at(view.snapshot.value, offset) == @block_at(offset)
        }
      }
  }
}

// The part of a held write that's still inside its own block, and so is made, is in no other.
proof fn write_is_in_no_other_block(task: Task, write: HeldWrite) {
  claim every offset: Int {
    every address: Int {
      if task.is_valid()
          and task.is_in_block(write.offset, address)
          and task.is_in_block(offset, address) {
        offset == write.offset
      }
    }
  } by {
    if offset != write.offset {
      blocks_are_apart(task, min(offset, write.offset), max(offset, write.offset))
    }
  }
}

internal spec fn Task.has_held_write_to(self, offset: Int, address: Int) -> Bool {
  any write in @held_writes() { write.covers(offset, address) }
}

internal spec fn Task.has_same_view_as(self, other: Task) -> Bool { identical(@view, other.view) }

internal spec fn Task.has_noted_frees(self, before: Task) -> Bool {
  @has_same_bytes_as(before)
    and @has_same_snapshot_as(before)
    and if before.has_noted_changes() { @has_noted_changes() }
}

// The snapshot has this task's blocks and bytes in its chunks.
internal spec fn Task.agrees_with(self, snapshot: Snapshot) -> Bool {
  every address: Int {
    if address >= 0 and @holds(address / chunk_size) {
      snapshot.block_at(address) == @block_at(address)
        and snapshot.byte_at(address) == @byte_at(address)
    }
  }
}

internal spec fn Task.has_new_view_of(self, snapshot: Snapshot) -> Bool {
  @has_view_of(snapshot)
    and @view is some(view)
    and (every chunk: Int { not view.has_changed(chunk) })
    and every address: Int {
      view.block_at(address) == snapshot.block_at(address)
        and view.byte_at(address) == snapshot.byte_at(address)
    }
}

internal spec fn Task.sees_no_change(self, before: Snapshot, after: Snapshot) -> Bool {
  every address: Int {
    if address >= 0 and @holds(address / chunk_size) {
      after.block_at(address) == before.block_at(address)
        and after.byte_at(address) == before.byte_at(address)
    }
  }
}
