// The spec functions about a task's view: the bytes and blocks that it sees, and its held writes.

part of task

// The byte that this task sees at an address in the arena.
internal spec fn Task.byte_at(self, address: Int) -> u8 {
  if @view is some(view) { view.byte_at(address) } else { 0 }
}

// The size of the block that this task sees at `offset`, whoever owns it.
internal spec fn Task.seen_at(self, offset: Int) -> Int? {
  view = try @view
  if @sees_owner(offset / chunk_size, @id) { @block_at(offset) } else { view.block_at(offset) }
}

spec fn Task.held_writes(self) -> [HeldWrite] {
  if @view is some(view) { view.held_writes } else { [] }
}

internal spec fn Task.has_held_write(self, write: HeldWrite) -> Bool { @held_writes().has(write) }

internal spec fn Task.has_held_write_to(self, offset: Int, address: Int) -> Bool {
  any write in @held_writes() { write.covers(offset, address) }
}

spec fn Task.can_access(self, offset: Int, position: Int, length: Int) -> Bool {
  @seen_at(offset) is some(size) and 0 <= position <= position + length <= size
}

internal spec fn Task.has_same_bytes_as(self, other: Task) -> Bool {
  every address: Int { @byte_at(address) == other.byte_at(address) }
}

// The block at `offset` holds zeros, and every other byte is as in `before`.
spec fn Task.has_cleared(self, before: Task, offset: Int) -> Bool {
  every address: Int {
    @byte_at(address) == if @is_in_block(offset, address) { 0 } else { before.byte_at(address) }
  }
}

// The view knows of every change to the task's blocks, and has changed no other task's chunk.
internal spec fn Task.has_noted_changes(self) -> Bool {
  view = @view else return false
  @is_valid()
    and (every chunk: Int {
      if view.has_changed(chunk) { @holds(chunk) }
    })
    and every offset: Int {
      if @holds(offset / chunk_size) and not view.changed_chunks.has(offset / chunk_size) {
        view.snapshot.block_at(offset) == @block_at(offset)
      }
    }
}

// Also, each of its blocks from the last meeting is still there, unless it has freed that itself.
// A large one may have shrunk.
internal spec fn Task.has_true_view(self) -> Bool {
  @has_noted_changes() and @view is some(view) and every offset: Int {
    if @holds(offset / chunk_size) and view.block_at(offset) is some(size) {
      @block_at(offset) is some(now) and (now == size or chunk_size <= now < size)
    }
  }
}

internal spec fn Task.has_view_of(self, snapshot: Snapshot) -> Bool {
  @view is some(view) and identical(view.snapshot.value, snapshot)
}

internal spec fn Task.has_same_view_as(self, other: Task) -> Bool { identical(@view, other.view) }

internal spec fn Task.has_same_snapshot_as(self, other: Task) -> Bool {
  if other.view is some(view) { @has_view_of(view.snapshot.value) }
}

// Whether the last meeting left a block at this offset, and this task hasn't freed it since.
internal spec fn Task.has_kept(self, offset: Int) -> Bool {
  @view is some(view) and view.block_at(offset) is not none
}

spec fn Task.has_kept_same_as(self, other: Task) -> Bool {
  every offset: Int { @has_kept(offset) == other.has_kept(offset) }
}

// The view has noted a new block at `offset`, and is otherwise as in `before`.
spec fn Task.has_noted_block(self, before: Task, offset: Int) -> Bool {
  earlier = before.view else return true
  @view is some(view)
    and identical(view.snapshot, earlier.snapshot)
    and (every other: Int { view.block_at(other) == earlier.block_at(other) })
    and every chunk: Int {
      view.changed_chunks.has(chunk)
          == (earlier.changed_chunks.has(chunk) or chunk == offset / chunk_size)
        and if view.has_changed(chunk) { earlier.has_changed(chunk) or @holds(chunk) }
    }
}

internal spec fn Task.has_noted_frees(self, before: Task) -> Bool {
  @has_same_bytes_as(before)
    and @has_same_snapshot_as(before)
    and if before.has_noted_changes() { @has_noted_changes() }
}
