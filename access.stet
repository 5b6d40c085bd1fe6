// Reading and writing blocks, in an allocator that holds the arena's bytes.

part of task

// Returns `length` bytes from `position` in the block that starts at `offset`. Another task's
// block is as the last meeting left it.
pub fn Task.read(edit self, offset: Int, position: Int, length: Int) -> List<u8> fails BadAccess
    uses nothing {
  claim @allocates_like(old self) and identical(@view, old @view)
  claim succeeds == @can_access(offset, position, length)
  claim if succeeds {
    result.size == length
      and every at in 0..length { result[at] == @byte_at(offset + position + at) }
  }

  @recorder.note_read(offset, position, length)
  @check_access(offset, position, length)
  some(view) = @view else panic("an allowed access has a view")
  view.read(offset + position, length)
}

// Writes `bytes` at `position` in the block that starts at `offset`. A write to another task's
// block is held until the next meeting, and until then nobody sees it.
pub fn Task.write(edit self, offset: Int, position: Int, bytes: [u8]) fails BadAccess uses nothing {
  claim @allocates_like(old self)
  claim succeeds == (old self).can_access(offset, position, bytes.size)
  claim if fails { identical(@view, old @view) }
  claim if (old self).has_true_view() { @has_true_view() and @has_same_snapshot_as(old self) }
  claim @has_kept_same_as(old self)
  claim every other: Int { @seen_at(other) == (old self).seen_at(other) }

  // Only a write to another task's block is held.
  claim if succeeds and not @sees_owner(offset / chunk_size, @id) {
    @held_writes() == (old self).held_writes() + [HeldWrite { task: @id, offset, position, bytes }]
  } else {
    @held_writes() == (old self).held_writes()
  }

  // A write to its own block changes just those bytes, and one to another's changes none yet.
  claim if succeeds and @sees_owner(offset / chunk_size, @id) {
    every address: Int {
      @byte_at(address) == (bytes.get(address - offset - position) else (old self).byte_at(address))
    }
  } else {
    @has_same_bytes_as(old self)
  }

  @recorder.note_write(offset, position, bytes)
  @check_access(offset, position, bytes.size)
  is_own = @owns(offset)
  edit view = @view else panic("an allowed access has a view")
  if is_own {
    view.write(offset + position, bytes)
  } else {
    view.hold(HeldWrite { task: @id, offset, position, bytes })
  }
}

fn Task.check_access(self, offset: Int, position: Int, length: Int) fails BadAccess {
  view = @view else fail BadAccess { task: @id, offset, reason: :no_bytes }
  seen = if @owns(offset) { @size_at(offset) } else { view.size_at(offset) }
  size = seen else fail BadAccess { task: @id, offset, reason: :no_block }
  if not (0 <= position <= size and 0 <= length <= size - position) {
    fail BadAccess { task: @id, offset, reason: :outside_block }
  }
}
