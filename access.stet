// Reading and writing blocks, in an allocator that holds the arena's bytes.

part of task

// Why a read or a write was refused.
pub type AccessRefusal =
  | no_block       // No block that this task can see starts at the offset.
  | outside_block  // It starts before the block, or ends past its usable size.
  | no_bytes       // The allocator wasn't made with `holds_bytes`.

// A read or a write was refused, and no byte of it was written.
pub data BadAccess { task: Int, offset: Int, reason: AccessRefusal }

BadAccess is Shown {
  fn text(self) -> Text {
    why = match @reason {
      :no_block => "where no block that it can see starts"
      :outside_block => "but went outside the block"
      :no_bytes => "but the allocator holds no bytes"
    }

    "task {@task} accessed offset {@offset}, {why}"
  }
}

// Returns `length` bytes from `position` in the block that starts at `offset`.
pub fn Task.read(edit self, offset: Int, position: Int, length: Int) -> List<u8> fails BadAccess
    uses nothing {
  @recorder.note_read(offset, position, length)
  @check_access(offset, position, length)
  some(view) = @view else panic("an allowed access has a view")
  view.read(offset + position, length)
}

// Writes `bytes` at `position` in the block that starts at `offset`.
pub fn Task.write(edit self, offset: Int, position: Int, bytes: [u8]) fails BadAccess uses nothing {
  @recorder.note_write(offset, position, bytes)
  @check_access(offset, position, bytes.size)
  edit view = @view else panic("an allowed access has a view")
  view.write(offset + position, bytes)
}

// Gives up the snapshot, so that the meeting can change it without making a copy.
internal fn Task.end_view(edit self) -> Changes {
  view = @view.take() else panic("every task has a view if one does")
  view.into_changes()
}

internal fn Task.begin_view(edit self, take snapshot: Frozen<Snapshot>) {
  @view = Box.of(View.new(snapshot))
}

fn Task.check_access(self, offset: Int, position: Int, length: Int) fails BadAccess {
  if @view is none { fail BadAccess { task: @id, offset, reason: :no_bytes } }
  size = @size_at(offset) else fail BadAccess { task: @id, offset, reason: :no_block }
  if not (0 <= position <= size and 0 <= length <= size - position) {
    fail BadAccess { task: @id, offset, reason: :outside_block }
  }
}
