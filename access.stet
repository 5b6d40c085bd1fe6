// Reading and writing blocks, in an allocator that holds the arena's bytes.

part of task

// Why a read or a write was refused.
pub type AccessRefusal =
  | no_block       // No block that this task can see starts at the offset.
  | outside_block  // It starts before the block, or ends past its usable size.
  | no_bytes       // The allocator wasn't made with `holds_bytes`.

// A read or a write was refused, and no byte of it was written.
pub data BadAccess { task: Int, offset: Int, reason: AccessRefusal }

BadAccess is Shown {
  fn text(self) -> Text {
    why = match @reason {
      :no_block => "where no block that it can see starts"
      :outside_block => "but went outside the block"
      :no_bytes => "but the allocator holds no bytes"
    }

    "task {@task} accessed offset {@offset}, {why}"
  }
}

// A task wrote to another's block, which its owner freed in the same round.
pub data DroppedWrite { task: Int, offset: Int }

DroppedWrite is Shown {
  fn text(self) -> Text {
    "task {@task} wrote to the block at offset {@offset}, which its owner freed"
  }
}

// Returns `length` bytes from `position` in the block that starts at `offset`. Another task's
// block is as the last meeting left it.
pub fn Task.read(edit self, offset: Int, position: Int, length: Int) -> List<u8> fails BadAccess
    uses nothing {
  claim @allocates_like(old self) and identical(@view, old @view)
  claim succeeds == @can_access(offset, position, length)
  claim if succeeds {
    result.size == length
      and every at in 0..length { result[at] == @byte_at(offset + position + at) }
  }

  @recorder.note_read(offset, position, length)
  @check_access(offset, position, length)
  some(view) = @view else panic("an allowed access has a view")
  view.read(offset + position, length)
}

// Writes `bytes` at `position` in the block that starts at `offset`. A write to another task's
// block is held until the next meeting, and until then nobody sees it.
pub fn Task.write(edit self, offset: Int, position: Int, bytes: [u8]) fails BadAccess uses nothing {
  claim @allocates_like(old self)
  claim succeeds == (old self).can_access(offset, position, bytes.size)
  claim if fails { identical(@view, old @view) }

  // A write to its own block changes just those bytes, and one to another's changes none yet.
  claim if succeeds and @sees_owner(offset / chunk_size, @id) {
    every address: Int {
      @byte_at(address) == (bytes.get(address - offset - position) else (old self).byte_at(address))
    }
  } else {
    @has_same_bytes_as(old self)
  }

  @recorder.note_write(offset, position, bytes)
  @check_access(offset, position, bytes.size)
  is_own = @owns(offset)
  edit view = @view else panic("an allowed access has a view")
  if is_own {
    view.write(offset + position, bytes)
  } else {
    view.hold(HeldWrite { task: @id, offset, position, bytes })
  }
}

// Moves each held write to the inbox of the task that owns its block.
internal fn Task.post_held_writes(edit self, edit inboxes: [List<HeldWrite>]) {
  edit view = @view else panic("every task has a view if one does")
  for write in take view.take_held_writes() {
    inboxes[@owners.value[write.offset >> chunk_bits]].push(write)
  }
}

// Makes other tasks' writes to this one's blocks, and returns those whose blocks it has freed.
internal fn Task.apply_held_writes(edit self, inbox: [HeldWrite]) -> List<DroppedWrite> {
  edit view = @view else panic("every task has a view if one does")
  var dropped = List<DroppedWrite>()
  for write in inbox {
    if view.size_at(write.offset) is none {
      dropped.push(DroppedWrite { task: write.task, offset: write.offset })
    } else {
      view.write(write.offset + write.position, write.bytes)
    }
  }

  dropped
}

// Gives up the snapshot, so that the meeting can change it without making a copy.
internal fn Task.end_view(edit self) -> Changes {
  view = @view.take() else panic("every task has a view if one does")
  blocks = view.changed_chunks.map(chunk => (chunk, @blocks_in(chunk)))
  Changes { blocks, draft: view.into_draft() }
}

internal fn Task.begin_view(edit self, take snapshot: Frozen<Snapshot>) {
  @view = Box.of(View.new(snapshot))
}

fn Task.blocks_in(self, chunk: Int) -> Blocks? {
  if @slabs.blocks_in(chunk) is some(slab) { return :slab(Frozen.of(slab)) }
  :large(try @large.size_at(chunk * chunk_size))
}

fn Task.owns(self, offset: Int) -> Bool {
  @owners.value.get(offset >> chunk_bits) is some(owner) and owner == @id
}

fn Task.check_access(self, offset: Int, position: Int, length: Int) fails BadAccess {
  view = @view else fail BadAccess { task: @id, offset, reason: :no_bytes }
  seen = if @owns(offset) { @size_at(offset) } else { view.size_at(offset) }
  size = seen else fail BadAccess { task: @id, offset, reason: :no_block }
  if not (0 <= position <= size and 0 <= length <= size - position) {
    fail BadAccess { task: @id, offset, reason: :outside_block }
  }
}
