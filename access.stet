// Reading and writing blocks, in an allocator that holds the arena's bytes.

part of task

// Returns `length` bytes from `position` in the block that starts at `offset`. Another task's
// block is as the last meeting left it.
pub fn Task.read(edit self, offset: Int, position: Int, length: Int) -> List<u8> fails BadAccess
    uses nothing {
  claim @allocates_like(old self) and identical(@view, old @view)
  claim succeeds == @can_access(offset, position, length)
  claim if succeeds {
    result.size == length
      and every at in 0..length { result[at] == @byte_at(offset + position + at) }
  }

  @recorder.note_read(offset, position, length)
  @check_access(offset, position, length)
  some(view) = @view else panic("an allowed access has a view")
  view.read(offset + position, length)
}

// Writes `bytes` at `position` in the block that starts at `offset`. A write to another task's
// block is held until the next meeting, and until then nobody sees it.
pub fn Task.write(edit self, offset: Int, position: Int, bytes: [u8]) fails BadAccess uses nothing {
  claim @allocates_like(old self)
  claim succeeds == (old self).can_access(offset, position, bytes.size)
  claim if fails { identical(@view, old @view) }
  claim if (old self).has_true_view() { @has_true_view() and @has_same_snapshot_as(old self) }
  claim @has_kept_same_as(old self)
  claim every other: Int { @seen_at(other) == (old self).seen_at(other) }

  // Only a write to another task's block is held.
  claim if succeeds and not @sees_owner(offset / chunk_size, @id) {
    @held_writes() == (old self).held_writes() + [HeldWrite { task: @id, offset, position, bytes }]
  } else {
    @held_writes() == (old self).held_writes()
  }

  // A write to its own block changes just those bytes, and one to another's changes none yet.
  claim if succeeds and @sees_owner(offset / chunk_size, @id) {
    every address: Int {
      @byte_at(address) == (bytes.get(address - offset - position) else (old self).byte_at(address))
    }
  } else {
    @has_same_bytes_as(old self)
  }

  @recorder.note_write(offset, position, bytes)
  @check_access(offset, position, bytes.size)
  is_own = @owns(offset)
  edit view = @view else panic("an allowed access has a view")
  if is_own {
    view.write(offset + position, bytes)
  } else {
    view.hold(HeldWrite { task: @id, offset, position, bytes })
  }
}

// Moves each held write to the inbox of the task that owns its block.
internal fn Task.post_held_writes(edit self, edit inboxes: [List<HeldWrite>]) {
  claim @has_posted_writes(old self)
  claim inboxes.size == old inboxes.size and every id, inbox in inboxes {
    every write in inbox {
      (old inboxes)[id].has(write) or (old self).has_write_for(id, write)
    }
  }

  edit view = @view else panic("every task has a view if one does")
  writes = view.take_held_writes()
  for write in take writes {
    owner = @owner_of(write.offset) else panic("a held write is inside the arena")
    inboxes[owner].push(write)
  }
}

// Makes other tasks' writes to this one's blocks, and returns those that were dropped.
internal fn Task.apply_held_writes(edit self, inbox: [HeldWrite]) -> List<DroppedWrite> {
  claim @has_applied_writes(old self, inbox)

  var dropped = List<DroppedWrite>()
  for write in inbox {
    proof write_is_in_no_other_block(old self, write)
    if @apply_held_write(write) is some(report) { dropped.push(report) }
  }

  dropped
}

// Makes as much of the write as is still in its block, and reports it if that's not all. The chunks
// that the block has given up may hold another by now.
fn Task.apply_held_write(edit self, write: HeldWrite) -> DroppedWrite? {
  spec is_due = (old self).has_true_view() and (old self).can_apply(write)
  spec is_kept = (old self).has_kept(write.offset)
  claim @allocates_like(old self) and @has_same_snapshot_as(old self)
  claim @has_kept_same_as(old self)
  claim if is_due { @has_true_view() }
  claim if is_due {
    (result is none)
      == (is_kept
        and @block_at(write.offset) is some(size)
        and write.position + write.bytes.size <= size)
  }

  claim every address: Int {
    if is_due {
      @byte_at(address)
        == if is_kept
            and write.covers(write.offset, address)
            and (old self).is_in_block(write.offset, address) {
              write.bytes[address - write.offset - write.position]
            } else {
              (old self).byte_at(address)
            }
    }
  }

  proof block_touches_only_held_chunks(self, write.offset)
  size_now = @size_at(write.offset)
  edit view = @view else panic("every task has a view if one does")
  report = DroppedWrite { task: write.task, offset: write.offset }
  if view.has_freed(write.offset) { return report }

  size = size_now else panic("an unfreed block is live")
  room = size - write.position
  if room > 0 {
    view.write(write.offset + write.position, write.bytes.first_items(room))
  }

  if write.bytes.size > room { DroppedWrite { ..report, shrunk_to: size } } else { none }
}

// Gives up the snapshot, so that the meeting can change it without making a copy.
internal fn Task.end_view(edit self) -> Changes {
  claim @allocates_like(old self)
  claim (old self).has_given(result)

  view = @view.take() else panic("every task has a view if one does")
  var blocks = Map<Int, Blocks?>()
  for chunk in view.changed_chunks {
    invariant every other: Int {
      blocks.has(other) == (view.changed_chunks.has(other) and not _rest.has(other))
    }

    invariant every offset: Int {
      if @is_valid() and offset >= 0 and blocks.get(offset / chunk_size) is some(found) {
        @block_at(offset) == found?.block_at(offset % chunk_size)
      }
    }

    blocks[chunk] = @blocks_in(chunk)
  }

  Changes { blocks, draft: view.into_draft() }
}

internal fn Task.begin_view(edit self, take snapshot: Frozen<Snapshot>) {
  claim @allocates_like(old self) and @has_new_view_of(snapshot.value)

  @view = Box.of(View.new(snapshot))
}

fn Task.blocks_in(self, chunk: Int) -> Blocks? {
  claim every offset: Int {
    if @is_valid() and offset >= 0 and offset / chunk_size == chunk {
      @block_at(offset) == result?.block_at(offset % chunk_size)
    }
  }

  if @slabs.blocks_in(chunk) is some(slab) { return :slab(Frozen.of(slab)) }
  :large(try @large.size_at(chunk * chunk_size))
}

fn Task.check_access(self, offset: Int, position: Int, length: Int) fails BadAccess {
  view = @view else fail BadAccess { task: @id, offset, reason: :no_bytes }
  seen = if @owns(offset) { @size_at(offset) } else { view.size_at(offset) }
  size = seen else fail BadAccess { task: @id, offset, reason: :no_block }
  if not (0 <= position <= size and 0 <= length <= size - position) {
    fail BadAccess { task: @id, offset, reason: :outside_block }
  }
}
