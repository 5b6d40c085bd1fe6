// What a meeting does to one task, in the order that `Allocator.meet` does it.

part of task

// A free that waits for a meeting, and the task that made it.
pub data HeldFree { task: Int, offset: Size }

// Moves each held write to the inbox of the task that owns its block.
internal fn Task.post_held_writes(edit self, edit inboxes: [List<HeldWrite>]) {
  claim @has_posted_writes(old self)
  claim inboxes.size == old inboxes.size and every id, inbox in inboxes {
    every write in inbox {
      (old inboxes)[id].has(write) or (old self).has_write_for(id, write)
    }
  }

  edit view = @view else panic("every task has a view if one does")
  writes = view.take_held_writes()
  for write in take writes {
    owner = @owner_of(write.offset) else panic("a held write is inside the arena")
    inboxes[owner].push(write)
  }
}

// Makes other tasks' writes to this one's blocks, and returns those that were dropped.
internal fn Task.apply_held_writes(edit self, inbox: [HeldWrite]) -> List<DroppedWrite> {
  claim @has_applied_writes(old self, inbox)

  var dropped = List<DroppedWrite>()
  for write in inbox {
    proof write_is_in_no_other_block(old self, write)
    if @apply_held_write(write) is some(report) { dropped.push(report) }
  }

  dropped
}

// Makes as much of the write as is still in its block, and reports it if that's not all. The chunks
// that the block has given up may hold another by now.
fn Task.apply_held_write(edit self, write: HeldWrite) -> DroppedWrite? {
  spec is_due = (old self).has_true_view() and (old self).can_apply(write)
  spec is_kept = (old self).has_kept(write.offset)
  claim @allocates_like(old self) and @has_same_snapshot_as(old self)
  claim @has_kept_same_as(old self)
  claim if is_due { @has_true_view() }
  claim if is_due {
    (result is none)
      == (is_kept
        and @block_at(write.offset) is some(size)
        and write.position + write.bytes.size <= size)
  }

  claim every address: Int {
    if is_due {
      @byte_at(address)
        == if is_kept
            and write.covers(write.offset, address)
            and (old self).is_in_block(write.offset, address) {
              write.bytes[address - write.offset - write.position]
            } else {
              (old self).byte_at(address)
            }
    }
  }

  proof block_touches_only_task_chunks(self, write.offset)
  size_now = @size_at(write.offset)
  edit view = @view else panic("every task has a view if one does")
  report = DroppedWrite { task: write.task, offset: write.offset }
  if view.has_freed(write.offset) { return report }

  size = size_now else panic("an unfreed block is live")
  room = size - write.position
  if room > 0 {
    view.write(write.offset + write.position, write.bytes.first_items(room))
  }

  if write.bytes.size > room { DroppedWrite { ..report, shrunk_to: size } } else { none }
}

// Moves each held free to the inbox of the task that owns its chunk.
internal fn Task.post_held_frees(edit self, edit inboxes: [List<HeldFree>]) {
  claim @has_posted_frees(old self) and inboxes.size == old inboxes.size
  claim every id in 0..inboxes.size {
    every offset: Int {
      has_free_of(inboxes[id], offset)
        == (has_free_of((old inboxes)[id], offset)
          or ((old self).has_held_free(offset) and @sees_owner(offset / chunk_size, id)))
    }
  }

  for at, offset in @held_frees {
    invariant every id in 0..inboxes.size {
      every other: Int {
        has_free_of(inboxes[id], other)
          == (has_free_of((old inboxes)[id], other)
            or (@held_frees[..at].any(earlier => earlier == other)
              and @sees_owner(other / chunk_size, id)))
      }
    }

    owner = @owner_of(offset) else panic("a held free is inside the arena")
    inboxes[owner].push(HeldFree { task: @id, offset })
  }

  @held_frees.shrink_to_fit()  // It keeps room for another round like this one, and no more.
  @held_frees.clear()
}

// Frees the blocks that other tasks have freed, and returns the frees that matched no live block.
internal fn Task.apply_held_frees(edit self, inbox: [HeldFree]) -> List<BadFree> {
  claim @has_applied_frees(old self, inbox)

  var bad = List<BadFree>()
  for at, free in inbox {
    invariant @has_noted_frees(old self)
    invariant if (old self).is_valid() {
      @is_valid() and @has_same_chunks_as(old self) and every offset: Int {
        @block_at(offset)
          == if has_free_of(inbox[..at], offset) { none } else { (old self).block_at(offset) }
      }
    }

    if not @release(free.offset) { bad.push(BadFree { task: free.task, offset: free.offset }) }
  }

  bad
}

// Gives up the snapshot, so that the meeting can change it without making a copy.
internal fn Task.end_view(edit self) -> Changes {
  claim @allocates_like(old self)
  claim (old self).has_given(result)

  view = @view.take() else panic("every task has a view if one does")
  var blocks = Map<Int, Blocks?>()
  for chunk in view.changed_chunks {
    invariant every other: Int {
      blocks.has(other) == (view.changed_chunks.has(other) and not _rest.has(other))
    }

    invariant every offset: Int {
      if @is_valid() and offset >= 0 and blocks.get(offset / chunk_size) is some(found) {
        @block_at(offset) == found?.block_at(offset % chunk_size)
      }
    }

    blocks[chunk] = @blocks_in(chunk)
  }

  Changes { blocks, draft: view.into_draft() }
}

fn Task.blocks_in(self, chunk: Int) -> Blocks? {
  claim every offset: Int {
    if @is_valid() and offset >= 0 and offset / chunk_size == chunk {
      @block_at(offset) == result?.block_at(offset % chunk_size)
    }
  }

  if @slabs.blocks_in(chunk) is some(slab) { return :slab(Frozen.of(slab)) }
  :large(try @large.size_at(chunk * chunk_size))
}

// Moves every chunk that holds no live block to the pool.
internal fn Task.end_round(edit self, edit pool: Runs) {
  claim @has_ended(old self)
  claim if (old self).is_valid() {
    every chunk: Int {
      pool.has(chunk) == ((old pool).has(chunk) or ((old self).holds(chunk) and not @holds(chunk)))
    }
  }

  @close_emptied_slabs()
  spare = replace(edit @spare, Runs.new()).list()
  for at, run in spare {
    invariant every chunk: Int {
      pool.has(chunk) == ((old pool).has(chunk) or covers(spare[..at], chunk))
    }

    pool.add(run)
  }

  // With no task holding the table, the meeting can change it without making a copy.
  @owners = no_owners()

  prove every chunk: Int {
    if @is_valid() { @holds(chunk) == @has_live_block_in(chunk) }
  } by {
    used_chunks_have_blocks(self, chunk)
  }
}

// Which of its refused requests would fit is only known once every task has ended its round.
internal fn Task.record_demand(edit self, pool: Runs) { @demand.record_round(pool) }

internal fn Task.need(self, pool: Runs) -> Need { @demand.need(pool) }

internal fn Task.begin_round(edit self, supply: [Run], take owners: Owners) {
  claim @has_begun(old self, supply, owners)

  for at, run in supply {
    invariant every chunk: Int {
      @spare.has(chunk) == ((old @spare).has(chunk) or covers(supply[..at], chunk))
    }

    invariant @spare.chunk_count == old @spare.chunk_count + total_length(supply[..at])

    @spare.add(run)
  }

  @owners = owners
  @demand.begin_round(@used_chunks())

  // However much it wants, it can only grow into the chunks that it has.
  growth = min(@demand.expected(), @spare.chunk_count)
  @slabs.trim(growth)
  @large.trim(growth)
}

internal fn Task.begin_view(edit self, take snapshot: Frozen<Snapshot>) {
  claim @allocates_like(old self) and @has_new_view_of(snapshot.value)

  @view = Box.of(View.new(snapshot))
}

internal fn Task.hash_layout(self, earlier_tasks: u64) -> u64 {
  @recorder.hash_layout(earlier_tasks, @spare.list())
}

internal fn Task.take_calls_hash(edit self) -> u64 { @recorder.take_calls() }
