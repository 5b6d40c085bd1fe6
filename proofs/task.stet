// What the proofs of task.stet need, and what they show about where a task's blocks lie.

part of task

// Every byte of a live block is in one of its task's chunks.
pub proof fn block_is_in_held_chunks(task: Task, offset: Int, byte: Int) {
  require task.is_valid()
  require task.block_at(offset) is some(size) and offset <= byte < offset + size
  claim offset >= 0 and task.holds(byte / chunk_size) and not task.spare.has(byte / chunk_size)
}

// No two of a task's live blocks overlap.
pub proof fn blocks_are_apart(task: Task, low: Int, high: Int) {
  require task.is_valid()
  require low < high and task.block_at(high) is not none
  claim if task.block_at(low) is some(size) { low + size <= high }

  if task.slabs.block_at(high) is not none { slabs.blocks_are_apart(task.slabs, low, high) }
}

// With its spare chunks gone, each chunk that a task still has holds a live block.
proof fn used_chunks_have_blocks(task: Task, chunk: Int) {
  require task.slabs.emptied_chunks() == 0 and every other: Int { not task.spare.has(other) }
  claim if task.is_valid() { task.holds(chunk) == task.has_live_block_in(chunk) }

  if not task.is_valid() { return }
  prove every offset: Int {
    if task.block_at(offset) is some(size)
        and offset < (chunk + 1) * chunk_size
        and chunk * chunk_size < offset + size {
      task.holds(chunk)
    }
  } by {
    slabs.block_is_in_its_slab(task.slabs, offset)
  }

  if task.slabs.has_slab(chunk) {
    offset = task.slabs.some_block_in(chunk)
    slabs.block_is_in_its_slab(task.slabs, offset)
    prove task.block_at(offset) is not none
  }

  prove every offset: Int {
    if task.large.block_at(offset) is not none {
      task.block_at(offset) == task.large.block_at(offset)
    }
  } by {
    slabs.block_is_in_its_slab(task.slabs, offset)
  }
}

// This has the blocks, chunks, demand and held frees that `other` has, which are all that an
// offset, a refusal or a bad free depends on.
internal spec fn Task.allocates_like(self, other: Task) -> Bool {
  @id == other.id
    and identical(@owners, other.owners)
    and @has_same_layout_as(other)
    and identical(@demand, other.demand)
    and @held == other.held
}

// These say what each stage of a meeting does to a task, given how it was before.

internal spec fn Task.has_same_held_as(self, other: Task) -> Bool { @held == other.held }

internal spec fn Task.has_posted(self, before: Task) -> Bool {
  @held.is_empty()
    and identical(@view, before.view)
    and @has_same_blocks_as(before)
    and if before.is_valid() { @is_valid() and @has_same_chunks_as(before) }
}

internal spec fn Task.has_applied(self, before: Task, inbox: [HeldFree]) -> Bool {
  @held == before.held
    and @has_noted_frees(before)
    and if before.is_valid() {
      @is_valid() and @has_same_chunks_as(before) and every offset: Int {
        @block_at(offset) == if is_in(inbox, offset) { none } else { before.block_at(offset) }
      }
    }
}

internal spec fn Task.has_ended(self, before: Task) -> Bool {
  @id == before.id
    and @held == before.held
    and @has_same_blocks_as(before)
    and @spare_chunks() == 0
    and if before.is_valid() {
      @is_valid()
        and (every chunk: Int { @holds(chunk) == @has_live_block_in(chunk) })
        and (every chunk: Int {
          if @holds(chunk) { before.holds(chunk) }
        })
    }
}

internal spec fn Task.has_begun(self, before: Task, supply: [Run], owners: Owners) -> Bool {
  @id == before.id
    and @held == before.held
    and @has_same_blocks_as(before)
    and identical(@owners, owners)
    and (every chunk: Int {
      @holds(chunk) == (before.holds(chunk) or covers(supply, chunk))
    })
    and (every chunk: Int {
      @is_spare(chunk) == (before.is_spare(chunk) or covers(supply, chunk))
    })
    and @spare_chunks() == before.spare_chunks() + total_length(supply)
    and if before.is_valid()
        and every chunk: Int { not (before.holds(chunk) and covers(supply, chunk)) } {
          @is_valid()
        }
}

// A copy, so that a claim can ask what a call would do. It mustn't reach users.
internal fn Task.twin(self) -> Task {
  claim identical(result, self)

  Task {
    id: @id,
    owners: @owners,
    slabs: @slabs,
    large: @large,
    spare: @spare,
    demand: @demand,
    recorder: @recorder,
    held: @held,
    view: @view,
    padding: @padding,
  }
}
