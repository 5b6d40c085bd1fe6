// One task's part of the arena. Its calls touch nothing but its own fields, which is why they need
// no lock, and why nothing that another task does can change their answers.
//
// This file has the calls that make, shrink and free blocks, access.stet has those that read and
// write them, and stages.stet has what a meeting does. The spec functions and lemmas that their
// claims use are all in proofs/, by the same three subjects.

part access, stages, proofs/task, proofs/access, proofs/stages

import ./demand { Demand }
import ./failures { BadAccess, BadFree, BadShrink, DroppedWrite, Refusal }
import ./large { LargeBlocks }
import ./recorder { Recorder }
import ./runs { Run, Runs, covers, total_length }
import ./sharing { Need }
import ./sizes { Class, chunk_bits, chunk_size }
import ./slabs { Slabs }
import ./view { Blocks, Changes, HeldWrite, Snapshot, View }

// The task that each chunk belongs to. It changes only at a meeting, so all tasks read one copy.
pub type Owners = Frozen<List<u32>>

// It's unique because a copy would hand out the same blocks again.
pub unique type Task {
  pub readonly id: Int,
  owners: Owners,
  slabs: Slabs = Slabs.new(),
  large: LargeBlocks = LargeBlocks.new(),
  spare: Runs = Runs.new(),
  demand: Demand = Demand.new(),
  recorder: Recorder = Recorder.new(),

  // The offsets in other tasks' chunks that this one has freed since the last meeting, in order.
  held_frees: List<Size> = [],

  view: Box<View>? = none,  // It has one if the allocator holds the arena's bytes.

  // Tasks lie side by side in a list. This keeps two of them from sharing a cache line.
  padding: [u64; 16] = [0; 16],
}
  // Only a meeting changes which chunks a task has.
  claim every method except [end_round, begin_round] {
    if (old self).is_valid() { @is_valid() and @has_same_chunks_as(old self) }
  }

internal fn Task.new(id: Int) -> Task {
  claim result.id == id and result.is_valid() and result.held_frees.is_empty()
  claim every chunk: Int { not result.holds(chunk) }
  claim every offset: Int { result.block_at(offset) is none }

  Task { id, owners: no_owners() }
}

// Returns the offset of a new block of at least `size` bytes.
pub fn Task.allocate(edit self, size: Size) -> Int fails Refusal uses nothing {
  claim @held_frees == old @held_frees
  claim if succeeds and (old self).is_valid() {
    @has_one_more_than(old self, result) and @block_at(result) is some(usable) and usable >= size
  }

  claim if fails { @has_same_blocks_as(old self) }

  // The new block holds zeros, and no other byte changes.
  claim if succeeds and (old self).is_valid() { @has_cleared(old self, result) }
  claim if fails { identical(@view, old @view) }
  claim if (old self).has_true_view() { @has_true_view() and @has_same_snapshot_as(old self) }

  // A freed block doesn't come back with its offset, so a held write can't reach the new one.
  claim if (old self).is_valid() { @has_kept_same_as(old self) }

  // It's only refused if it's larger than the arena, or the task has no run of spare chunks for it.
  claim if fails :too_large { size > @arena_size() }
  claim if fails and size <= chunk_size { (old self).spare_chunks() == 0 }
  claim if fails :out_of_chunks and size > chunk_size {
    size <= @arena_size() and @slabs.emptied_chunks() == 0 and not @has_run_for(size)
  }

  claim if fails :out_of_chunks and size > 0 { not (old self).has_run_for(size) }

  if size > chunk_size { return @allocate_large(size) }

  class = sizes.class_of(size)
  offset = @slabs.allocate(class) else @allocate_in_new_slab(class, size)
  @note_allocated(offset, sizes.block_size(class), size)
  offset
}

// Frees the block that starts at `offset`. This task's own block can be reused at once. Another
// task's stays live until the next meeting, which is also when a mistake in that offset is found.
pub fn Task.free(edit self, offset: Int) fails BadFree uses nothing {
  // Freeing another task's block always works, and only makes a note for the meeting.
  claim if 0 <= offset < @arena_size() and @owners.value[offset / chunk_size] != @id {
    succeeds and @held_frees == old @held_frees + [offset] and @has_same_layout_as(old self)
  }

  // Freeing its own block removes that one, and works just if there is one.
  claim if (old self).is_valid()
      and 0 <= offset < @arena_size()
      and @owners.value[offset / chunk_size] == @id {
    @held_frees == old @held_frees
      and if succeeds {
        (old self).has_one_more_than(self, offset)
      } else {
        (old self).block_at(offset) is none
      }
  }

  claim if not 0 <= offset < @arena_size() { fails }
  claim if fails {
    @held_frees == old @held_frees and @has_same_blocks_as(old self)
  }

  claim @has_same_bytes_as(old self)
  claim if (old self).has_true_view() { @has_true_view() and @has_same_snapshot_as(old self) }

  // The block is gone for this task at once, whoever owns it.
  claim every other: Int {
    if @has_kept(other) { (old self).has_kept(other) and (fails or other != offset) }
  }

  claim every other: Int {
    if (old self).is_valid() {
      @seen_at(other) == if succeeds and other == offset { none } else { (old self).seen_at(other) }
    }
  }

  @recorder.note_free_call(offset)
  owner = @owner_of(offset) else fail BadFree { task: @id, offset }
  if edit @view is some(view) { view.note_free_call(offset) }

  if owner != @id {
    @held_frees.push(offset)
  } else if not @release(offset) {
    fail BadFree { task: @id, offset }
  }
}

// Shrinks this task's own block that starts at `offset` to the chunks that `size` bytes need, and
// returns its new usable size. The rest are spare at once. A block of up to a chunk stays as it is.
pub fn Task.shrink(edit self, offset: Int, size: Size) -> Int fails BadShrink uses nothing {
  spec earlier = (old self).block_at(offset) else 0

  // It's refused for just these two reasons, and so never for lack of room.
  claim match (old self).block_at(offset) {
    none => fails BadShrink { reason: :no_block, .. }
    some(limit) => if size > limit {
      fails BadShrink { reason: :larger_than_block, .. }
    } else {
      succeeds
    }
  }

  claim if fails { @allocates_like(old self) and identical(@view, old @view) }

  // The block stays at its offset, with the fewest chunks that hold `size`, and no other changes.
  claim if succeeds and (old self).is_valid() {
    @block_at(offset) == result
      and size <= result <= earlier
      and if earlier <= chunk_size {
        result == earlier
      } else {
        result % chunk_size == 0 and 0 <= result - max(size, 1) < chunk_size
      }
  }

  claim every other: Int {
    other == offset or @block_at(other) == (old self).block_at(other)
  }

  // Each chunk that it gave up is spare, and they're all in one run.
  claim if succeeds and (old self).is_valid() {
    every chunk: Int {
      @is_spare(chunk)
        == ((old self).is_spare(chunk) or result <= chunk * chunk_size - offset < earlier)
    }
  }

  claim if succeeds and result < earlier { @has_run_for(earlier - result) }

  // No byte changes, and it's still the block that held writes and frees are for.
  claim @held_frees == old @held_frees
    and @has_same_bytes_as(old self)
    and @has_kept_same_as(old self)
  claim if (old self).has_true_view() { @has_true_view() and @has_same_snapshot_as(old self) }

  @recorder.note_shrink_call(offset, size)
  usable = @size_at(offset) else fail BadShrink { task: @id, offset, reason: :no_block }
  if size > usable {
    fail BadShrink { task: @id, offset, reason: :larger_than_block }
  }

  length = max(size.ceil_div(chunk_size), 1)
  kept = length * chunk_size
  if kept >= usable { return usable }

  @spare.add(@large.shrink(offset, length))
  @recorder.note_shrunk(offset, usable, kept)
  if edit @view is some(view) { view.note_changed(offset) }
  kept
}

// Returns the usable size of this task's live block that starts at `offset`, if there is one.
pub fn Task.size_at(self, offset: Int) -> Int? {
  claim result == @block_at(offset)

  @slabs.size_at(offset) else @large.size_at(offset)
}

// The number of this task's chunks that hold a live block.
pub fn Task.used_chunks(self) -> Int { @slabs.used_chunks() + @large.chunk_count }

// The number of this task's chunks that hold none.
pub fn Task.spare_chunks(self) -> Int { @spare.chunk_count + @slabs.emptied_chunks() }

fn no_owners() -> Owners { Frozen.of([]) }

fn Task.arena_size(self) -> Int { @owners.value.size << chunk_bits }

// The id of the task whose chunk has this offset, or none if it's outside the arena.
inline fn Task.owner_of(self, offset: Int) -> Int? {
  Int(try @owners.value.get(offset >> chunk_bits))
}

fn Task.owns(self, offset: Int) -> Bool { @owner_of(offset) == @id }

fn Task.allocate_in_new_slab(edit self, class: Class, size: Size) -> Int fails Refusal {
  claim @held_frees == old @held_frees
  claim if succeeds and (old self).is_valid() {
    @has_one_more_than(old self, result) and @block_at(result) == sizes.block_size(class)
  }

  claim if fails {
    fails :out_of_chunks and @has_same_blocks_as(old self) and (old self).spare_chunks() == 0
  }

  offset = @slabs.reopen(class) else {
    run = @spare.take_best_fit(1) else {
      @demand.note_refused_small(class)
      @recorder.note_refused(size)
      fail :out_of_chunks
    }

    @slabs.open(class, run.start)
  }

  @demand.note_use(@used_chunks())
  offset
}

fn Task.allocate_large(edit self, size: Size) -> Int fails Refusal {
  claim @held_frees == old @held_frees
  claim if succeeds and (old self).is_valid() {
    @has_one_more_than(old self, result) and @block_at(result) is some(usable) and usable >= size
  }

  claim if succeeds and (old self).is_valid() { @has_cleared(old self, result) }
  claim if succeeds and (old self).is_valid() { @has_noted_block(old self, result) }
  claim if fails {
    @has_same_blocks_as(old self) and identical(@view, old @view)
  }

  claim if fails :too_large { size > @arena_size() }
  claim if fails :out_of_chunks {
    size <= @arena_size() and @slabs.emptied_chunks() == 0 and not @has_run_for(size)
  }

  claim if fails :out_of_chunks { not (old self).has_run_for(size) }

  if size > @arena_size() {
    @recorder.note_refused(size)
    fail :too_large
  }

  length = size.ceil_div(chunk_size)

  // An emptied slab's chunk may be what joins two runs.
  @close_emptied_slabs()
  run = @spare.take_best_fit(length) else {
    @demand.note_refused_large(length, @owners.value.size)
    @recorder.note_refused(size)
    fail :out_of_chunks
  }

  offset = @large.add(run)
  @demand.note_use(@used_chunks())
  @note_allocated(offset, length * chunk_size, size)
  offset
}

inline fn Task.note_allocated(edit self, offset: Int, size: Int, requested: Size) {
  claim @allocates_like(old self)
  claim if (old self).block_at(offset) == size { @has_cleared(old self, offset) }
  claim if (old self).is_valid() and (old self).block_at(offset) == size {
    @has_noted_block(old self, offset)
  }

  proof slabs.block_is_in_its_slab(@slabs, offset)
  proof block_touches_only_task_chunks(self, offset)
  @recorder.note_allocated(offset, size, requested)
  if edit @view is some(view) { view.note_allocated(offset, size) }
}

// Frees one of this task's own blocks, and returns false if none starts at `offset`.
inline fn Task.release(edit self, offset: Size) -> Bool {
  claim @held_frees == old @held_frees
  claim @has_noted_frees(old self)
  claim if not result { @has_same_blocks_as(old self) and @block_at(offset) is none }
  claim if result and (old self).is_valid() { (old self).has_one_more_than(self, offset) }

  size = @slabs.free(offset) else @release_large(offset) else return false
  @recorder.note_released(offset, size)
  if edit @view is some(view) { view.note_changed(offset) }
  true
}

fn Task.release_large(edit self, offset: Size) -> Int? {
  run = try @large.remove(offset)
  @spare.add(run)
  run.length() * chunk_size
}

fn Task.close_emptied_slabs(edit self) {
  claim @has_same_blocks_as(old self) and @held_frees == old @held_frees
  claim @slabs.emptied_chunks() == 0
  claim every length: Int {
    if (old @spare).has_run_of(length) { @spare.has_run_of(length) }
  }

  while @slabs.close_emptied() is some(chunk) { @spare.add(Run { start: chunk, end: chunk + 1 }) }
}
