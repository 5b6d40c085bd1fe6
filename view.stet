// What a task can see of the arena's bytes: the last meeting's snapshot, and its own changes since.

part proofs/view

import ./pages { Draft, Pages }
import ./runs { Runs }
import ./sizes { chunk_size }
import ./slabs { SlabBlocks }

// The live blocks that start in one chunk: a slab's, or a large block of this size.
pub type Blocks = slab(Frozen<SlabBlocks>) | large(Int)

// The arena as the last meeting left it. It changes only at a meeting, so all tasks read one copy.
pub type Snapshot { blocks: Map<Int, Blocks> = Map(), pages: Pages = Pages.new() }

// What one task has changed in its own chunks in a round.
pub data Changes { blocks: Map<Int, Blocks?>, draft: Draft }

// A write to another task's block, which waits for a meeting, and the task that made it.
pub data HeldWrite { task: Int, offset: Size, position: Size, bytes: List<u8> }

pub type View {
  pub readonly snapshot: Frozen<Snapshot>,
  draft: Draft = Draft.new(),

  // The task's chunks in which a block was made, shrunk or freed. A meeting visits only these.
  pub readonly changed_chunks: Set<Int> = Set(),

  // The snapshot's blocks that this task has freed, whoever owns them.
  freed: Set<Int> = Set(),

  pub readonly held_writes: List<HeldWrite> = [],  // In the order of the task's calls.
}
  claim every write in @held_writes { @snapshot.has_room_for(write) }

pub fn Snapshot.new() -> Snapshot { Snapshot {} }

pub fn Snapshot.merge(edit self, take changes: Changes) {
  claim every offset: Int {
    @block_at(offset) == (old changes).block_at(old self, offset)
  }

  claim every address: Int {
    @byte_at(address) == (old changes).byte_at(old self, address)
  }

  for chunk, blocks in changes.blocks {
    invariant every other: Int {
      if changes.blocks.get(other) is some(changed) and not _rest.has(other) {
        identical(@blocks.get(other), changed)
      } else {
        identical(@blocks.get(other), (old @blocks).get(other))
      }
    }

    if blocks is some(live) { @blocks[chunk] = live } else { @blocks.swap_remove(chunk) }
  }

  @pages.merge(take changes.draft)
}

// Gives back the memory of the chunks that hold no live block.
pub fn Snapshot.discard(edit self, spare: Runs) {
  claim every offset: Int { @block_at(offset) == (old self).block_at(offset) }
  claim every address: Int {
    spare.has(address.floor_div(chunk_size)) or @byte_at(address) == (old self).byte_at(address)
  }

  runs = spare.list()
  for run in runs {
    invariant every address: Int {
      spare.has(address.floor_div(chunk_size)) or @byte_at(address) == (old self).byte_at(address)
    }

    @pages.discard(run)
  }
}

fn Snapshot.size_at(self, offset: Int) -> Int? {
  claim result == @block_at(offset)

  if offset < 0 { return none }
  match try @blocks.get(offset / chunk_size) {
    :slab(slab) => slab.size_at(offset % chunk_size)
    :large(size) => if offset % chunk_size == 0 { size } else { none }
  }
}

pub fn View.new(take snapshot: Frozen<Snapshot>) -> View { View { snapshot } }

// The size of the block that the last meeting left at `offset`, unless this task has freed it.
pub fn View.size_at(self, offset: Int) -> Int? {
  claim result == @block_at(offset)

  if @has_freed(offset) { none } else { @snapshot.size_at(offset) }
}

// Whether the last meeting left a block at `offset` that this task has since freed.
pub fn View.has_freed(self, offset: Int) -> Bool { @freed.has(offset) }

pub fn View.read(self, start: Size, length: Size) -> List<u8> {
  @draft.read(@snapshot.pages, start, length)
}

pub fn View.write(edit self, start: Size, bytes: [u8]) {
  @draft.write(@snapshot.pages, start, bytes)
}

pub fn View.hold(edit self, take write: HeldWrite) {
  proved require @snapshot.has_room_for(write)

  @held_writes.push(write)
}

pub fn View.take_held_writes(edit self) -> List<HeldWrite> { replace(edit @held_writes, []) }

// A block is cleared when it's made and not when it's freed, so a free never copies a page.
pub fn View.note_allocated(edit self, offset: Size, size: Size) {
  @draft.clear(@snapshot.pages, offset, size)
  @note_changed(offset)
}

pub fn View.note_free_call(edit self, offset: Int) {
  if @snapshot.size_at(offset) is not none { _ = @freed.add(offset) }
}

// Notes that the task has made, shrunk or freed the block at this offset.
pub fn View.note_changed(edit self, offset: Size) { _ = @changed_chunks.add(offset / chunk_size) }

pub fn View.into_draft(take self) -> Draft { take @draft }
