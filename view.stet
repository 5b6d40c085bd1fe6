// What a task can see of the arena's bytes: the last meeting's snapshot, and its own changes since.

import ./pages { Draft, Pages }
import ./runs { Runs }

// The arena as the last meeting left it. It changes only at a meeting, so all tasks read one copy.
pub type Snapshot { pages: Pages = Pages.new() }

// What one task has changed in its own chunks in a round.
pub data Changes { draft: Draft }

pub type View { snapshot: Frozen<Snapshot>, draft: Draft = Draft.new() }

pub fn Snapshot.new() -> Snapshot { Snapshot {} }

// Takes in each task's changes, and forgets the bytes of the chunks that hold no live block.
pub fn Snapshot.update(edit self, take by_task: List<Changes>, spare: Runs) {
  for changes in take by_task { @pages.merge(take changes.draft) }
  for run in spare.list() { @pages.discard(run) }
}

pub fn View.new(take snapshot: Frozen<Snapshot>) -> View { View { snapshot } }

pub fn View.read(self, start: Size, length: Size) -> List<u8> {
  @draft.read(@snapshot.pages, start, length)
}

pub fn View.write(edit self, start: Size, bytes: [u8]) {
  @draft.write(@snapshot.pages, start, bytes)
}

// A block is cleared when it's made and not when it's freed, so a free never copies a page.
pub fn View.note_allocated(edit self, offset: Size, size: Size) {
  @draft.clear(@snapshot.pages, offset, size)
}

pub fn View.into_changes(take self) -> Changes { Changes { draft: take @draft } }
