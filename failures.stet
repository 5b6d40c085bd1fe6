// What a task's calls can fail with, and what a meeting reports of a held one.

// Why a request was refused.
pub type Refusal =
  | out_of_chunks  // This task's supply has no room for it. After a meeting, it may.
  | too_large      // It's larger than the whole arena.

Refusal is Shown {
  fn text(self) -> Text {
    match self {
      :out_of_chunks => "the task has no room for the block until it gets more chunks at a meeting"
      :too_large => "the block is larger than the whole arena"
    }
  }
}

// A task freed an offset at which no live block starts, as in a double free.
pub data BadFree { task: Int, offset: Int }

BadFree is Shown {
  fn text(self) -> Text {
    "task {@task} freed offset {@offset}, where no live block starts"
  }
}

// Why a block wasn't shrunk.
pub type ShrinkRefusal =
  | no_block           // None of this task's own live blocks starts at the offset.
  | larger_than_block  // The size is more than the block's usable size.

// A shrink was refused, and no block was changed.
pub data BadShrink { task: Int, offset: Int, reason: ShrinkRefusal }

BadShrink is Shown {
  fn text(self) -> Text {
    why = match @reason {
      :no_block => "where none of its own live blocks starts"
      :larger_than_block => "but asked for more than the block's size"
    }

    "task {@task} tried to shrink offset {@offset}, {why}"
  }
}

// Why a read or a write was refused.
pub type AccessRefusal =
  | no_block       // No block that this task can see starts at the offset.
  | outside_block  // It starts before the block, or ends past its usable size.
  | no_bytes       // The allocator wasn't made with `holds_bytes`.

// A read or a write was refused, and no byte of it was written.
pub data BadAccess { task: Int, offset: Int, reason: AccessRefusal }

BadAccess is Shown {
  fn text(self) -> Text {
    why = match @reason {
      :no_block => "where no block that it can see starts"
      :outside_block => "but went outside the block"
      :no_bytes => "but the allocator holds no bytes"
    }

    "task {@task} accessed offset {@offset}, {why}"
  }
}

// A task wrote to another's block, which its owner freed in the same round. Or the owner shrank it
// to `shrunk_to` bytes, and only the part of the write from there on was dropped.
pub data DroppedWrite { task: Int, offset: Int, shrunk_to: Int? = none }

DroppedWrite is Shown {
  fn text(self) -> Text {
    why = if @shrunk_to is some(size) {
      "past the {size} bytes that its owner shrank it to"
    } else {
      "which its owner freed"
    }

    "task {@task} wrote to the block at offset {@offset}, {why}"
  }
}
