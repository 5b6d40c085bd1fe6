// What the proofs of task.stet need, and what they show about where a task's blocks lie.

part of task

// Every byte of a live block is in one of its task's chunks.
pub proof fn block_is_in_held_chunks(task: Task, offset: Int, byte: Int) {
  require task.is_valid()
  require task.block_at(offset) is some(size) and offset <= byte < offset + size
  claim offset >= 0 and task.holds(byte / chunk_size) and not task.spare.has(byte / chunk_size)

  slabs.block_is_in_its_slab(task.slabs, offset)
}

// No two of a task's live blocks overlap.
pub proof fn blocks_are_apart(task: Task, low: Int, high: Int) {
  require task.is_valid()
  require low < high and task.block_at(high) is not none
  claim if task.block_at(low) is some(size) { low + size <= high }

  slabs.block_is_in_its_slab(task.slabs, low)
  slabs.block_is_in_its_slab(task.slabs, high)
  if task.slabs.block_at(high) is not none { slabs.blocks_are_apart(task.slabs, low, high) }
}
