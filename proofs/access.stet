// What the claims about reading and writing need.

part of task

// The byte that this task sees at an address in the arena.
internal spec fn Task.byte_at(self, address: Int) -> u8 {
  if @view is some(view) { view.byte_at(address) } else { 0 }
}

// The size of the block that this task sees at `offset`, whoever owns it.
internal spec fn Task.seen_at(self, offset: Int) -> Int? {
  view = try @view
  if @sees_owner(offset / chunk_size, @id) { @block_at(offset) } else { view.block_at(offset) }
}

spec fn Task.can_access(self, offset: Int, position: Int, length: Int) -> Bool {
  @seen_at(offset) is some(size) and 0 <= position <= position + length <= size
}

internal spec fn Task.has_same_bytes_as(self, other: Task) -> Bool {
  every address: Int { @byte_at(address) == other.byte_at(address) }
}

internal spec fn Task.is_in_block(self, offset: Int, address: Int) -> Bool {
  @block_at(offset) is some(size) and offset <= address < offset + size
}

// The block at `offset` holds zeros, and every other byte is as in `before`.
spec fn Task.has_cleared(self, before: Task, offset: Int) -> Bool {
  every address: Int {
    @byte_at(address) == if @is_in_block(offset, address) { 0 } else { before.byte_at(address) }
  }
}
