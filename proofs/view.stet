// The blocks and bytes that a snapshot, a view and a task's changes stand for.

part of view

pub spec fn Blocks.block_at(self, byte: Int) -> Int? {
  match self {
    :slab(slab) => slab.block_at(byte)
    :large(size) => if byte == 0 { size } else { none }
  }
}

pub spec fn Snapshot.block_at(self, offset: Int) -> Int? {
  if offset < 0 {
    none
  } else {
    (try @blocks.get(offset / chunk_size)).block_at(offset % chunk_size)
  }
}

pub spec fn View.block_at(self, offset: Int) -> Int? {
  if @freed.has(offset) { none } else { @snapshot.block_at(offset) }
}

pub spec fn View.byte_at(self, address: Int) -> u8 { @draft.byte_at(@snapshot.pages, address) }

pub spec fn Snapshot.byte_at(self, address: Int) -> u8 { @pages.byte_at(address) }

pub spec fn Snapshot.has_room_for(self, write: HeldWrite) -> Bool {
  @block_at(write.offset) is some(size) and write.position + write.bytes.size <= size
}

pub spec fn HeldWrite.covers(self, offset: Int, address: Int) -> Bool {
  @offset == offset and 0 <= address - offset - @position < @bytes.size
}

pub spec fn View.has_changed(self, chunk: Int) -> Bool {
  @changed_chunks.has(chunk) or @draft.has(chunk)
}

pub spec fn Changes.has(self, chunk: Int) -> Bool { @blocks.has(chunk) or @draft.has(chunk) }

// These two say what `base` has once the changes are made.

pub spec fn Changes.block_at(self, base: Snapshot, offset: Int) -> Int? {
  if offset < 0 { return none }
  blocks = @blocks.get(offset / chunk_size) else return base.block_at(offset)
  (try blocks).block_at(offset % chunk_size)
}

pub spec fn Changes.byte_at(self, base: Snapshot, address: Int) -> u8 {
  @draft.byte_at(base.pages, address)
}
