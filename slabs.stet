// One task's small blocks. A slab is a chunk that's cut into slots of one size class.
//
// Nothing is stored in the arena itself, so a program that overruns a block can't change where
// later blocks go.

import ./sizes { Class, chunk_bits, chunk_size, class_count }
import ./slots { Slots }

// A slab's position in the map of slabs.
type Position = u32

const nowhere: Position = 0xffff_ffff
const guess_count = 1024

type Slab {
  class: u8 where it < class_count,

  // Its neighbors in its class's list, while it has both a live block and a free slot.
  previous: Position = nowhere,
  next: Position = nowhere,

  live: Slots = Slots.new(),
}

pub type Slabs {
  by_chunk: Map<Int, Slab> = Map(),
  most_slabs: Int = 0,  // The map's largest size since it was last trimmed.

  // Where a chunk's slab was last found, by the low bits of its number. That spares most frees a
  // search of the map. A guess is checked before it's used, so a stale one does no harm.
  guesses: [Position; guess_count] = [nowhere; guess_count],

  // The head of each class's list. The slab that gained room last comes first.
  with_room: [Position; class_count] = [nowhere; class_count],

  // Chunks whose slabs have no live block. They're kept ready for any class, so that allocating
  // and freeing one block over and over doesn't split and join runs.
  emptied: List<Int> = [],
}

pub fn Slabs.new() -> Slabs { Slabs {} }

// The number of chunks that hold a live block.
pub fn Slabs.used_chunks(self) -> Int { @by_chunk.size - @emptied.size }

pub fn Slabs.emptied_chunks(self) -> Int { @emptied.size }

// Returns the offset of the lowest free slot in the class's first slab, or none if the class has no
// slab with room.
pub inline fn Slabs.allocate(edit self, class: Class) -> Int? {
  position = @with_room[class]
  if position == nowhere { return none }

  edit slab = @by_chunk.value_at(position)
  slot = slab.live.take_lowest()
  if slab.live.count == sizes.slot_count(class) { @unlink(position) }
  (@by_chunk.key_at(position) << chunk_bits) + slot * sizes.block_size(class)
}

// Gives a class the slab that was emptied last, if there is one, and allocates its first slot.
pub fn Slabs.reopen(edit self, class: Class) -> Int? {
  chunk = try @emptied.pop()
  position = @by_chunk.position(chunk) else panic("an emptied chunk has a slab")
  edit slab = @by_chunk.value_at(position)
  slab.class = u8(class)
  _ = slab.live.take_lowest()
  if slab.is_listed() { @link(Position(position)) }
  chunk << chunk_bits
}

// Gives a class a new slab, in a chunk that has none, and allocates its first slot.
pub fn Slabs.open(edit self, class: Class, chunk: Int) -> Int {
  if @by_chunk.put(chunk, Slab { class: u8(class) }) is not none { panic("a chunk has two slabs") }
  position = @by_chunk.size - 1
  edit slab = @by_chunk.value_at(position)
  _ = slab.live.take_lowest()
  if slab.is_listed() { @link(Position(position)) }
  @most_slabs = max(@most_slabs, @by_chunk.size)
  chunk << chunk_bits
}

// Frees the block at an offset and returns its size, or returns none if no live block starts there.
pub inline fn Slabs.free(edit self, offset: Size) -> Int? {
  position = try @find(offset >> chunk_bits)
  edit slab = @by_chunk.value_at(position)
  class = slab.class
  slot = try sizes.slot_at(class, offset % chunk_size)
  if not slab.live.contains(slot) { return none }

  was_full = slab.live.count == sizes.slot_count(class)
  slab.live.release(slot)
  if slab.live.count == 0 {
    if not was_full { @unlink(position) }
    @emptied.push(offset >> chunk_bits)
  } else if was_full {
    @link(position)
  }

  sizes.block_size(class)
}

// Returns the size of the live block that starts at an offset, if there is one.
pub fn Slabs.size_at(self, offset: Size) -> Int? {
  slab = try @by_chunk.get(offset >> chunk_bits)
  slot = try sizes.slot_at(slab.class, offset % chunk_size)
  if slab.live.contains(slot) { sizes.block_size(slab.class) } else { none }
}

// Drops a slab that has no live block, and returns its chunk.
pub fn Slabs.close_emptied(edit self) -> Int? {
  chunk = try @emptied.pop()
  position = @by_chunk.position(chunk) else panic("an emptied chunk has a slab")
  if @by_chunk.value_at(position).live.count > 0 { panic("an emptied slab has a live block") }
  @by_chunk.swap_remove(chunk)

  // The map has moved its last slab into the gap, so that slab's list has to follow it.
  if position < @by_chunk.size and @by_chunk.value_at(position).is_listed() {
    @point_neighbors_at(Position(position))
  }

  chunk
}

// Gives back the map's memory once it's far larger than the task needs. Otherwise tasks that took
// turns to fill the arena would each keep room for all of its slabs.
pub fn Slabs.trim(edit self, expected_growth: Int) {
  if @most_slabs <= 4 * (@by_chunk.size + expected_growth) { return }
  @by_chunk.shrink_to_fit()
  @emptied.shrink_to_fit()
  @most_slabs = @by_chunk.size
}

inline fn Slabs.find(edit self, chunk: Size) -> Position? {
  guess = @guesses[chunk % guess_count]
  if guess < @by_chunk.size and @by_chunk.key_at(guess) == chunk { return guess }

  position = Position(try @by_chunk.position(chunk))
  @guesses[chunk % guess_count] = position
  position
}

fn Slabs.link(edit self, position: Position) {
  edit slab = @by_chunk.value_at(position)
  slab.previous = nowhere
  slab.next = @with_room[slab.class]
  @point_neighbors_at(position)
}

fn Slabs.point_neighbors_at(edit self, position: Position) {
  (class, previous, next) = @by_chunk.value_at(position).links()
  if previous == nowhere {
    @with_room[class] = position
  } else {
    @by_chunk.value_at(previous).next = position
  }

  if next != nowhere { @by_chunk.value_at(next).previous = position }
}

fn Slabs.unlink(edit self, position: Position) {
  (class, previous, next) = @by_chunk.value_at(position).links()
  if previous == nowhere {
    @with_room[class] = next
  } else {
    @by_chunk.value_at(previous).next = next
  }

  if next != nowhere { @by_chunk.value_at(next).previous = previous }
}

fn Slab.links(self) -> (Class, Position, Position) { (@class, @previous, @next) }

fn Slab.is_listed(self) -> Bool { 0 < @live.count < sizes.slot_count(@class) }

pub spec fn Slabs.has_live_block_in(self, chunk: Int) -> Bool {
  @by_chunk.get(chunk) is some(slab) and slab.live.count > 0
}
