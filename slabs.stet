// One task's small blocks. A slab is a chunk that's cut into slots of one size class.
//
// Nothing is stored in the arena itself, so a program that overruns a block can't change where
// later blocks go.

part proofs/slabs

import ./sizes { Class, InChunk, chunk_bits, chunk_size, class_count }
import ./slots { Slots }

// A slab's position in the map of slabs.
type Position = u32

const nowhere: Position = 0xffff_ffff
const guess_count = 1024

type Slab {
  class: u8 where it < class_count,

  // Its neighbors in its class's list, while it has both a live block and a free slot.
  previous: Position = nowhere,
  next: Position = nowhere,

  live: Slots = Slots.new(),
}
  claim @live.count <= sizes.slot_count(@class)
  claim every slot: Int {
    if @live.has(slot) { slot < sizes.slot_count(@class) }
  }

type ByChunk = Map<Int, Slab>
type Heads = [Position; class_count]

pub type Slabs {
  by_chunk: ByChunk = Map(),
  most_slabs: Int = 0,  // The map's largest size since it was last trimmed.

  // Where a chunk's slab was last found, by the low bits of its number. That spares most frees a
  // search of the map. A guess is checked before it's used, so a stale one does no harm.
  guesses: [Position; guess_count] = [nowhere; guess_count],

  // The head of each class's list. The slab that gained room last comes first.
  with_room: Heads = [nowhere; class_count],

  // Chunks whose slabs have no live block. They're kept ready for any class, so that allocating
  // and freeing one block over and over doesn't split and join runs.
  emptied: List<Int> = [],
}
  claim every chunk, _ in @by_chunk { 0 <= chunk * chunk_size <= Int.max_value() }
  claim are_linked(@by_chunk, @with_room, nowhere, false)

  // `emptied` has each slab with no live block, once.
  claim every chunk in @emptied { @by_chunk.get(chunk) is some(slab) and slab.live.count == 0 }
  claim every chunk, slab in @by_chunk { slab.live.count > 0 or @emptied.has(chunk) }
  claim every later in 0..@emptied.size {
    every at in 0..later { @emptied[at] != @emptied[later] }
  }

// The size of the live block that starts at this offset, if there is one.
pub spec fn Slabs.block_at(self, offset: Int) -> Int? {
  if offset < 0 { return none }
  slab = try @by_chunk.get(offset / chunk_size)
  block_in(slab.class, slab.live, offset % chunk_size)
}

pub spec fn Slabs.has_slab(self, chunk: Int) -> Bool { @by_chunk.has(chunk) }

pub spec fn Slabs.has_same_chunks_as(self, other: Slabs) -> Bool {
  every chunk: Int { @has_slab(chunk) == other.has_slab(chunk) }
}

pub spec fn Slabs.has_same_blocks_as(self, other: Slabs) -> Bool {
  every offset: Int { @block_at(offset) == other.block_at(offset) }
}

// This has one block that `fewer` lacks, and all of the same others.
pub spec fn Slabs.has_one_more_than(self, fewer: Slabs, offset: Int, size: Int) -> Bool {
  fewer.block_at(offset) is none
    and @block_at(offset) == size
    and every other: Int { other == offset or @block_at(other) == fewer.block_at(other) }
}

pub fn Slabs.new() -> Slabs {
  claim every chunk: Int { not result.has_slab(chunk) }

  Slabs {}
}

// The number of chunks that hold a live block.
pub fn Slabs.used_chunks(self) -> Int { @by_chunk.size - @emptied.size }

pub fn Slabs.emptied_chunks(self) -> Int { @emptied.size }

// Returns the offset of the lowest free slot in the class's first slab, or none if the class has no
// slab with room.
pub inline fn Slabs.allocate(edit self, class: Class) -> Int? {
  claim @has_same_chunks_as(old self)
  claim if result is some(offset) {
    @has_one_more_than(old self, offset, sizes.block_size(class))
  } else {
    identical(self, old self)
  }

  position = @with_room[class]
  if position == nowhere { return none }

  edit slab = @by_chunk.value_at(position)
  byte = slab.allocate()
  if slab.live.count == sizes.slot_count(class) {
    unlink(edit @by_chunk, edit @with_room, position)
  }

  (@by_chunk.key_at(position) << chunk_bits) + byte
}

// Gives a class the slab that was emptied last, if there is one, and allocates its first slot.
pub fn Slabs.reopen(edit self, class: Class) -> Int? {
  claim @has_same_chunks_as(old self)
  claim if result is some(offset) {
    @has_one_more_than(old self, offset, sizes.block_size(class))
  } else {
    identical(self, old self) and @emptied_chunks() == 0
  }

  chunk = try @emptied.pop()
  position = @by_chunk.position(chunk) else panic("an emptied chunk has a slab")
  edit slab = @by_chunk.value_at(position)
  proof slots.count_is_zero_only_if_empty(slab.live)
  slab.class = u8(class)
  byte = slab.allocate()
  if slab.is_listed() { link(edit @by_chunk, edit @with_room, Position(position)) }
  (chunk << chunk_bits) + byte
}

// Gives a class a new slab, in a chunk that has none, and allocates its first slot.
pub fn Slabs.open(edit self, class: Class, chunk: Size) -> Int {
  claim every other: Int {
    @has_slab(other) == ((old self).has_slab(other) or other == chunk)
  }

  claim @has_one_more_than(old self, result, sizes.block_size(class))

  if @by_chunk.put(chunk, Slab { class: u8(class) }) is not none { panic("a chunk has two slabs") }
  position = @by_chunk.size - 1
  edit slab = @by_chunk.value_at(position)
  byte = slab.allocate()
  if slab.is_listed() { link(edit @by_chunk, edit @with_room, Position(position)) }
  @most_slabs = max(@most_slabs, @by_chunk.size)
  (chunk << chunk_bits) + byte
}

// Frees the block at an offset and returns its size, or returns none if no live block starts there.
pub inline fn Slabs.free(edit self, offset: Size) -> Int? {
  claim @has_same_chunks_as(old self)
  claim result == (old self).block_at(offset)
  claim if result is some(size) {
    (old self).has_one_more_than(self, offset, size)
  } else {
    @has_same_blocks_as(old self)
  }

  position = try @find(offset >> chunk_bits)
  edit slab = @by_chunk.value_at(position)
  class = slab.class
  was_full = slab.live.count == sizes.slot_count(class)
  if not slab.free(offset % chunk_size) { return none }

  if slab.live.count == 0 {
    if not was_full { unlink(edit @by_chunk, edit @with_room, position) }
    @emptied.push(offset >> chunk_bits)
  } else if was_full {
    link(edit @by_chunk, edit @with_room, position)
  }

  sizes.block_size(class)
}

// Returns the size of the live block that starts at an offset, if there is one.
pub fn Slabs.size_at(self, offset: Int) -> Int? {
  claim result == @block_at(offset)

  if offset < 0 { return none }
  slab = try @by_chunk.get(offset >> chunk_bits)
  size_in(slab.class, slab.live, offset % chunk_size)
}

// A copy of which blocks a slab has, for other tasks to look at.
pub type SlabBlocks { class: Class, live: Slots }

// Returns none for an emptied slab, so that no copy of it outlives it.
pub fn Slabs.blocks_in(self, chunk: Int) -> SlabBlocks? {
  slab = try @by_chunk.get(chunk)
  if slab.live.count == 0 { return none }
  SlabBlocks { class: slab.class, live: slab.live }
}

pub spec fn SlabBlocks.block_at(self, byte: Int) -> Int? { block_in(@class, @live, byte) }

pub fn SlabBlocks.size_at(self, byte: InChunk) -> Int? {
  claim result == @block_at(byte)

  size_in(@class, @live, byte)
}

fn size_in(class: Class, live: Slots, byte: InChunk) -> Int? {
  slot = try sizes.slot_at(class, byte)
  if live.contains(slot) { sizes.block_size(class) } else { none }
}

// Drops a slab that has no live block, and returns its chunk.
pub fn Slabs.close_emptied(edit self) -> Int? {
  claim @has_same_blocks_as(old self)
  claim if result is some(chunk) { (old self).has_slab(chunk) } else { @emptied_chunks() == 0 }
  claim every chunk: Int {
    @has_slab(chunk) == ((old self).has_slab(chunk) and result != chunk)
  }

  chunk = try @emptied.pop()
  position = @by_chunk.position(chunk) else panic("an emptied chunk has a slab")
  if @by_chunk.value_at(position).live.count > 0 { panic("an emptied slab has a live block") }
  @by_chunk.swap_remove(chunk)

  // The map has moved its last slab into the gap, so that slab's list has to follow it.
  if position < @by_chunk.size and @by_chunk.value_at(position).is_listed() {
    point_neighbors_at(edit @by_chunk, edit @with_room, Position(position))
  }

  // Without these steps, the search is too long to end in every program that imports the package.
  prove has_filled_gap(@by_chunk, @with_room, old @by_chunk, old @with_room, position)
  proof filling_gap_keeps_links(@by_chunk, @with_room, old @by_chunk, old @with_room, position)
  chunk
}

// Gives back the map's memory once it's far larger than the task needs. Otherwise tasks that took
// turns to fill the arena would each keep room for all of its slabs.
pub fn Slabs.trim(edit self, expected_growth: Int) {
  claim @has_same_chunks_as(old self) and @has_same_blocks_as(old self)
  claim @emptied_chunks() == (old self).emptied_chunks()

  if @most_slabs <= 4 * (@by_chunk.size + expected_growth) { return }
  @by_chunk.shrink_to_fit()
  @emptied.shrink_to_fit()
  @most_slabs = @by_chunk.size
}

inline fn Slabs.find(edit self, chunk: Size) -> Position? {
  guess = @guesses[chunk % guess_count]
  if guess < @by_chunk.size and @by_chunk.key_at(guess) == chunk { return guess }

  position = Position(try @by_chunk.position(chunk))
  @guesses[chunk % guess_count] = position
  position
}

// These three take fields and not `self`, as they're called while the lists are out of date.

fn link(edit slabs: ByChunk, edit heads: Heads, position: Position) {
  proved require are_linked(slabs, heads, position, is_linked: false)
  claim are_linked(slabs, heads, position, is_linked: true)
  claim differ_only_in_links(slabs, old slabs)

  edit slab = slabs.value_at(position)
  slab.previous = nowhere
  slab.next = heads[slab.class]
  point_neighbors_at(edit slabs, edit heads, position)
}

fn point_neighbors_at(edit slabs: ByChunk, edit heads: Heads, position: Position) {
  claim differ_only_in_links(slabs, old slabs)

  (class, previous, next) = slabs.value_at(position).links()
  if previous == nowhere {
    heads[class] = position
  } else {
    slabs.value_at(previous).next = position
  }

  if next != nowhere { slabs.value_at(next).previous = position }
}

fn unlink(edit slabs: ByChunk, edit heads: Heads, position: Position) {
  proved require are_linked(slabs, heads, position, is_linked: true)
  claim are_linked(slabs, heads, position, is_linked: false)
  claim differ_only_in_links(slabs, old slabs)

  (class, previous, next) = slabs.value_at(position).links()
  if previous == nowhere { heads[class] = next } else { slabs.value_at(previous).next = next }
  if next != nowhere { slabs.value_at(next).previous = previous }
}

// Takes the lowest free slot, and returns the byte of the chunk at which it starts.
inline fn Slab.allocate(edit self) -> Int {
  proved require @live.count < sizes.slot_count(@class)
  claim @class == old @class and @previous == old @previous and @next == old @next
  claim @live.count == old @live.count + 1
  claim 0 <= result < chunk_size and block_in(@class, old @live, result) is none
  claim every byte in 0..chunk_size {
    block_in(@class, @live, byte)
      == if byte == result {
        some(sizes.block_size(@class))
      } else {
        block_in(@class, old @live, byte)
      }
  }

  @live.take_lowest() * sizes.block_size(@class)
}

// Frees the block that starts at this byte of the chunk, and returns false if none does.
inline fn Slab.free(edit self, byte: InChunk) -> Bool {
  claim @class == old @class and @previous == old @previous and @next == old @next
  claim block_in(@class, old @live, byte)
    == if result { some(sizes.block_size(@class)) } else { none }
  claim if result { @live.count == old @live.count - 1 } else { identical(self, old self) }
  claim every other in 0..chunk_size {
    block_in(@class, @live, other)
      == if other == byte { none } else { block_in(@class, old @live, other) }
  }

  slot = sizes.slot_at(@class, byte) else return false
  if not @live.contains(slot) { return false }
  @live.release(slot)
  true
}

spec fn block_in(class: Class, live: Slots, byte: Int) -> Int? {
  opaque

  claim if live.count == 0 { result is none } by { slots.count_is_zero_only_if_empty(live) }

  size = sizes.block_size(class)
  if byte % size == 0 and live.has(byte / size) { size } else { none }
}

fn Slab.links(self) -> (Class, Position, Position) { (@class, @previous, @next) }

fn Slab.is_listed(self) -> Bool { 0 < @live.count < sizes.slot_count(@class) }
