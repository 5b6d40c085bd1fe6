// What the proofs of slabs.stet need: how the lists are linked, and where blocks can lie.

part of slabs

// The lists hold the slabs that are partly full, except that `is_linked` says so for the one at
// `changed`.
spec fn are_linked(slabs: ByChunk, heads: Heads, changed: Int, is_linked: Bool) -> Bool {
  (every class in 0..class_count {
    head = heads[class]
    head == nowhere
      or (is_member(slabs, head, class, changed, is_linked)
        and slabs.value_at(head).previous == nowhere)
  })
    and every position in 0..slabs.size {
      slab = slabs.value_at(position)
      if is_member(slabs, position, slab.class, changed, is_linked) {
        (if slab.previous == nowhere {
          heads[slab.class] == position
        } else {
          is_member(slabs, slab.previous, slab.class, changed, is_linked)
            and slabs.value_at(slab.previous).next == position
        })
          and (slab.next == nowhere
            or (is_member(slabs, slab.next, slab.class, changed, is_linked)
              and slabs.value_at(slab.next).previous == position))
      }
    }
}

spec fn is_member(
  slabs: ByChunk,
  position: Int,
  class: Int,
  changed: Int,
  is_linked: Bool,
) -> Bool {
  0 <= position < slabs.size
    and slabs.value_at(position).class == class
    and if position == changed { is_linked } else { slabs.value_at(position).is_listed() }
}

spec fn differ_only_in_links(slabs: ByChunk, others: ByChunk) -> Bool {
  slabs.size == others.size
    and every position in 0..slabs.size {
      slabs.key_at(position) == others.key_at(position)
        and slabs.value_at(position).class == others.value_at(position).class
        and identical(slabs.value_at(position).live, others.value_at(position).live)
    }
    and has_same_slots(slabs, others)
}

spec fn has_same_slots(slabs: ByChunk, others: ByChunk) -> Bool {
  every chunk: Int {
    match (slabs.get(chunk), others.get(chunk)) {
      (some(slab), some(other)) => slab.class == other.class and identical(slab.live, other.live)
      (none, none) => true
      else => false
    }
  }
}

// An unlisted slab was dropped, the last one moved into its gap, and each link to that followed it.
spec fn has_filled_gap(
  slabs: ByChunk,
  heads: Heads,
  old_slabs: ByChunk,
  old_heads: Heads,
  gap: Int,
) -> Bool {
  last = slabs.size
  0 <= gap <= last == old_slabs.size - 1
    and not old_slabs.value_at(gap).is_listed()
    and (every class in 0..class_count { heads[class] == moved(old_heads[class], last, gap) })
    and every position in 0..slabs.size {
      slab = slabs.value_at(position)
      was = old_slabs.value_at(moved(position, gap, last))
      slab.class == was.class
        and slab.live.count == was.live.count
        and if slab.is_listed() {
          slab.previous == moved(was.previous, last, gap)
            and slab.next == moved(was.next, last, gap)
        }
    }
}

proof fn filling_gap_keeps_links(
  slabs: ByChunk,
  heads: Heads,
  old_slabs: ByChunk,
  old_heads: Heads,
  gap: Int,
) {
  require are_linked(old_slabs, old_heads, nowhere, false)
  require has_filled_gap(slabs, heads, old_slabs, old_heads, gap)
  claim are_linked(slabs, heads, nowhere, false)
}

spec fn moved(position: Int, from: Int, to: Int) -> Int {
  if position == from { to } else { position }
}

pub proof fn block_is_in_its_slab(slabs: Slabs, offset: Int) {
  claim if slabs.block_at(offset) is some(size) {
    offset >= 0
      and slabs.has_slab(offset / chunk_size)
      and 0 < size <= chunk_size - offset % chunk_size
  }
}

pub proof fn blocks_are_apart(slabs: Slabs, low: Int, high: Int) {
  require low < high and slabs.block_at(high) is not none
  claim if slabs.block_at(low) is some(size) { low + size <= high }
}

// Returns the offset of a live block in a slab, when no slab is empty.
pub spec fn Slabs.some_block_in(self, chunk: Int) -> Int {
  opaque

  require @has_slab(chunk) and @emptied_chunks() == 0
  claim result / chunk_size == chunk and @block_at(result) is not none

  chunk * chunk_size + @by_chunk[chunk].some_block()
}

spec fn Slab.some_block(self) -> Int {
  opaque

  require @live.count > 0
  claim 0 <= result < chunk_size and block_in(@class, @live, result) is not none

  proof slots.count_is_zero_only_if_empty(@live)

  slot = range_list(0, sizes.slot_count(@class)).first_where(slot => @live.has(slot)) else never
  slot * sizes.block_size(@class)
}
