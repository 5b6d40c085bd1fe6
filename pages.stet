// The arena's bytes. Only a chunk that has been written to has a page, and the rest hold zeros.

import sorted { SortedMap }

import ./runs { Run }
import ./sizes { chunk_size }

type Page = List<u8> where it.size == chunk_size

// The bytes as the last meeting left them. The map is sorted so that a long run's pages are found
// without visiting each of its chunks. A page is frozen so that a copy of the map doesn't copy it.
pub type Pages { by_chunk: SortedMap<Int, Frozen<Page>> = SortedMap.new() }
  claim @by_chunk.is_valid()

// One task's changes to the pages. A chunk with no page here has been cleared.
pub type Draft { by_chunk: SortedMap<Int, Page?> = SortedMap.new() }
  claim @by_chunk.is_valid()

pub spec fn Pages.byte_at(self, address: Int) -> u8 {
  if @by_chunk.get(address.floor_div(chunk_size)) is some(page) {
    page.value[address.floor_mod(chunk_size)]
  } else {
    0
  }
}

// What `base` holds once this draft's changes are made.
pub spec fn Draft.byte_at(self, base: Pages, address: Int) -> u8 {
  match @by_chunk.get(address.floor_div(chunk_size)) {
    some(some(page)) => page[address.floor_mod(chunk_size)]
    some(none) => 0
    none => base.byte_at(address)
  }
}

pub spec fn Draft.has(self, chunk: Int) -> Bool { @by_chunk.has(chunk) }

pub fn Pages.new() -> Pages { Pages {} }

// Moves a draft's pages in, without copying them.
pub fn Pages.merge(edit self, take draft: Draft) {
  claim every address: Int { @byte_at(address) == (old draft).byte_at(old self, address) }

  while draft.by_chunk.pop_last() is some(change) {
    invariant every address: Int {
      draft.byte_at(self, address) == (old draft).byte_at(old self, address)
    }

    if take change.value is some(page) {
      _ = @by_chunk.put(change.key, Frozen.of(page))
    } else {
      _ = @by_chunk.remove(change.key)
    }
  }
}

// Gives back the memory of these chunks.
pub fn Pages.discard(edit self, run: Run) {
  claim every address: Int {
    @byte_at(address)
      == if run.has(address.floor_div(chunk_size)) { 0 } else { (old self).byte_at(address) }
  }

  remove_run(edit @by_chunk, run)
}

pub fn Draft.new() -> Draft { Draft {} }

// Returns the bytes from `start` on, as `base` has them once this draft's changes are made.
pub fn Draft.read(self, base: Pages, start: Size, length: Size) -> List<u8> {
  claim result.size == length
  claim every at in 0..length { result[at] == @byte_at(base, start + at) }

  var bytes = List.filled(length, u8(0)), done = 0
  while done < length {
    invariant every at in 0..length {
      bytes[at] == if at < done { @byte_at(base, start + at) } else { 0 }
    }

    (chunk, from, count) = first_piece(start + done, length - done)
    if @page(base, chunk) is some(page) {
      bytes[done..done + count].copy_from(page[from..from + count])
    }

    done += count
  }

  bytes
}

pub fn Draft.write(edit self, base: Pages, start: Size, bytes: [u8]) {
  claim @has_written(old self, base, start, bytes) and @adds_only(old self, start, bytes.size)

  var done = 0
  while done < bytes.size {
    invariant 0 <= done <= bytes.size and @has_written(old self, base, start, bytes[..done])
    invariant @adds_only(old self, start, done)

    (chunk, from, count) = first_piece(start + done, bytes.size - done)
    piece = bytes[done..done + count]
    @edit_page(base, chunk, (edit page) => page[from..from + count].copy_from(piece))
    done += count
  }
}

// Fills a block with zeros, and makes no page for a chunk that has none.
pub fn Draft.clear(edit self, base: Pages, offset: Size, size: Size) {
  claim if is_block_shaped(offset, size) { @has_cleared(old self, base, offset, size) }
  claim if size > 0 { @adds_only(old self, offset, size) }

  chunk = offset / chunk_size
  if size >= chunk_size {
    // Its bytes are just those of its chunks. Saying so spares the proof a long search.
    prove every address: Int {
      if is_block_shaped(offset, size) {
        (0 <= address - offset < size)
          == (0 <= address.floor_div(chunk_size) - chunk < size / chunk_size)
      }
    }

    @clear_chunks(base, Run { start: chunk, end: chunk + size / chunk_size })
  } else if @page(base, chunk) is not none {
    from = offset % chunk_size
    prove every address: Int {
      if is_block_shaped(offset, size) {
        (0 <= address - offset < size)
          == (address.floor_div(chunk_size) == chunk
            and 0 <= address.floor_mod(chunk_size) - from < size)
      }
    }

    @edit_page(base, chunk, (edit page) => page[from..from + size].fill(0))
  }
}

// A block is either inside one chunk, or a run of whole ones.
pub spec fn is_block_shaped(offset: Int, size: Int) -> Bool {
  offset % chunk_size + size <= chunk_size or (offset % chunk_size == 0 and size % chunk_size == 0)
}

// This has `bytes` at `start`, and every other byte is as in `before`.
pub spec fn Draft.has_written(self, before: Draft, base: Pages, start: Int, bytes: [u8]) -> Bool {
  every address: Int {
    @byte_at(base, address) == (bytes.get(address - start) else before.byte_at(base, address))
  }
}

// This has `size` zeros at `start`, and every other byte is as in `before`.
pub spec fn Draft.has_cleared(self, before: Draft, base: Pages, start: Int, size: Int) -> Bool {
  every address: Int {
    @byte_at(base, address)
      == if 0 <= address - start < size { 0 } else { before.byte_at(base, address) }
  }
}

// Any chunk that this has and `before` lacks holds one of the `size` bytes at `start`.
pub spec fn Draft.adds_only(self, before: Draft, start: Int, size: Int) -> Bool {
  every chunk: Int {
    if @has(chunk) and not before.has(chunk) { is_touched(chunk, start, size) }
  }
}

pub spec fn is_touched(chunk: Int, start: Int, size: Int) -> Bool {
  max(start, chunk * chunk_size) < min(start + size, (chunk + 1) * chunk_size)
}

// Of a range of bytes, the part in its first chunk: that chunk, where it starts there, and its
// size.
fn first_piece(start: Size, length: Size) -> (Int, Int, Int) {
  from = start % chunk_size
  (start / chunk_size, from, min(length, chunk_size - from))
}

fn Draft.page(self, base: Pages, chunk: Int) -> [u8]? {
  if @by_chunk.get(chunk) is some(changed) { return (try changed)[..] }
  (try base.by_chunk.get(chunk)).value[..]
}

// The first change to a chunk copies its page, as other tasks may be reading that.
fn Draft.edit_page(edit self, base: Pages, chunk: Int, change: fn(edit [u8])) {
  if edit @by_chunk.get(chunk) is some(some(page)) {
    change(edit page[..])
    return
  }

  var page: Page = if @page(base, chunk) is some(earlier) {
    copy earlier
  } else {
    List.filled(chunk_size, u8(0))
  }

  change(edit page[..])
  _ = @by_chunk.put(chunk, page)
}

fn Draft.clear_chunks(edit self, base: Pages, run: Run) {
  claim every chunk: Int {
    if @has(chunk) { (old self).has(chunk) or run.has(chunk) }
  }

  claim every address: Int {
    @byte_at(base, address)
      == if run.has(address.floor_div(chunk_size)) { 0 } else { (old self).byte_at(base, address) }
  }

  remove_run(edit @by_chunk, run)
  spec emptied = @by_chunk
  written = chunks_in(base.by_chunk, run)
  for at, chunk in written {
    invariant @by_chunk.is_valid() and every other: Int {
      if written[..at].has(other) {
        @by_chunk.get(other) is some(none)
      } else {
        identical(@by_chunk.get(other), emptied.get(other))
      }
    }

    _ = @by_chunk.put(chunk, none)
  }
}

// The map's own `remove_range` takes time for the whole map, which adds up over many short runs.
fn remove_run<V: Owned>(edit by_chunk: SortedMap<Int, V>, run: Run) {
  proved require by_chunk.is_valid()
  claim by_chunk.is_valid() and every chunk: Int {
    if run.has(chunk) {
      by_chunk.get(chunk) is none
    } else {
      identical(by_chunk.get(chunk), (old by_chunk).get(chunk))
    }
  }

  chunks = chunks_in(by_chunk, run)
  for at, chunk in chunks {
    invariant by_chunk.is_valid() and every other: Int {
      if chunks[..at].has(other) {
        by_chunk.get(other) is none
      } else {
        identical(by_chunk.get(other), (old by_chunk).get(other))
      }
    }

    _ = by_chunk.remove(chunk)
  }
}

fn chunks_in<V: Owned>(by_chunk: SortedMap<Int, V>, run: Run) -> List<Int> {
  proved require by_chunk.is_valid()
  claim every chunk: Int {
    result.has(chunk) == (run.has(chunk) and by_chunk.has(chunk))
  }

  by_chunk.iter().at_least(run.start).less_than(run.end).map((chunk, _) => chunk)
}
