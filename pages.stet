// The arena's bytes. Only a chunk that has been written to has a page, and the rest hold zeros.

import sorted { SortedMap }

import ./runs { Run }
import ./sizes { chunk_size }

type Page = List<u8> where it.size == chunk_size

// The bytes as the last meeting left them. The map is sorted so that a long run's pages are found
// without visiting each of its chunks. A page is frozen so that a copy of the map doesn't copy it.
pub type Pages { by_chunk: SortedMap<Int, Frozen<Page>> = SortedMap.new() }

// One task's changes to the pages. A chunk with no page here has been cleared.
pub type Draft { by_chunk: SortedMap<Int, Page?> = SortedMap.new() }

pub fn Pages.new() -> Pages { Pages {} }

// Moves a draft's pages in, without copying them.
pub fn Pages.merge(edit self, take draft: Draft) {
  while draft.by_chunk.pop_last() is some(change) {
    if take change.value is some(page) {
      _ = @by_chunk.put(change.key, Frozen.of(page))
    } else {
      _ = @by_chunk.remove(change.key)
    }
  }
}

// Gives back the memory of these chunks.
pub fn Pages.discard(edit self, run: Run) { remove_run(edit @by_chunk, run) }

pub fn Draft.new() -> Draft { Draft {} }

// Returns the bytes from `start` on, as `base` has them once this draft's changes are made.
pub fn Draft.read(self, base: Pages, start: Size, length: Size) -> List<u8> {
  var bytes = List.filled(length, u8(0)), done = 0
  while done < length {
    (chunk, from, count) = first_piece(start + done, length - done)
    if @page(base, chunk) is some(page) {
      bytes[done..done + count].copy_from(page[from..from + count])
    }

    done += count
  }

  bytes
}

pub fn Draft.write(edit self, base: Pages, start: Size, bytes: [u8]) {
  var done = 0
  while done < bytes.size {
    (chunk, from, count) = first_piece(start + done, bytes.size - done)
    piece = bytes[done..done + count]
    @edit_page(base, chunk, (edit page) => page[from..from + count].copy_from(piece))
    done += count
  }
}

// Fills a block with zeros, and makes no page for a chunk that has none.
pub fn Draft.clear(edit self, base: Pages, offset: Size, size: Size) {
  chunk = offset / chunk_size
  if size >= chunk_size {
    @clear_chunks(base, Run { start: chunk, end: chunk + size / chunk_size })
  } else if @page(base, chunk) is not none {
    from = offset % chunk_size
    @edit_page(base, chunk, (edit page) => page[from..from + size].fill(0))
  }
}

// Of a range of bytes, the part in its first chunk: that chunk, where it starts there, and its
// size.
fn first_piece(start: Size, length: Size) -> (Int, Int, Int) {
  from = start % chunk_size
  (start / chunk_size, from, min(length, chunk_size - from))
}

fn Draft.page(self, base: Pages, chunk: Int) -> [u8]? {
  if @by_chunk.get(chunk) is some(changed) { return (try changed)[..] }
  (try base.by_chunk.get(chunk)).value[..]
}

// The first change to a chunk copies its page, as other tasks may be reading that.
fn Draft.edit_page(edit self, base: Pages, chunk: Int, change: fn(edit [u8])) {
  if edit @by_chunk.get(chunk) is some(some(page)) {
    change(edit page[..])
    return
  }

  var page: Page = if @page(base, chunk) is some(earlier) {
    copy earlier
  } else {
    List.filled(chunk_size, u8(0))
  }

  change(edit page[..])
  _ = @by_chunk.put(chunk, page)
}

fn Draft.clear_chunks(edit self, base: Pages, run: Run) {
  remove_run(edit @by_chunk, run)
  for chunk in chunks_in(base.by_chunk, run) { _ = @by_chunk.put(chunk, none) }
}

// The map's own `remove_range` takes time for the whole map, which adds up over many short runs.
fn remove_run<V: Owned>(edit by_chunk: SortedMap<Int, V>, run: Run) {
  for chunk in chunks_in(by_chunk, run) { _ = by_chunk.remove(chunk) }
}

fn chunks_in<V: Owned>(by_chunk: SortedMap<Int, V>, run: Run) -> List<Int> {
  by_chunk.iter().at_least(run.start).less_than(run.end).map((chunk, _) => chunk)
}
