import random

test "a draft hides its changes from the pages until it's merged" {
  var pages = Pages.new(), draft = Draft.new()
  draft.write(pages, chunk_size - 2, "abcd")
  expect draft.read(pages, chunk_size - 3, 6) == "\0abcd\0".bytes
  expect Draft.new().read(pages, chunk_size - 2, 4) == [0, 0, 0, 0]

  pages.merge(draft)
  expect Draft.new().read(pages, chunk_size - 2, 4) == "abcd".bytes
}

test "only writing a byte makes a page" {
  var pages = Pages.new(), draft = Draft.new()
  draft.write(pages, 5, "")
  draft.clear(pages, 16, 16)
  draft.clear(pages, chunk_size, 1 << 40)
  expect draft.by_chunk.is_empty()

  draft.write(pages, 3 * chunk_size - 1, "x")
  pages.merge(draft)
  expect pages.by_chunk.keys() == [2]
}

test "clearing or discarding whole chunks gives back their pages, and no others" {
  var pages = Pages.new(), draft = Draft.new()
  for chunk in 0..6 { draft.write(pages, chunk * chunk_size, "x") }
  pages.merge(replace(edit draft, Draft.new()))

  draft.clear(pages, chunk_size, 2 * chunk_size)
  pages.merge(draft)
  pages.discard(Run { start: 4, end: 5 })
  expect pages.by_chunk.keys() == [0, 3, 5]
}

type Step = write | clear_part | clear_chunks | merge | discard

test "pages and a draft agree with two plain lists" (steps: List<Step>, seed: Int) {
  arena = 4 * chunk_size
  var pages = Pages.new(), draft = Draft.new(), rng = random.new(seed)
  var merged = List.filled(arena, u8(0)), latest = List.filled(arena, u8(0))
  for step in steps {
    chunk = rng.below(4)
    run = Run { start: chunk, end: chunk + 1 + rng.below(4 - chunk) }
    start = chunk * chunk_size + (rng.choice([0, 16, chunk_size - 32, chunk_size - 16]) else 0)
    match step {
      :write => {
        length = min(rng.choice([0, 1, 16, 40, 2 * chunk_size]) else 0, arena - start)
        var bytes = List.filled(length, u8(rng.below(256)))
        for at in 0..min(length, 40) { bytes[at] = u8(rng.below(256)) }
        draft.write(pages, start, bytes)
        latest[start..start + length].copy_from(bytes)
      }
      :clear_part => {
        draft.clear(pages, start, 16)
        latest[start..start + 16].fill(0)
      }
      :clear_chunks => {
        draft.clear(pages, run.start * chunk_size, run.length() * chunk_size)
        latest[run.start * chunk_size..run.end * chunk_size].fill(0)
      }
      :merge | :discard => {
        pages.merge(replace(edit draft, Draft.new()))
        if step == :discard {
          pages.discard(run)
          latest[run.start * chunk_size..run.end * chunk_size].fill(0)
        }

        merged = latest
      }
    }

    expect draft.read(pages, start, arena - start) == latest[start..]
    expect draft.read(pages, 0, start) == latest[..start]
    expect Draft.new().read(pages, 0, arena) == merged
  }
}
