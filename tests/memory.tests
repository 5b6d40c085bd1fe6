// The bookkeeping grows with the arena and with the tasks, and not with their product.

import sameplace { Allocator, chunk_size }
import tasks { Limits }

test "tasks that take turns to fill the arena with large blocks don't each keep room for them" {
  tasks.isolated(limits: Limits { memory: 1 << 20 }, () => {
    var allocator = Allocator.new(4096, 64)
    for id in 0..64 {
      expect allocator.task(id).allocate(4096 * chunk_size) fails :out_of_chunks
      _ = allocator.meet()

      blocks = List.filled_by(2048, _ => allocator.task(id).allocate(2 * chunk_size))
      for block in blocks { allocator.task(id).free(block) }
    }
  })
}

const chunk_count = 2048
const task_count = 64

// Each task in turn gets the whole arena, and fills it. Then that task, or the next, frees it all.
fn take_turns_to_fill(size: Size, frees_own: Bool, all_keep_asking: Bool) {
  var allocator = Allocator.new(chunk_count, task_count)
  for id in 0..task_count {
    for asker in 0..task_count {
      if asker != id and not all_keep_asking { continue }
      block = allocator.task(asker).allocate(chunk_count * chunk_size) catch _ { continue }
      allocator.task(asker).free(block)
    }

    _ = allocator.meet()
    var blocks = List<Int>()
    loop {
      blocks.push(allocator.task(id).allocate(size) catch _ { break })
    }

    expect allocator.task(id).spare_chunks() * chunk_size < size and blocks.size >= chunk_count / 3

    freer = if frees_own { id } else { (id + 1) % task_count }
    for block in blocks { allocator.task(freer).free(block) }
  }
}

test "whatever the tasks fill the arena with in turn, they keep tables for only a few arenas" {
  size = each(chunk_size / 2, chunk_size, 2 * chunk_size, 3 * chunk_size)
  frees_own = each(true, false)
  all_keep_asking = each(false, true)

  // A table may be four times as large as its task needs, and twice that while it grows.
  per_chunk = if size <= chunk_size { 640 } else { 32 }
  limits = Limits { memory: task_count * 8000 + 8 * chunk_count * per_chunk }
  tasks.isolated(limits, () => take_turns_to_fill(size, frees_own, all_keep_asking))
}

// The bytes take memory only for chunks that have been written to, and only while those are in use.

test "a block takes no memory for the chunks that are only made, read or given empty writes" {
  tasks.isolated(limits: Limits { memory: 2 << 20 }, () => {
    var allocator = Allocator.new(4096, 2, holds_bytes: true)
    block = allocator.task(0).allocate(1024 * chunk_size)
    small = List.filled_by(1024, _ => allocator.task(0).allocate(chunk_size / 2))
    allocator.task(0).write(block, 77 * chunk_size, "x")
    _ = allocator.meet()

    for id in 0..2 {
      for at, offset in small {
        expect allocator.task(id).read(block, at * chunk_size + 1, 1) == [0]
        expect allocator.task(id).read(offset, 0, 1) == [0]
        allocator.task(id).write(offset, 0, "")
      }
    }

    _ = allocator.meet()
  })
}

const written_size = 16 << 20

// There's room for the written bytes once, and not twice.
const room_for_one = Limits { memory: written_size * 3 / 2 }

// Task 0 writes to every chunk of `written_size` bytes, in blocks of this size.
fn write_chunks(edit allocator: Allocator, size: Size) -> List<Int> {
  blocks = List.filled_by(written_size / size, _ => allocator.task(0).allocate(size))
  for block in blocks {
    for position in 0..size by chunk_size { allocator.task(0).write(block, position, "x") }
  }

  blocks
}

test "the meeting at which chunks hold no live block gives back their memory" {
  size = each(chunk_size / 2, chunk_size, 4 * chunk_size)
  freer = each(0, 1)
  meets_first = each(false, true)
  tasks.isolated(limits: room_for_one, () => {
    var allocator = Allocator.new(1024, 2, holds_bytes: true)
    blocks = write_chunks(edit allocator, size)
    if meets_first { _ = allocator.meet() }
    for block in blocks { allocator.task(freer).free(block) }
    _ = allocator.meet()

    var other = Allocator.new(1024, 2, holds_bytes: true)
    _ = write_chunks(edit other, size)
    expect allocator.task(0).used_chunks() == 0
  })
}

test "the meeting after a shrink gives back the memory of the chunks that were given up" {
  meets_first = each(false, true)
  tasks.isolated(limits: room_for_one, () => {
    var allocator = Allocator.new(1024, 2, holds_bytes: true)
    block = write_chunks(edit allocator, written_size)[0]
    if meets_first { _ = allocator.meet() }
    _ = allocator.task(0).shrink(block, 1)
    _ = allocator.meet()

    var other = Allocator.new(1024, 2, holds_bytes: true)
    _ = write_chunks(edit other, written_size)
    expect allocator.task(1).read(block, 0, 1) == "x".bytes
  })
}

test "a meeting doesn't copy the chunks that nobody changed" {
  size = each(chunk_size / 2, written_size)
  tasks.isolated(limits: room_for_one, () => {
    var allocator = Allocator.new(1024, 2, holds_bytes: true)
    blocks = write_chunks(edit allocator, size)
    for _ in 0..3 {
      _ = allocator.meet()
      for id in 0..2 { allocator.task(id).write(blocks[0], id, "y") }
      for block in blocks { expect allocator.task(1).read(block, 2, 1) == [0] }
    }
  })
}
