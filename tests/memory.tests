// The bookkeeping grows with the arena and with the tasks, and not with their product.

import sameplace { Allocator, chunk_size }
import tasks { Limits }

test "tasks that take turns to fill the arena with large blocks don't each keep room for them" {
  tasks.isolated(limits: Limits { memory: 1 << 20 }, () => {
    var allocator = Allocator.new(4096, 64)
    for id in 0..64 {
      expect allocator.task(id).allocate(4096 * chunk_size) fails :out_of_chunks
      _ = allocator.meet()

      blocks = List.filled_by(2048, _ => allocator.task(id).allocate(2 * chunk_size))
      for block in blocks { allocator.task(id).free(block) }
    }
  })
}

const chunk_count = 2048
const task_count = 64

// Each task in turn gets the whole arena, and fills it. Then that task, or the next, frees it all.
fn take_turns_to_fill(size: Size, frees_own: Bool, all_keep_asking: Bool) {
  var allocator = Allocator.new(chunk_count, task_count)
  for id in 0..task_count {
    for asker in 0..task_count {
      if asker != id and not all_keep_asking { continue }
      block = allocator.task(asker).allocate(chunk_count * chunk_size) catch _ { continue }
      allocator.task(asker).free(block)
    }

    _ = allocator.meet()
    var blocks = List<Int>()
    loop {
      blocks.push(allocator.task(id).allocate(size) catch _ { break })
    }

    expect allocator.task(id).spare_chunks() * chunk_size < size and blocks.size >= chunk_count / 3

    freer = if frees_own { id } else { (id + 1) % task_count }
    for block in blocks { allocator.task(freer).free(block) }
  }
}

test "whatever the tasks fill the arena with in turn, they keep tables for only a few arenas" {
  size = each(chunk_size / 2, chunk_size, 2 * chunk_size, 3 * chunk_size)
  frees_own = each(true, false)
  all_keep_asking = each(false, true)

  // A table may be four times as large as its task needs, and twice that while it grows.
  per_chunk = if size <= chunk_size { 640 } else { 32 }
  limits = Limits { memory: task_count * 8000 + 8 * chunk_count * per_chunk }
  tasks.isolated(limits, () => take_turns_to_fill(size, frees_own, all_keep_asking))
}
