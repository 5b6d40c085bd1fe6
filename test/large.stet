// Runs the optimized allocator at sizes that ordinary tests don't reach.

import sameplace { Allocator, DroppedWrites, Task, chunk_size }

import ../tests/jobs { Step, blocks_of, doubling_job, is_done_within }

data Failed { why: Text }

fn insist(holds: Bool, why: Str) {
  if not holds { fail Failed { why } }
}

fn fill(edit task: Task, size: Size, edit blocks: List<Int>) {
  loop {
    blocks.push(task.allocate(size) catch _ { return })
  }
}

// Every task fills its supply, and its neighbor frees it all.
fn fill_and_free(chunk_count: Int, task_count: Int, size: Size) {
  var allocator = Allocator.new(chunk_count, task_count)
  var batches = List.filled(task_count, List<Int>())
  allocator.run(edit batches, (edit task, edit batch) => fill(edit task, size, edit batch))

  var next = 0
  for batch in batches {
    for block in batch {
      insist(block == next, "the blocks tile the arena")
      next += size
    }
  }

  insist(next == chunk_count * chunk_size, "the whole arena is used")
  _ = allocator.meet()

  // Freeing every other block first leaves as many holes as there can be.
  batches.push(batches.remove(0))
  for parity in 0..2 {
    allocator.run(edit batches, (edit task, edit batch) => {
      for at in parity..batch.size by 2 { task.free(batch[at]) }
    })

    _ = allocator.meet()
  }

  // The refusal is what gets the task the whole arena at the next meeting.
  _ = allocator.task(0).allocate(next) catch _ {}
  _ = allocator.meet()
  insist(allocator.task(0).allocate(next) == 0, "the arena is in one piece again")
}

// Every task fills its supply with blocks that hold their own offsets, and its neighbor checks them
// and writes to them. Then the owner checks that, and replaces each block with a new one.
fn pass_bytes(chunk_count: Int, task_count: Int, size: Size) {
  var allocator = Allocator.new(chunk_count, task_count, holds_bytes: true)
  var batches = List.filled(task_count, List<Int>())
  allocator.run(edit batches, (edit task, edit batch) => {
    fill(edit task, size, edit batch)
    for block in batch { task.write(block, size - 8, u64(block).le_bytes()) }
  })

  insist(batches.sum(batch => batch.size) * size == chunk_count * chunk_size, "the arena is full")
  _ = allocator.meet()
  batches.push(batches.remove(0))
  allocator.run(edit batches, (edit task, edit batch) => {
    for block in batch {
      insist(task.read(block, size - 8, 8).le64(0) == u64(block), "a neighbor's bytes are seen")
      task.write(block, size - 8, (~u64(block)).le_bytes())
    }
  })

  _ = allocator.meet()
  batches.insert(0, batches.remove(task_count - 1))
  allocator.run(edit batches, (edit task, edit batch) => {
    for block in batch {
      insist(task.read(block, size - 8, 8).le64(0) == ~u64(block), "a held write is made")
      task.free(block)
      insist(task.allocate(size) == block, "the only hole is reused")
      insist(task.read(block, size - 8, 8).le64(0) == 0, "a new block holds zeros")
    }
  })

  _ = allocator.meet()
}

// Every task fills its supply with blocks, and its neighbor writes across the end of each one's
// first chunk. Meanwhile the owner shrinks each to that chunk, and fills what they gave up.
fn shrink_and_refill(chunk_count: Int, task_count: Int, size: Size) {
  var allocator = Allocator.new(chunk_count, task_count, holds_bytes: true)
  var batches = List.filled(task_count, List<Int>())
  allocator.run(edit batches, (edit task, edit batch) => fill(edit task, size, edit batch))
  _ = allocator.meet()

  // Each chunk that's written to takes memory, so only some blocks are.
  written = batches.map(batch => copy batch.first_items(256))
  allocator.run(edit batches, (edit task, edit batch) => {
    for block in written[(task.id + 1) % task_count] { task.write(block, chunk_size - 1, "ab") }
    for block in batch {
      insist(task.shrink(block, 1) == chunk_size, "a block keeps one chunk")
    }

    for _ in batch { _ = task.allocate(size - chunk_size) }
    insist(task.spare_chunks() == 0, "all that was given up is used again")
  })

  var cut = 0
  _ = allocator.meet() catch DroppedWrites { writes, .. } { cut = writes.size }
  insist(cut == written.sum(blocks => blocks.size), "each write is reported")
  for block in written.flatten() {
    insist(allocator.task(0).read(block, chunk_size - 1, 1) == "a".bytes, "its start is made")
    insist(allocator.task(0).read(block + chunk_size, 0, 1) == [0], "its end reaches no block")
  }
}

// The last task retries the job, while the others are idle.
fn retry(chunk_count: Int, task_count: Int, job: [Step]) {
  var allocator = Allocator.new(chunk_count, task_count)
  is_done = is_done_within(40, edit allocator, task_count - 1, job)
  insist(is_done, "a job that a lone task could do is done within 40 meetings")
}

fn main() {
  fill_and_free(chunk_count: 1 << 12, task_count: 4, size: 16)  // 256 MiB in 17 million blocks
  fill_and_free(chunk_count: 1 << 20, task_count: 4, size: 2 * chunk_size)  // 64 GiB
  fill_and_free(chunk_count: 1 << 14, task_count: 1 << 14, size: 1024)  // A chunk for each task
  fill_and_free(chunk_count: 1 << 24, task_count: 4, size: 1 << 30)  // 1 TiB

  pass_bytes(chunk_count: 1 << 10, task_count: 4, size: 16)          // 64 MiB in 4 million blocks
  pass_bytes(chunk_count: 1 << 12, task_count: 1 << 12, size: 1024)  // A chunk for each task
  pass_bytes(chunk_count: 1 << 24, task_count: 4, size: 1 << 30)     // 1 TiB

  shrink_and_refill(chunk_count: 1 << 20, task_count: 4, size: 4 * chunk_size)  // 262,144 blocks
  shrink_and_refill(chunk_count: 1 << 24, task_count: 4, size: 1 << 38)  // 1 TiB in four blocks

  // Each job needs every chunk.
  retry(1 << 20, task_count: 1 << 14, blocks_of(List.filled(1 << 20, 1)))
  retry((1 << 24) - 1, task_count: 1 << 14, doubling_job(up_to: 1 << 23))
}
