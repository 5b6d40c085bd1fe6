// Makes every call that the package has, so that its release proves all that a user's could.
// test/release.sh releases it.

import sameplace { Allocator, chunk_size, first_difference }

fn main() {
  var allocator = Allocator.new(chunk_count: 16, task_count: 2, holds_bytes: true)
  var blocks = List.filled(allocator.task_count(), 0)
  allocator.run(edit blocks, (edit task, edit block) => {
    block = task.allocate(3 * chunk_size)
    task.write(block, 0, "x")
    _ = task.shrink(block, 1)
  })

  _ = allocator.meet()
  edit task = allocator.task(allocator.owner_of(blocks[1]) else panic("it's inside the arena"))
  size = task.size_at(blocks[1]) else panic("it's live")
  message = task.read(blocks[0], 0, 1).utf8_lossy()
  Console.print("{size} {task.used_chunks()} {task.spare_chunks()} {message}")
  task.free(blocks[0])

  var other = Allocator.new(chunk_count: 16, task_count: 2)
  _ = other.meet()
  _ = other.task(0).allocate(1)
  difference = first_difference([allocator.meet()], [other.meet()]) else panic("their calls differ")
  Console.print("{difference}")
}
