// The bookkeeping grows with the arena and with the tasks, and not with their product.

import sameplace { Allocator, chunk_size }
import tasks { Limits }

test "tasks that take turns to fill the arena with large blocks don't each keep room for them" {
  tasks.isolated(limits: Limits { memory: 1 << 20 }, () => {
    var allocator = Allocator.new(4096, 64)
    for id in 0..64 {
      expect allocator.task(id).allocate(4096 * chunk_size) fails :out_of_chunks
      _ = allocator.meet()

      blocks = List.filled_by(2048, _ => allocator.task(id).allocate(2 * chunk_size))
      for block in blocks { allocator.task(id).free(block) }
    }
  })
}
