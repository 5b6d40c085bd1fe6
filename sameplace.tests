import sim
import tasks as std_tasks { StopReport }

test "each task starts with an even part of the arena" {
  var allocator = Allocator.new(8, 3)
  for id, (start, count) in [(0, 3), (3, 3), (6, 2)] {
    expect allocator.task(id).spare_chunks() == count
    expect allocator.task(id).allocate(1) == start * chunk_size
  }
}

test "a task is refused when its own chunks run out, whatever the others have" {
  var allocator = Allocator.new(4, 2)
  edit task = allocator.task(0)
  expect task.allocate(0) == 0 and task.allocate(17) == chunk_size
  expect task.allocate(33) fails :out_of_chunks
  expect task.allocate(3 * chunk_size) fails :out_of_chunks
  expect task.allocate(4 * chunk_size + 1) fails :too_large
  expect task.allocate(1 << 56) fails :too_large
  expect task.allocate(16) == 16
}

test "a task can reuse at once what it frees itself" {
  var allocator = Allocator.new(3, 1)
  edit task = allocator.task(0)
  blocks = [task.allocate(10), task.allocate(chunk_size + 1)]
  expect task.size_at(blocks[0]) == 16 and task.size_at(blocks[1]) == 2 * chunk_size
  expect task.used_chunks() == 3 and task.spare_chunks() == 0

  for block in blocks { task.free(block) }
  expect task.used_chunks() == 0 and task.spare_chunks() == 3
  expect task.allocate(3 * chunk_size) == 0
}

test "a bad free is refused, and frees nothing" {
  var allocator = Allocator.new(8, 1)
  edit task = allocator.task(0)
  small = task.allocate(32)
  large = task.allocate(2 * chunk_size)
  freed = task.allocate(100)
  task.free(freed)

  inside = [freed, small + 16, large + 16, large + chunk_size, 7 * chunk_size]
  outside = [8 * chunk_size, -1, Int.max_value(), Int.min_value()]
  offset = each(inside[..] + outside)
  expect task.free(offset) fails BadFree { task: 0, offset }
  expect task.size_at(offset) is none
  expect task.size_at(small) == 32 and task.size_at(large) == 2 * chunk_size
}

test "a block is aligned to 16, and to any power of two up to a chunk that divides its size" {
  align = 1 << each(0..=16)
  var allocator = Allocator.new(2000, 1)
  for count in 1..=24 {
    for _ in 0..3 {
      expect allocator.task(0).allocate(count * align) % max(align, 16) == 0
    }
  }
}

test "a block that another task frees isn't reused until the meeting" {
  size = each(16, 40_000, 3 * chunk_size)
  var allocator = Allocator.new(24, 2)
  block = allocator.task(0).allocate(size)
  expect allocator.owner_of(block) == 0

  allocator.task(1).free(block)
  expect allocator.task(0).size_at(block) is not none
  expect allocator.task(0).allocate(size) != block and allocator.task(1).allocate(size) != block

  _ = allocator.meet()
  expect allocator.task(0).size_at(block) is none
}

test "held frees are returned by task, and not in the order that they happened" {
  var allocator = Allocator.new(9, 3)
  blocks = List.filled_by(4, _ => allocator.task(0).allocate(chunk_size / 2))
  for id in each([1, 2], [2, 1]) { allocator.task(id).free(blocks[2 * id - 2]) }
  _ = allocator.meet()

  // Task 2's free was applied last, so its slab is the first to be used.
  expect allocator.task(0).allocate(chunk_size / 2) == blocks[2]
  expect allocator.task(0).allocate(chunk_size / 2) == blocks[0]
}

test "a meeting reports bad frees of other tasks' blocks, and applies the good ones" {
  var allocator = Allocator.new(9, 3)
  blocks = List.filled_by(3, _ => allocator.task(0).allocate(32))
  allocator.task(2).free(blocks[0])
  allocator.task(2).free(blocks[1] + 16)
  allocator.task(2).free(blocks[2])
  allocator.task(1).free(blocks[0])

  frees: List<BadFree> = [BadFree { task: 2, offset: 0 }, BadFree { task: 2, offset: 48 }]
  expect allocator.meet() fails BadFrees { frees, .. }
  expect blocks.map(block => allocator.task(0).size_at(block)) == [none, some(32), none]
  expect allocator.meet() succeeds
}

test "bad frees are listed by owner, then by the task that made them, and then by call" {
  var allocator = Allocator.new(9, 3)
  for (id, offset) in [(0, 196_608), (2, 32), (2, 16), (1, 48)] { allocator.task(id).free(offset) }

  frees =
    [(1, 48), (2, 32), (2, 16), (0, 196_608)].map(((task, offset)) => BadFree { task, offset })
  expect allocator.meet() fails BadFrees { frees, .. }
}

test "a held free frees the new block if the owner has freed the old one and reused its offset" {
  var allocator = Allocator.new(16, 2)
  expect allocator.task(0).allocate(100) == 0
  _ = allocator.meet()

  for id in [1, 0] { allocator.task(id).free(0) }
  expect allocator.task(0).allocate(100) == 0
  expect allocator.meet() succeeds
  for id in 0..2 { expect allocator.task(id).used_chunks() == 0 }
}

test "asking for a task that doesn't exist panics" {
  id = each(2, -1)
  sim.allow_panics(1)
  expect std_tasks.isolated(() => Allocator.new(4, 2).task(id).id) fails StopReport {
    reason: :panic,
    ..,
  }
}

test "running with too few states or too many panics" {
  count = each(1, 3)
  sim.allow_panics(1)
  expect std_tasks.isolated(() => {
    var allocator = Allocator.new(4, 2), states = List.filled(count, 0)
    allocator.run(edit states, (edit task, edit state) => { state = task.id })
  }) fails StopReport { reason: :panic, .. }
}

test "no task owns an offset outside the arena" {
  allocator = Allocator.new(2, 2)
  expect allocator.owner_of(2 * chunk_size - 1) == 1
  expect allocator.owner_of(2 * chunk_size) is none and allocator.owner_of(-1) is none
}

fn Allocator.spares(self) -> List<Int> { @tasks.map(task => task.spare_chunks()) }

fn Allocator.try_allocate(edit self, id: Int, size: Size) -> Int? {
  @task(id).allocate(size) catch _ { return none }
}

test "a task that was refused has room for all that it asked for after the meeting" {
  var allocator = Allocator.new(40, 4)
  granted = List.filled_by(30 * 64, _ => allocator.try_allocate(2, 1024))
  expect granted.count(block => block is none) == 20 * 64

  for block in granted.filter_map(block => block) { allocator.task(0).free(block) }
  _ = allocator.meet()
  expect allocator.spares() == [3, 3, 32, 2]
  for _ in 0..30 * 64 { expect allocator.task(2).allocate(1024) succeeds }
}

test "demand is remembered for four rounds" {
  var allocator = Allocator.new(20, 2)
  block = allocator.task(1).allocate(10 * chunk_size)
  allocator.task(1).free(block)
  for _ in 0..4 {
    _ = allocator.meet()
    expect allocator.spares() == [5, 15]
  }

  _ = allocator.meet()
  expect allocator.spares() == [10, 10]
}

test "a chunk with one live block stays with its task, however much another wants it" {
  var allocator = Allocator.new(8, 2)
  small = allocator.task(0).allocate(1)
  large = allocator.task(0).allocate(chunk_size + 1)
  for _ in 0..6 {
    for _ in 0..20 { _ = allocator.try_allocate(1, chunk_size) }
    _ = allocator.meet()
  }

  expect [small, large, large + chunk_size].all(offset => allocator.owner_of(offset) == 0)
  expect allocator.task(0).size_at(small) == 16 and allocator.task(1).used_chunks() == 5
}

test "tasks that each keep asking for most of the arena all get their turn" {
  size = each(7, 10) * chunk_size
  var allocator = Allocator.new(10, 3), served = Set<Int>()
  for _ in 0..4 {
    for id in 0..3 {
      block = allocator.try_allocate(id, size) else continue
      allocator.task(id).free(block)
      _ = served.add(id)
    }

    _ = allocator.meet()
  }

  expect served.size == 3
}

test "with more tasks than chunks, a task that has none gets one by asking" {
  var allocator = Allocator.new(2, 5)
  expect allocator.task(4).allocate(1) fails :out_of_chunks
  _ = allocator.meet()
  expect allocator.task(4).allocate(1) succeeds
}

data Stopped { id: Int }

test "every task runs even if some fail, and the lowest one's failure is passed on" {
  var allocator = Allocator.new(4, 4), blocks = [-1; 4]
  expect allocator.run(edit blocks, (edit task, edit block) => {
    block = task.allocate(1)
    if task.id is 1 | 2 { fail Stopped { id: task.id } }
  }) fails Stopped { id: 1 }

  expect blocks == [0, chunk_size, 2 * chunk_size, 3 * chunk_size]
}

test "failures say what went wrong" {
  var allocator = Allocator.new(2, 2), messages = List<Text>()
  for size in [2 * chunk_size, 3 * chunk_size] {
    _ = allocator.task(0).allocate(size) catch refusal { messages.push("{refusal}") }
  }

  for offset in [0, 16] { allocator.task(1).free(offset) }
  _ = allocator.meet() catch bad { messages.push("{bad}") }
  expect messages == [
    "the task has no room for the block until it gets more chunks at a meeting",
    "the block is larger than the whole arena",
    "task 1 freed offset 0, where no live block starts; task 1 freed offset 16, where no live block starts",
  ]
}
