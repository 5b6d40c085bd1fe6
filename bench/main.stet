// Times the allocator. Each task does the same work, so with a core for each, the time for a call
// should hardly grow with the number of tasks.

import sameplace { Allocator, Task, chunk_size }

const gigabyte = (1 << 30) / chunk_size

type Load = one_block | batches | small_churn | large_churn

// A generator that's cheap enough not to be what's measured.
fn next_random(edit state: u64) -> Int {
  state = state *% 6_364_136_223_846_793_005 +% 1
  Int(state >> 33)
}

// Allocates and frees `pairs` blocks.
fn run_load(edit task: Task, load: Load, pairs: Int) {
  match load {
    :one_block => for _ in 0..pairs { task.free(task.allocate(48)) }
    :batches => {
      var blocks = List.filled(10_000, 0)
      for _ in 0..pairs / blocks.size {
        for edit block in blocks { block = task.allocate(48) }
        for block in blocks { task.free(block) }
      }
    }
    :small_churn => churn(edit task, pairs, live_bits: 16, size_bits: 10)
    :large_churn => churn(edit task, pairs, live_bits: 10, size_bits: 20)
  }
}

// Keeps 2^live_bits blocks of random sizes live, and replaces them in a random order.
fn churn(edit task: Task, pairs: Int, live_bits: Int, size_bits: Int) {
  var state = u64(task.id), blocks = List.filled(1 << live_bits, -1)
  for _ in 0..pairs {
    edit block = blocks[next_random(edit state) & (blocks.size - 1)]
    if block >= 0 { task.free(block) }
    block = task.allocate(next_random(edit state) & ((1 << size_bits) - 1))
  }
}

fn nanoseconds(time: Duration, count: Int) -> Text {
  (time.float_seconds() * 1e9 / F64(count)).to_fixed(1) + " ns"
}

fn time_calls(load: Load, task_count: Int, holds_bytes: Bool = false) {
  pairs = if load == :large_churn { 2_000_000 } else { 20_000_000 }
  var allocator = Allocator.new(4 * gigabyte, task_count, holds_bytes)
  var loads = List.filled(task_count, load)
  start = Clock.monotonic()
  allocator.run(edit loads, (edit task, edit own) => run_load(edit task, own, pairs))
  each_call = nanoseconds(Clock.monotonic() - start, 2 * pairs)
  Console.print("{load.name}, {task_count.with_noun("task", "tasks")}: {each_call} a call")
}

// Each task shrinks every one of its blocks of four chunks to one.
fn time_shrinks(task_count: Int) {
  rounds = 200
  var allocator = Allocator.new(4 * gigabyte, task_count)
  var batches = List.filled(task_count, List<Int>()), spent = 0s
  for _ in 0..rounds {
    allocator.run(edit batches, (edit task, edit batch) => {
      for block in batch { task.free(block) }
      batch = List.filled_by(4000, _ => task.allocate(4 * chunk_size))
    })

    start = Clock.monotonic()
    allocator.run(edit batches, (edit task, edit batch) => {
      for block in batch { _ = task.shrink(block, 1) }
    })

    spent += Clock.monotonic() - start
  }

  each_call = nanoseconds(spent, rounds * batches[0].size)
  Console.print("shrink, {task_count.with_noun("task", "tasks")}: {each_call} a call")
}

// In each round, every task frees what its neighbor allocated in the last one.
fn time_meetings(gigabytes: Int, task_count: Int, blocks_each: Int) {
  rounds = 20
  var allocator = Allocator.new(gigabytes * gigabyte, task_count)
  var batches = List.filled(task_count, List<Int>()), spent = 0s
  for _ in 0..rounds {
    allocator.run(edit batches, (edit task, edit batch) => {
      for block in batch { task.free(block) }
      batch.clear()
      for _ in 0..blocks_each { batch.push(task.allocate(48)) }
    })

    start = Clock.monotonic()
    _ = allocator.meet()
    spent += Clock.monotonic() - start
    batches.push(batches.remove(0))
  }

  held = (task_count * blocks_each).with_commas()
  Console.print(
    "{gigabytes} GiB, {task_count} tasks, {held} held frees: {spent / rounds} a meeting"
  )
}

// Every other chunk is spare, and the tasks are idle.
fn time_scattered_meetings(gigabytes: Int) {
  rounds = 20
  var allocator = Allocator.new(gigabytes * gigabyte, 4)
  for id in 0..4 {
    edit task = allocator.task(id)
    blocks = List.filled_by(task.spare_chunks() / 2, _ => task.allocate(2 * chunk_size))
    for block in blocks { _ = task.shrink(block, 1) }
  }

  start = Clock.monotonic()
  for _ in 0..rounds { _ = allocator.meet() }
  each_meeting = (Clock.monotonic() - start) / rounds
  Console.print("{gigabytes} GiB, every other chunk spare: {each_meeting} a meeting")
}

type Access = write_own | read_own | read_other | write_other

// Each task goes through 1 MiB of its own blocks, or its neighbor's, again and again.
fn time_accesses(access: Access, size: Size, task_count: Int) {
  rounds = 20
  passes = 10
  var allocator = Allocator.new(gigabyte, task_count, holds_bytes: true)
  var batches = List.filled(task_count, List<Int>()), in_calls = 0s, in_meetings = 0s
  message = List.filled(size, u8(1))
  allocator.run(edit batches, (edit task, edit batch) => {
    batch = List.filled_by((1 << 20) / size, _ => task.allocate(size))
    for block in batch { task.write(block, 0, message) }
  })

  _ = allocator.meet()
  if access is :read_other | :write_other { batches.push(batches.remove(0)) }
  for _ in 0..rounds {
    start = Clock.monotonic()
    allocator.run(edit batches, (edit task, edit batch) => {
      for _ in 0..passes {
        for block in batch {
          match access {
            :write_own | :write_other => task.write(block, 0, message)
            :read_own | :read_other => _ = task.read(block, 0, size)
          }
        }
      }
    })

    middle = Clock.monotonic()
    _ = allocator.meet()
    in_calls += middle - start
    in_meetings += Clock.monotonic() - middle
  }

  calls = rounds * passes * batches[0].size
  Console.print(
    "{access.name}, {size} bytes: {nanoseconds(in_calls, calls)} a call, and {nanoseconds(in_meetings, calls)} at the meeting"
  )
}

// In each round, every task changes one byte in each of some chunks, of many that have been
// written.
fn time_changes(written_each: Int, changed_each: Int) {
  rounds = 20
  var allocator = Allocator.new(4 * gigabyte, 4, holds_bytes: true)
  var batches = List.filled(4, List<Int>()), in_calls = 0s, in_meetings = 0s
  allocator.run(edit batches, (edit task, edit batch) => {
    batch = List.filled_by(written_each, _ => task.allocate(chunk_size))
    for block in batch { task.write(block, 0, "x") }
  })

  _ = allocator.meet()
  for _ in 0..rounds {
    start = Clock.monotonic()
    allocator.run(edit batches, (edit task, edit batch) => {
      for block in batch[..changed_each] { task.write(block, 0, "y") }
    })

    middle = Clock.monotonic()
    _ = allocator.meet()
    in_calls += middle - start
    in_meetings += Clock.monotonic() - middle
  }

  Console.print(
    "{4 * changed_each} of {4 * written_each} written chunks changed: {in_calls / rounds} a round, and {in_meetings / rounds} a meeting"
  )
}

// Allocates and frees 1 GiB again and again, over chunks that were written before the last meeting.
fn time_reuse(meets_after_freeing: Bool) {
  pairs = 1000
  size = gigabyte * chunk_size
  var allocator = Allocator.new(gigabyte, 1, holds_bytes: true)
  block = allocator.task(0).allocate(size)
  for position in 0..size by chunk_size { allocator.task(0).write(block, position, "x") }
  _ = allocator.meet()
  allocator.task(0).free(block)
  if meets_after_freeing { _ = allocator.meet() }

  edit task = allocator.task(0)
  start = Clock.monotonic()
  for _ in 0..pairs { task.free(task.allocate(size)) }
  each_pair = nanoseconds(Clock.monotonic() - start, pairs)
  when = if meets_after_freeing { "before" } else { "since" }
  Console.print("1 GiB over chunks freed {when} the last meeting: {each_pair} to allocate and free")
}

fn main() {
  for load in Load.all {
    for task_count in [1, 4] { time_calls(load, task_count) }
  }

  for task_count in [1, 4] { time_shrinks(task_count) }
  time_meetings(1, 4, 0)
  time_meetings(1, 4, 1_000_000)
  time_meetings(16, 10_000, 100)
  time_meetings(1024, 4, 0)
  for gigabytes in [1, 64] { time_scattered_meetings(gigabytes) }

  Console.print("Holding bytes:")
  for load in Load.all { time_calls(load, 4, holds_bytes: true) }
  for size in [48, 4096] {
    for access in Access.all { time_accesses(access, size, 4) }
  }

  for changed_each in [0, 1000] { time_changes(4000, changed_each) }
  for meets_after_freeing in [false, true] { time_reuse(meets_after_freeing) }
}
