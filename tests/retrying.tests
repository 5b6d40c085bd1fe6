// What a task gets when it's refused again and again. To retry a job is to stop at its first
// refusal, free all of its blocks, and start again after the meeting.

import sameplace { Allocator, Task, chunk_size }

// A step frees a block by its place among those that the job still has, the oldest first.
type Step = allocate(Size) | free(Size)

fn blocks_of(lengths: [Size]) -> List<Step> {
  lengths.map(length => Step.allocate(length * chunk_size))
}

// Allocates 1, 2, 4 and more chunks, and frees each block once it has the next.
fn doubling_job(up_to: Size) -> List<Step> {
  var job = blocks_of([1]), length = 2
  while length <= up_to {
    job += blocks_of([length]) + [Step.free(0)]
    length *= 2
  }

  job
}

fn try_job(edit task: Task, job: [Step]) -> Bool {
  var blocks = List<Int>(), is_done = true
  for step in job {
    match step {
      :allocate(size) => blocks.push(task.allocate(size) catch _ {
        is_done = false
        break
      })
      :free(at) => task.free(blocks.remove(at))
    }
  }

  for block in blocks { task.free(block) }
  is_done
}

fn is_done_within(meetings: Int, edit allocator: Allocator, id: Int, job: [Step]) -> Bool {
  for _ in 0..meetings {
    if try_job(edit allocator.task(id), job) { return true }
    _ = allocator.meet()
  }

  try_job(edit allocator.task(id), job)
}

test "a job that frees blocks as it goes gets done in an empty arena" {
  (chunks, tasks, up_to) = each((32, 2, 16), (16_384, 64, 1024))
  var allocator = Allocator.new(chunks, tasks)
  expect is_done_within(40, edit allocator, each(0, tasks - 1), doubling_job(up_to))
}

test "a job that has worked beside another works again" {
  steady = blocks_of([2, 2, 7, 2])
  freeing = blocks_of([2, 2]) + [Step.free(0)] + blocks_of([4, 5])
  var allocator = Allocator.new(26, 2), failures_running = 0
  for _ in 0..1000 {
    expect try_job(edit allocator.task(0), steady)
    failures_running = if try_job(edit allocator.task(1), freeing) {
      0
    } else {
      failures_running + 1
    }

    expect failures_running < 40
    _ = allocator.meet()
  }
}

test "a job of many small blocks gets done soon, however many tasks are idle" {
  var allocator = Allocator.new(16_384, each(64, 1000))
  expect is_done_within(40, edit allocator, 0, blocks_of(List.filled(12_000, 1)))
}

test "a task keeps its block while another is refused in every round" {
  var allocator = Allocator.new(70, 2)
  for round in 0..100 {
    expect try_job(edit allocator.task(0), blocks_of([40])) == (round > 0)
    _ = try_job(edit allocator.task(1), doubling_job(16))
    _ = allocator.meet()
  }
}
