// What a task gets when it's refused again and again. To retry a job is to stop at its first
// refusal, free all of its blocks, and start again after the meeting.

import random
import sameplace { Allocator, chunk_size }

import ./jobs { Step, blocks_of, doubling_job, is_done_within, random_job, try_job }

test "a job that frees blocks as it goes gets done in an empty arena" {
  (chunks, tasks, up_to) = each((32, 2, 16), (16_384, 64, 1024))
  var allocator = Allocator.new(chunks, tasks)
  expect is_done_within(40, edit allocator, each(0, tasks - 1), doubling_job(up_to))
}

test "a job that has worked beside another works again" {
  steady = blocks_of([2, 2, 7, 2])
  freeing = blocks_of([2, 2]) + [Step.free(0)] + blocks_of([4, 5])
  var allocator = Allocator.new(26, 2), failures_running = 0
  for _ in 0..1000 {
    expect try_job(edit allocator.task(0), steady)
    failures_running = if try_job(edit allocator.task(1), freeing) {
      0
    } else {
      failures_running + 1
    }

    expect failures_running < 40
    _ = allocator.meet()
  }
}

test "a job of many small blocks gets done soon, however many tasks are idle" {
  var allocator = Allocator.new(16_384, each(64, 1000))
  expect is_done_within(40, edit allocator, 0, blocks_of(List.filled(12_000, 1)))
}

test "a task keeps its block while another is refused in every round" {
  var allocator = Allocator.new(70, 2)
  for round in 0..100 {
    expect try_job(edit allocator.task(0), blocks_of([40])) == (round > 0)
    _ = try_job(edit allocator.task(1), doubling_job(16))
    _ = allocator.meet()
  }
}

type Pieces = Int where 1 <= it <= 12
type Scale = Int where 1 <= it <= 2000
type ManyTasks = Int where 1 <= it <= 300

fn can_do_alone(chunk_count: Int, job: [Step]) -> Bool {
  var allocator = Allocator.new(chunk_count, 1)
  try_job(edit allocator.task(0), job)
}

// A number of chunks in which a lone task can do the job, though not in one fewer.
fn tight_arena(job: [Step]) -> Int {
  var too_few = 0, enough = 1
  while not can_do_alone(enough, job) { enough *= 2 }
  while enough - too_few > 1 {
    middle = (too_few + enough) / 2
    if can_do_alone(middle, job) { enough = middle } else { too_few = middle }
  }

  enough
}

test "while the other tasks are idle, any job that a lone task could do is done in 40 meetings" (
  seed: Int,
  pieces: Pieces,
  scale: Scale,
  tasks: ManyTasks,
) {
  set_time_limit(120s)
  var rng = random.new(seed)
  job = random_job(edit rng, pieces, scale)
  chunks = tight_arena(job)
  var allocator = Allocator.new(chunks, tasks)

  // They weren't always idle, and some were refused in every round.
  others = List.filled_by(rng.below(4), _ => (rng.below(tasks), 1 + rng.below(chunks)))
  for _ in 0..rng.below(20) {
    for (id, length) in others {
      _ = try_job(edit allocator.task(id), blocks_of([length, length]))
    }

    _ = allocator.meet()
  }

  expect is_done_within(40, edit allocator, rng.below(tasks), job)
}

test "the extra starts at the second refusal with the block's length, and then doubles" {
  // So many tasks come before the last that the even split gives it nothing.
  var allocator = Allocator.new(200, 1000), spares = List<Int>()
  for _ in 0..5 {
    expect not try_job(edit allocator.task(999), blocks_of(List.filled(66, 3)))
    _ = allocator.meet()
    spares.push(allocator.task(999).spare_chunks())
  }

  // Each demand is what the task last had, and one more block.
  expect spares == [3, 6 + 3, 12 + 6, 21 + 12, 36 + 24]
}

test "the extra is kept for four rounds, so a job that's tried less often still gets done" {
  period = each(2, 3, 4)
  var allocator = Allocator.new(32, 2), is_done = false
  for round in 0..10 * period {
    if round % period == 0 and try_job(edit allocator.task(1), doubling_job(16)) { is_done = true }
    _ = allocator.meet()
  }

  expect is_done
  for _ in 0..4 { _ = allocator.meet() }
  expect allocator.task(0).spare_chunks() == 16
}

test "a request that no spare run would hold earns no extra" {
  var allocator = Allocator.new(100, 2)
  expect allocator.task(1).allocate(1) == 50 * chunk_size
  for _ in 0..4 { _ = allocator.meet() }

  // The request that's not too large is still a demand, and the other 48 chunks are split evenly.
  (length, left) = each((51, 24), (101, 49))
  for _ in 0..50 {
    expect not try_job(edit allocator.task(0), blocks_of([length]))
    _ = allocator.meet()
    expect allocator.task(1).spare_chunks() == left
  }
}

test "beside a busy task, a job gets all the other chunks in one run" {
  id = each(0, 1, 2)
  var allocator = Allocator.new(31 + 5, 3), is_done = false
  for round in 0..40 {
    expect try_job(edit allocator.task((id + 1) % 3), blocks_of([5])) or round == 0
    if try_job(edit allocator.task(id), doubling_job(16)) { is_done = true }
    _ = allocator.meet()
  }

  expect is_done
}

test "a block that's tried in every fourth round is refused once, and in every fifth, always" {
  (period, refusals) = each((4, 1), (5, 20))
  var allocator = Allocator.new(16, 2)
  for attempt in 0..20 {
    expect try_job(edit allocator.task(1), blocks_of([10])) == (attempt >= refusals)
    for _ in 0..period { _ = allocator.meet() }
  }
}

fn spares_after_meeting(edit allocator: Allocator) -> List<Int> {
  _ = allocator.meet()
  List.filled_by(allocator.task_count(), id => allocator.task(id).spare_chunks())
}

test "a task that another has left with no chunks gets one after a refusal" {
  var allocator = Allocator.new(16, 2)
  for spares in [[13, 3], [16, 0], [16, 0], [16, 0]] {
    expect not try_job(edit allocator.task(0), blocks_of([9, 9]))
    expect spares_after_meeting(edit allocator) == spares
  }

  expect not try_job(edit allocator.task(1), blocks_of([1]))
  expect spares_after_meeting(edit allocator) == [15, 1]
  expect try_job(edit allocator.task(1), blocks_of([1]))
}

test "a demand and an extra both end after four rounds with no call" {
  var allocator = Allocator.new(100, 10)
  for round, spare in [20, 42, 42, 42, 42, 10, 10] {
    if round < 2 {
      expect not try_job(edit allocator.task(9), blocks_of([12, 12]))
    }

    expect spares_after_meeting(edit allocator)[9] == spare
  }
}
