// Jobs for the tests to try. This isn't a .tests file because test/large.stet uses it too.

import random
import sameplace { Allocator, Task, chunk_size }

// A step frees a block by its place among those that the job still has, the oldest first.
pub type Step = allocate(Size) | free(Size)

// A job that needs blocks of these numbers of chunks, all at once.
pub fn blocks_of(lengths: [Size]) -> List<Step> {
  lengths.map(length => Step.allocate(length * chunk_size))
}

// Allocates 1, 2, 4 and more chunks, and frees each block once it has the next.
pub fn doubling_job(up_to: Size) -> List<Step> {
  var job = blocks_of([1]), length = 2
  while length <= up_to {
    job += blocks_of([length]) + [Step.free(0)]
    length *= 2
  }

  job
}

// Each piece is a small block, one of up to `8 * scale` chunks, or up to `scale` of one size, and
// may then free some.
pub fn random_job(edit rng: random.Rng, pieces: Size, scale: Int) -> List<Step> {
  var job = List<Step>(), live = 0
  for _ in 0..pieces {
    (count, size) = match rng.below(6) {
      0 => (1, rng.below(chunk_size))
      1 => (1 + rng.below(min(scale, 100)), chunk_size / 2 + rng.below(2 * chunk_size))
      else => (1, rng.below(8 * scale * chunk_size))
    }

    job.grow_by(count, :allocate(size))
    live += count
    while live > 0 and rng.below(3) == 0 {
      job.push(:free(rng.below(live)))
      live -= 1
    }
  }

  job
}

// Stops at the first refusal, and frees all of the job's blocks. Returns whether it got to the end.
pub fn try_job(edit task: Task, job: [Step]) -> Bool {
  var blocks = List<Int>(), is_done = true
  for step in job {
    match step {
      :allocate(size) => blocks.push(task.allocate(size) catch _ {
        is_done = false
        break
      })
      :free(at) => task.free(blocks.remove(at))
    }
  }

  for block in blocks { task.free(block) }
  is_done
}

// Tries the job now, and again after each of that many meetings, while the other tasks are idle.
pub fn is_done_within(meetings: Int, edit allocator: Allocator, id: Int, job: [Step]) -> Bool {
  for _ in 0..meetings {
    if try_job(edit allocator.task(id), job) { return true }
    _ = allocator.meet()
  }

  try_job(edit allocator.task(id), job)
}
