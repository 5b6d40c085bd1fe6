// Runs one busy, buggy program on real threads, with several thread counts and timings, and checks
// that every offset, refusal, failure and fingerprint comes out the same. Ordinary tests only get
// one thread.

import cores
import random
import sameplace { Allocator, BadFree, BadFrees, Fingerprint, Task, chunk_size, first_difference }

const task_count = 13
const rounds = 30

type Answer = block(Int) | refused | freed | bad_free

type Worker {
  choices: random.Rng,
  delays: random.Rng,  // Only this differs from run to run.
  blocks: List<Int> = [],
  answers: List<Answer> = [],
  has_failed: Bool = false,  // In the latest round.
  spun: u64 = 0,
}

data Outcome {
  answers: List<List<Answer>> = [],
  failures: List<BadFree?> = [],  // What each round's `run` failed with.
  bad_held_frees: List<BadFree> = [],
  fingerprints: List<Fingerprint> = [],
}

data Failed { why: Text }

fn Worker.work(edit self, edit task: Task) fails BadFree {
  @has_failed = false
  for _ in 0..@choices.below(4000) {
    if @delays.below(100) == 0 { @spin() }

    if @choices.below(100) < 48 and not @blocks.is_empty() {
      @free(edit task)
    } else {
      @allocate(edit task)
    }
  }
}

fn Worker.allocate(edit self, edit task: Task) {
  block = task.allocate(@choices.below(1 << @choices.below(20))) catch _ {
    @answers.push(:refused)
    return
  }

  @blocks.push(block)
  @answers.push(:block(block))
}

// Some frees are wild or will be repeated, and the task gives up after a few of the bad ones.
fn Worker.free(edit self, edit task: Task) fails BadFree {
  at = @choices.below(@blocks.size)
  offset = if @choices.below(50) == 0 {
    @blocks[at] + (@choices.choice([0, 0, 1, 16, chunk_size, -(1 << 40)]) else 0)
  } else {
    @blocks.swap_remove(at)
  }

  task.free(offset) catch bad {
    @answers.push(:bad_free)
    @has_failed = @choices.below(100) == 0
    if @has_failed { fail bad }
    return
  }

  @answers.push(:freed)
}

fn Worker.spin(edit self) {
  for _ in 0..@delays.below(10_000) { @spun ^= u64(@delays.below(1000)) }
}

fn run(timing: Int) -> Outcome {
  var allocator = Allocator.new(1500, task_count), outcome = Outcome {}
  var workers = List.filled_by(task_count, id => Worker {
    choices: random.new(id),
    delays: random.new(1000 * timing + id),
  })

  for _ in 0..rounds {
    var failure: BadFree? = none
    allocator.run(edit workers, (edit task, edit worker) => worker.work(edit task)) catch bad {
      failure = bad
    }

    if failure?.task != workers.find_where(worker => worker.has_failed) {
      fail Failed { why: "run didn't fail as the lowest task that failed did" }
    }

    outcome.failures.push(failure)
    fingerprint = allocator.meet() catch BadFrees { frees, fingerprint: completed } {
      outcome.bad_held_frees.append(frees)
      completed
    }

    outcome.fingerprints.push(fingerprint)

    // Each worker passes half of its blocks on, so many frees are of another task's.
    for id in 0..task_count {
      passed = workers[id].blocks.split_off(workers[id].blocks.size / 2)
      workers[(id + 1) % task_count].blocks.append(passed)
    }
  }

  Outcome { ..outcome, answers: workers.map(worker => worker.answers) }
}

fn main() {
  expected = run(0)
  answers = expected.answers.flatten()
  refused = answers.count(answer => answer == :refused)
  granted = answers.count(answer => answer is :block(_))
  if not 0 < refused < granted { fail Failed { why: "{refused} calls were refused" } }

  failed_rounds = expected.failures.count(failure => failure is not none)
  if not 0 < failed_rounds < rounds or expected.bad_held_frees.is_empty() {
    fail Failed { why: "the program should have bad held frees, and rounds that fail and pass" }
  }

  for threads in [8, 4, 3, 2, 1] {
    cores.at_most(threads)
    for timing in 1..=3 {
      outcome = run(10 * threads + timing)
      if first_difference(expected.fingerprints, outcome.fingerprints) is some(difference) {
        fail Failed { why: "on {threads} threads: {difference}" }
      }

      if outcome != expected {
        fail Failed { why: "on {threads} threads, an answer differed" }
      }
    }
  }

  Console.print(
    "{answers.size} answers, {refused} refusals, {failed_rounds} failed rounds and {expected.bad_held_frees.size} bad held frees were the same on every run"
  )
}
