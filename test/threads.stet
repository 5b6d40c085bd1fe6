// Runs one busy program on real threads, with several thread counts and timings, and checks that
// every offset, refusal and fingerprint comes out the same. Ordinary tests only get one thread.

import cores
import random
import sameplace { Allocator, Fingerprint, Task, first_difference }

const task_count = 13
const rounds = 30

type Worker {
  choices: random.Rng,
  delays: random.Rng,  // Only this differs from run to run.
  blocks: List<Int> = [],
  answers: List<Int?> = [],
  spun: u64 = 0,
}

data Outcome { answers: List<List<Int?>>, fingerprints: List<Fingerprint> }
data Failed { why: Text }

fn Worker.work(edit self, edit task: Task) {
  for _ in 0..@choices.below(4000) {
    if @delays.below(100) == 0 { @spin() }

    if @choices.below(100) < 48 and not @blocks.is_empty() {
      task.free(@blocks.swap_remove(@choices.below(@blocks.size)))
    } else {
      block = try_allocate(edit task, @choices.below(1 << @choices.below(20)))
      if block is some(offset) { @blocks.push(offset) }
      @answers.push(block)
    }
  }
}

fn Worker.spin(edit self) {
  for _ in 0..@delays.below(10_000) { @spun ^= u64(@delays.below(1000)) }
}

fn try_allocate(edit task: Task, size: Size) -> Int? {
  task.allocate(size) catch _ { return none }
}

fn run(timing: Int) -> Outcome {
  var allocator = Allocator.new(1500, task_count), fingerprints = List<Fingerprint>()
  var workers = List.filled_by(task_count, id => Worker {
    choices: random.new(id),
    delays: random.new(1000 * timing + id),
  })

  for _ in 0..rounds {
    allocator.run(edit workers, (edit task, edit worker) => worker.work(edit task))
    fingerprints.push(allocator.meet())

    // Each worker passes half of its blocks on, so many frees are of another task's.
    for id in 0..task_count {
      passed = workers[id].blocks.split_off(workers[id].blocks.size / 2)
      workers[(id + 1) % task_count].blocks.append(passed)
    }
  }

  Outcome { answers: workers.map(worker => worker.answers), fingerprints }
}

fn main() {
  expected = run(0)
  answers = expected.answers.flatten()
  refused = answers.count(answer => answer is none)
  if not 0 < refused < answers.size / 2 { fail Failed { why: "{refused} calls were refused" } }

  for threads in [8, 4, 3, 2, 1] {
    cores.at_most(threads)
    for timing in 1..=3 {
      outcome = run(10 * threads + timing)
      if first_difference(expected.fingerprints, outcome.fingerprints) is some(difference) {
        fail Failed { why: "on {threads} threads: {difference}" }
      }

      if outcome != expected {
        fail Failed { why: "on {threads} threads, an answer differed" }
      }
    }
  }

  Console.print("{answers.size} answers, {refused} of them refusals, were the same on every run")
}
