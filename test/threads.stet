// Runs one busy, buggy program on real threads, with several thread counts and timings, and checks
// that every offset, refusal, read, failure and fingerprint comes out the same. Ordinary tests only
// get one thread.

import cores
import random
import sameplace {
  Allocator, BadAccess, BadFree, BadFrees, BadShrink, DroppedWrite, DroppedWrites, Fingerprint,
  Task, chunk_size, first_difference,
}

const task_count = 13
const rounds = 30

type Answer =
  | block(Int)
  | refused
  | freed
  | bad_free
  | shrunk(Int)
  | bad_shrink(BadShrink)
  | bytes(List<u8>)
  | bad_access(BadAccess)

type Worker {
  choices: random.Rng,
  delays: random.Rng,  // Only this differs from run to run.
  makes_accesses: Bool,
  blocks: List<Int> = [],
  known: List<Int> = [],  // The blocks that any task had at the last meeting.
  answers: List<Answer> = [],
  has_failed: Bool = false,  // In the latest round.
  spun: u64 = 0,
}

data Outcome {
  answers: List<List<Answer>> = [],
  failures: List<BadFree?> = [],  // What each round's `run` failed with.
  bad_held_frees: List<BadFree> = [],
  dropped_writes: List<DroppedWrite> = [],
  fingerprints: List<Fingerprint> = [],
}

data Failed { why: Text }

fn Worker.work(edit self, edit task: Task) fails BadFree {
  @has_failed = false
  for _ in 0..@choices.below(4000) {
    if @delays.below(100) == 0 { @spin() }
    if @makes_accesses { @access(edit task) }
    if @choices.below(8) == 0 { @shrink(edit task) }

    if @choices.below(100) < 48 and not @blocks.is_empty() {
      @free(edit task)
    } else {
      @allocate(edit task)
    }
  }
}

fn Worker.allocate(edit self, edit task: Task) {
  block = task.allocate(@choices.below(1 << @choices.below(20))) catch _ {
    @answers.push(:refused)
    return
  }

  @blocks.push(block)
  @answers.push(:block(block))
}

// Some frees are wild or will be repeated, and the task gives up after a few of the bad ones.
fn Worker.free(edit self, edit task: Task) fails BadFree {
  at = @choices.below(@blocks.size)
  offset = if @choices.below(50) == 0 {
    @blocks[at] + (@choices.choice([0, 0, 1, 16, chunk_size, -(1 << 40)]) else 0)
  } else {
    @blocks.swap_remove(at)
  }

  task.free(offset) catch bad {
    @answers.push(:bad_free)
    @has_failed = @choices.below(100) == 0
    if @has_failed { fail bad }
    return
  }

  @answers.push(:freed)
}

// Some of the blocks are another task's, or are smaller than the size.
fn Worker.shrink(edit self, edit task: Task) {
  offset = @choices.choice(@blocks) else return
  size = task.shrink(offset, @choices.below(1 << @choices.below(19))) catch bad {
    @answers.push(:bad_shrink(bad))
    return
  }

  @answers.push(:shrunk(size))
}

// All tasks read and write the same blocks at once, while their owners write to them, shrink them
// and free them.
fn Worker.access(edit self, edit task: Task) {
  offset = (if @choices.below(2) == 0 { @choices.choice(@known) } else { @choices.choice(@blocks) })
    else return
  position = @choices.below(16) + if @choices.below(4) == 0 { chunk_size - 8 } else { 0 }
  {
    if @choices.below(2) == 0 {
      task.write(offset, position, u32(@choices.below(1 << 32)).le_bytes())
    } else {
      @answers.push(:bytes(task.read(offset, position, 4)))
    }
  } catch bad {
    @answers.push(:bad_access(bad))
  }
}

fn Worker.spin(edit self) {
  for _ in 0..@delays.below(10_000) { @spun ^= u64(@delays.below(1000)) }
}

fn run(timing: Int, holds_bytes: Bool) -> Outcome {
  var allocator = Allocator.new(1500, task_count, holds_bytes), outcome = Outcome {}
  var workers = List.filled_by(task_count, id => Worker {
    choices: random.new(id),
    delays: random.new(1000 * timing + id),
    makes_accesses: holds_bytes,
  })

  for _ in 0..rounds {
    var failure: BadFree? = none
    allocator.run(edit workers, (edit task, edit worker) => worker.work(edit task)) catch bad {
      failure = bad
    }

    if failure?.task != workers.find_where(worker => worker.has_failed) {
      fail Failed { why: "run didn't fail as the lowest task that failed did" }
    }

    outcome.failures.push(failure)
    fingerprint = allocator.meet() catch report {
      match report {
        BadFrees { frees, fingerprint: completed } => {
          outcome.bad_held_frees.append(frees)
          completed
        }
        DroppedWrites { writes, frees, fingerprint: completed } => {
          outcome.dropped_writes.append(writes)
          outcome.bad_held_frees.append(frees)
          completed
        }
      }
    }

    outcome.fingerprints.push(fingerprint)

    // Each worker passes half of its blocks on, so many frees are of another task's.
    for id in 0..task_count {
      passed = workers[id].blocks.split_off(workers[id].blocks.size / 2)
      workers[(id + 1) % task_count].blocks.append(passed)
    }

    known = workers.flat_map(worker => copy worker.blocks.last_items(100))
    for edit worker in workers { worker.known = known }
  }

  Outcome { ..outcome, answers: workers.map(worker => worker.answers) }
}

// The run that the others are compared with.
fn first_run(holds_bytes: Bool) -> Outcome {
  expected = run(0, holds_bytes)
  answers = expected.answers.flatten()
  refused = answers.count(answer => answer == :refused)
  granted = answers.count(answer => answer is :block(_))
  if not 0 < refused < granted { fail Failed { why: "{refused} calls were refused" } }

  failed_rounds = expected.failures.count(failure => failure is not none)
  if not 0 < failed_rounds < rounds or expected.bad_held_frees.is_empty() {
    fail Failed { why: "the program should have bad held frees, and rounds that fail and pass" }
  }

  reads = answers.count(answer => answer is :bytes(bytes) and bytes != [0, 0, 0, 0])
  if holds_bytes and (reads == 0 or expected.dropped_writes.is_empty()) {
    fail Failed { why: "the program should read what was written, and have writes dropped" }
  }

  if holds_bytes and expected.dropped_writes.all(write => write.shrunk_to is none) {
    fail Failed { why: "the program should have writes cut short by a shrink" }
  }

  Console.print(
    "{answers.size} answers, {refused} refusals, {failed_rounds} failed rounds, {expected.bad_held_frees.size} bad held frees and {expected.dropped_writes.size} dropped writes"
  )
  expected
}

fn main() {
  firsts = [(false, first_run(holds_bytes: false)), (true, first_run(holds_bytes: true))]

  // The count of threads can only be lowered.
  for threads in [8, 4, 3, 2, 1] {
    cores.at_most(threads)
    for timing in 1..=3 {
      for (holds_bytes, expected) in firsts {
        outcome = run(10 * threads + timing, holds_bytes)
        if first_difference(expected.fingerprints, outcome.fingerprints) is some(difference) {
          fail Failed { why: "on {threads} threads: {difference}" }
        }

        if outcome != expected {
          fail Failed { why: "on {threads} threads, an answer differed" }
        }
      }
    }
  }

  Console.print("Those were the same on every run.")
}
