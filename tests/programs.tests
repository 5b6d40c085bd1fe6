// Makes up programs for the other tests to run.

import random
import sameplace { Allocator, BadFree, BadFrees, Fingerprint, Refusal, chunk_size }

pub type Call = allocate(Size) | free(Int)
pub type Answer = block(Int) | refused(Refusal) | freed | bad_free
pub data Meeting { fingerprint: Fingerprint, bad_frees: List<BadFree> }

pub type ChunkCount = Int where 1 <= it <= 40
pub type TaskCount = Int where 1 <= it <= 5

pub data Turn { id: Int, call: Call }

// Each round ends with a meeting.
pub data Program { chunk_count: Int, task_count: Int, rounds: List<List<Turn>> }

pub fn Program.new_allocator(self) -> Allocator { Allocator.new(@chunk_count, @task_count) }

// Runs a program as it makes it up, to know which offsets there are to free.
type Author {
  program: Program,
  allocator: Allocator,
  rng: random.Rng,
  has_bugs: Bool,  // Whether some frees are wild or repeated.
  unfreed: List<Int> = [],
}

fn Author.new(seed: Int, chunk_count: Int, task_count: Int, has_bugs: Bool) -> Author {
  program = Program { chunk_count, task_count, rounds: [] }
  Author { allocator: program.new_allocator(), program, rng: random.new(seed), has_bugs }
}

fn Author.add_round(
  edit self,
  calls: Int,
  percent_allocating: Int,
  size: fn(edit random.Rng) -> Size,
) {
  var turns = List<Turn>()
  for _ in 0..calls {
    id = @rng.below(@program.task_count)
    call: Call = if @unfreed.is_empty() or @rng.below(100) < percent_allocating {
      :allocate(size(edit @rng))
    } else {
      :free(@choose_free())
    }

    if make_call(edit @allocator, id, call) is :block(offset) { @unfreed.push(offset) }
    turns.push(Turn { id, call })
  }

  _ = meet(edit @allocator)
  @program.rounds.push(turns)
}

// Most frees are of an unfreed block, whoever owns it.
fn Author.choose_free(edit self) -> Int {
  at = @rng.below(@unfreed.size)
  if @has_bugs and @rng.below(8) == 0 {
    return @unfreed[at] + (@rng.choice([0, 0, 1, 16, chunk_size, -chunk_size]) else 0)
  }

  @unfreed.swap_remove(at)
}

// A short program with blocks of every kind, in an arena that often runs out.
pub fn crowded_program(seed: Int, chunks: ChunkCount, tasks: TaskCount, has_bugs: Bool) -> Program {
  var author = Author.new(seed, chunks, tasks, has_bugs)
  for _ in 0..12 {
    calls = author.rng.below(40)
    author.add_round(calls, percent_allocating: 55, size: choose_size)
  }

  author.program
}

// Fills slabs of the smallest blocks, frees about half, and fills the holes.
pub fn dense_program(seed: Size, has_bugs: Bool) -> Program {
  var author = Author.new(seed, chunk_count: 6, task_count: 1 + seed % 2, has_bugs)
  for (calls, percent_allocating) in [
    (14_000, 95),
    (6000, 10),
    (8000, 75),
    (12_000, 5),
    (4000, 60),
  ] {
    author.add_round(
      calls,
      percent_allocating,
      (edit rng) => rng.choice([16, 16, 16, 16, 16, 48]) else 0,
    )
  }

  author.program
}

// Gives each task over 1,024 slabs, so that some share an entry in its table of guesses.
pub fn wide_program(seed: Size, has_bugs: Bool) -> Program {
  tasks = 1 + seed % 2
  var author = Author.new(seed, chunk_count: 1300 * tasks, task_count: tasks, has_bugs)
  for (calls, percent_allocating) in [(3000, 90), (1500, 40), (2000, 15), (2000, 70)] {
    author.add_round(calls * tasks, percent_allocating, (edit rng) => {
      rng.choice([20_000, 32_768, 32_768, 32_768, chunk_size, chunk_size + 1]) else 0
    })
  }

  author.program
}

// A few sizes that fill a chunk quickly come up often, so that classes have several slabs.
fn choose_size(edit rng: random.Rng) -> Size {
  match rng.below(10) {
    0 => rng.below(1 << rng.below(17))
    1 => rng.below(1 << (17 + rng.below(6)))
    2 => chunk_size * (1 + rng.below(3)) + rng.below(2)
    3 | 4 | 5 => 16_384
    6 | 7 => 20_000
    else => 32_768
  }
}

pub fn make_call(edit allocator: Allocator, id: Int, call: Call) -> Answer {
  edit task = allocator.task(id)
  match call {
    :allocate(size) => :block(task.allocate(size) catch refusal { return :refused(refusal) })
    :free(offset) => {
      task.free(offset) catch _ { return :bad_free }
      :freed
    }
  }
}

pub fn meet(edit allocator: Allocator) -> Meeting {
  fingerprint = allocator.meet() catch BadFrees { frees, fingerprint: completed } {
    return Meeting { fingerprint: completed, bad_frees: frees }
  }

  Meeting { fingerprint, bad_frees: [] }
}

// The other tests rely on the large programs to reach these states.

test "a dense program fills a slab of tiny blocks, and reuses holes all over it" {
  program = dense_program(each(0, 1), has_bugs: each(false, true))
  var allocator = program.new_allocator(), full_chunks = Set<Int>(), refilled_words = Set<Int>()
  for round in program.rounds {
    for Turn { id, call } in round {
      :block(offset) = make_call(edit allocator, id, call) else continue
      if allocator.task(id).size_at(offset) != 16 { continue }
      if full_chunks.has(offset / chunk_size) { _ = refilled_words.add(offset % chunk_size / 1024) }
      if offset % chunk_size == chunk_size - 16 { _ = full_chunks.add(offset / chunk_size) }
    }

    _ = meet(edit allocator)
  }

  expect refilled_words.size == 64
}

test "a wide program has a task free small blocks in chunks that share a guess" {
  program = wide_program(each(0, 1), has_bugs: each(false, true))
  var allocator = program.new_allocator(), guesses = Map<(Int, Int), Int>(), clashes = 0
  for round in program.rounds {
    for Turn { id, call } in round {
      if call is :free(offset)
          and allocator.task(id).size_at(offset) is some(size)
          and size <= chunk_size {
        chunk = offset / chunk_size
        if guesses.put((id, chunk % 1024), chunk) is some(earlier) {
          clashes += Int(earlier != chunk)
        }
      }

      _ = make_call(edit allocator, id, call)
    }

    _ = meet(edit allocator)
  }

  expect clashes >= 50
}
