// Makes up programs for the other tests to run.

import random
import sameplace {
  Allocator, BadAccess, BadFree, BadFrees, BadShrink, DroppedWrite, DroppedWrites, Fingerprint,
  Refusal, chunk_size,
}

// An access has an offset, a position, and a length or the bytes.
pub type Call =
  | allocate(Size)
  | free(Int)
  | shrink(Int, Size)
  | read(Int, Int, Int)
  | write(Int, Int, List<u8>)

pub type Answer =
  | block(Int)
  | refused(Refusal)
  | freed
  | bad_free
  | shrunk(Int)
  | bad_shrink(BadShrink)
  | bytes(List<u8>)
  | written
  | bad_access(BadAccess)

pub data Meeting {
  fingerprint: Fingerprint,
  bad_frees: List<BadFree> = [],
  dropped_writes: List<DroppedWrite> = [],
}

const most_tasks = 5

pub type ChunkCount = Int where 1 <= it <= 40
pub type TaskCount = Int where 1 <= it <= most_tasks

pub data Turn { id: Int, call: Call }

// Each round ends with a meeting.
pub data Program {
  chunk_count: Int,
  task_count: Int,
  rounds: List<List<Turn>>,
  holds_bytes: Bool = false,
}

pub fn Program.new_allocator(self) -> Allocator {
  Allocator.new(@chunk_count, @task_count, @holds_bytes)
}

// Runs a program as it makes it up, to know which offsets there are to free.
type Author {
  program: Program,
  allocator: Allocator,
  rng: random.Rng,
  has_bugs: Bool,  // Whether some frees are wild or repeated.
  has_shrinks: Bool = false,
  unfreed: List<Int> = [],
}

fn Author.new(seed: Int, chunk_count: Int, task_count: Int, has_bugs: Bool) -> Author {
  program = Program { chunk_count, task_count, rounds: [] }
  Author { allocator: program.new_allocator(), program, rng: random.new(seed), has_bugs }
}

fn Author.add_round(
  edit self,
  calls: Int,
  percent_allocating: Int,
  size: fn(edit random.Rng) -> Size,
) {
  var turns = List<Turn>()
  for _ in 0..calls {
    id = @rng.below(@program.task_count)
    call: Call = if @unfreed.is_empty() or @rng.below(100) < percent_allocating {
      :allocate(size(edit @rng))
    } else {
      :free(@choose_free())
    }

    if make_call(edit @allocator, id, call) is :block(offset) { @unfreed.push(offset) }
    turns.push(Turn { id, call })

    if @has_shrinks and @rng.below(2) == 0 and @choose_shrink() is some(shrink) {
      _ = make_call(edit @allocator, shrink.id, shrink.call)
      turns.push(shrink)
    }
  }

  _ = meet(edit @allocator)
  @program.rounds.push(turns)
}

// Most frees are of an unfreed block, whoever owns it.
fn Author.choose_free(edit self) -> Int {
  at = @rng.below(@unfreed.size)
  if @has_bugs and @rng.below(8) == 0 {
    return @unfreed[at] + (@rng.choice([0, 0, 1, 16, chunk_size, -chunk_size]) else 0)
  }

  @unfreed.swap_remove(at)
}

// Most shrinks are by a block's owner, to about a whole number of its chunks. Some are of a block
// that another task has freed, by the wrong task, or where no block starts.
fn Author.choose_shrink(edit self) -> Turn? {
  var offset = try @rng.choice(@unfreed)
  if @rng.below(4) == 0 { offset = @rng.below(@program.chunk_count + 1) * chunk_size }
  var id = @allocator.owner_of(offset) else 0
  usable = @allocator.task(id).size_at(offset) else 0
  if @rng.below(8) == 0 { id = @rng.below(@program.task_count) }
  edge = min(@rng.below(usable / chunk_size + 2) * chunk_size, usable)
  Turn { id, call: :shrink(offset, max(edge + @rng.below(3) - 1, 0)) }
}

// A test that calls one of these two is run with every kind, and so with any that's added later.

type ShortKind = crowded | shrinking | sparse
type LongKind = dense | wide

// Stet gives a slow test as few as 200 inputs, however many kinds it tries. So each input makes
// `per_kind` programs of each, which differ in their seeds and in their numbers of tasks.
pub fn each_short_program(
  seed: Int,
  chunks: ChunkCount,
  tasks: TaskCount,
  has_bugs: Bool,
  per_kind: Int,
) -> Program {
  kind = each(ShortKind.all)
  at = each(0..per_kind)
  own_seed = seed ^ (at << 32)
  own_tasks = 1 + (tasks - 1 + at) % most_tasks
  match kind {
    :crowded => crowded_program(own_seed, chunks, own_tasks, has_bugs)
    :shrinking => shrinking_program(own_seed, chunks, own_tasks, has_bugs)
    :sparse => sparse_program(own_seed, chunks, own_tasks)
  }
}

pub fn each_long_program(has_bugs: Bool, per_kind: Int) -> Program {
  kind = each(LongKind.all)
  seed = each(0..per_kind)
  match kind {
    :dense => dense_program(seed, has_bugs)
    :wide => wide_program(seed, has_bugs)
  }
}

// A short program with blocks of every kind, in an arena that often runs out.
pub fn crowded_program(seed: Int, chunks: ChunkCount, tasks: TaskCount, has_bugs: Bool) -> Program {
  var author = Author.new(seed, chunks, tasks, has_bugs)
  for _ in 0..12 {
    calls = author.rng.below(40)
    author.add_round(calls, percent_allocating: 55, size: choose_size)
  }

  author.program
}

// Like a crowded one, but half of its blocks span several chunks, and it shrinks them.
pub fn shrinking_program(
  seed: Int,
  chunks: ChunkCount,
  tasks: TaskCount,
  has_bugs: Bool,
) -> Program {
  var author = Author.new(seed, chunks, tasks, has_bugs)
  author.has_shrinks = true
  for _ in 0..16 {
    calls = author.rng.below(12)
    author.add_round(calls, percent_allocating: 55, (edit rng) => {
      if rng.below(2) == 0 { choose_size(edit rng) } else { chunk_size + rng.below(4 * chunk_size) }
    })
  }

  author.program
}

// Has a few calls in each round, so that a task is often refused alone, and then asks for nothing.
fn sparse_program(seed: Int, chunks: ChunkCount, tasks: TaskCount) -> Program {
  var author = Author.new(seed, chunks, tasks, has_bugs: false)
  author.has_shrinks = true
  for _ in 0..30 {
    calls = author.rng.below(4)
    author.add_round(calls, percent_allocating: 60, (edit rng) => {
      rng.below(chunk_size * (1 + rng.below(chunks / 2 + 1)))
    })
  }

  author.program
}

// Fills slabs of the smallest blocks, frees about half, and fills the holes.
pub fn dense_program(seed: Size, has_bugs: Bool) -> Program {
  var author = Author.new(seed, chunk_count: 6, task_count: 1 + seed % 2, has_bugs)
  for (calls, percent_allocating) in [
    (14_000, 95),
    (6000, 10),
    (8000, 75),
    (12_000, 5),
    (4000, 60),
  ] {
    author.add_round(
      calls,
      percent_allocating,
      (edit rng) => rng.choice([16, 16, 16, 16, 16, 48]) else 0,
    )
  }

  author.program
}

// Gives each task over 1,024 slabs, so that some share an entry in its table of guesses.
fn wide_program(seed: Size, has_bugs: Bool) -> Program {
  tasks = 1 + seed % 2
  var author = Author.new(seed, chunk_count: 1300 * tasks, task_count: tasks, has_bugs)
  for (calls, percent_allocating) in [(3000, 90), (1500, 40), (2000, 15), (2000, 70)] {
    author.add_round(calls * tasks, percent_allocating, (edit rng) => {
      rng.choice([20_000, 32_768, 32_768, 32_768, chunk_size, chunk_size + 1]) else 0
    })
  }

  author.program
}

// A few sizes that fill a chunk quickly come up often, so that classes have several slabs.
fn choose_size(edit rng: random.Rng) -> Size {
  match rng.below(10) {
    0 => rng.below(1 << rng.below(17))
    1 => rng.below(1 << (17 + rng.below(6)))
    2 => chunk_size * (1 + rng.below(3)) + rng.below(2)
    3 | 4 | 5 => 16_384
    6 | 7 => 20_000
    else => 32_768
  }
}

// Adds reads and writes among a program's calls. Many are of a block that's about to be freed or
// shrunk, or has been, and many are at the edge of a block or of a chunk.
pub fn with_accesses(program: Program, seed: Int) -> Program {
  var allocator = program.new_allocator(), rng = random.new(seed), rounds = List<List<Turn>>()
  var sizes = Map<Int, Int>()  // The size of the latest block at each offset that has had one.
  for round in program.rounds {
    var turns = List<Turn>()
    for turn in round {
      turns.push(turn)
      answer = make_call(edit allocator, turn.id, turn.call)
      if answer is :block(offset) {
        sizes[offset] = allocator.task(turn.id).size_at(offset) else panic("it's live")
        turns.push(Turn { id: turn.id, call: choose_access(edit rng, offset, sizes[offset]) })
      }

      // Another task, which still sees the old size, writes at about the new end.
      if turn.call is :shrink(offset, _) and answer is :shrunk(size) {
        call: Call = :write(offset, size - rng.below(6), "edge".bytes)
        turns.push(Turn { id: (turn.id + 1) % program.task_count, call })
      }

      for _ in 0..min(rng.below(4), sizes.size) {
        var offset = sizes.key_at(rng.below(sizes.size))
        if turn.call is :free(changed) | :shrink(changed, _)
            and sizes.has(changed)
            and rng.below(2) == 0 {
          offset = changed
        }

        call = choose_access(edit rng, offset, sizes[offset])
        turns.insert(turns.size - rng.below(2), Turn { id: rng.below(program.task_count), call })
      }
    }

    _ = meet(edit allocator)
    rounds.push(turns)
  }

  Program { ..program, rounds, holds_bytes: true }
}

fn choose_access(edit rng: random.Rng, block: Int, size: Int) -> Call {
  offset = block
    + if rng.below(16) == 0 { rng.choice([1, 16, chunk_size, -chunk_size]) else 0 } else { 0 }
  length = if rng.below(16) == 0 { size } else { rng.below(12) }
  edges = [0, 0, 0, size - length, size - length, min(chunk_size - 4, size / 2)]
  position = (rng.choice(edges) else 0) + (rng.choice([0, 0, 0, 0, 1, 3, -1]) else 0)
  if rng.below(3) == 0 { return :read(offset, position, length) }

  var bytes = List.filled(length, u8(1 + rng.below(255)))
  for at in 0..min(length, 12) { bytes[at] = u8(rng.below(256)) }
  :write(offset, position, bytes)
}

pub fn make_call(edit allocator: Allocator, id: Int, call: Call) -> Answer {
  edit task = allocator.task(id)
  match call {
    :allocate(size) => :block(task.allocate(size) catch refusal { return :refused(refusal) })
    :free(offset) => {
      task.free(offset) catch _ { return :bad_free }
      :freed
    }
    :shrink(offset, size) =>
      :shrunk(task.shrink(offset, size) catch bad { return :bad_shrink(bad) })
    :read(offset, position, length) => {
      :bytes(task.read(offset, position, length) catch bad { return :bad_access(bad) })
    }
    :write(offset, position, bytes) => {
      task.write(offset, position, bytes) catch bad { return :bad_access(bad) }
      :written
    }
  }
}

pub fn meet(edit allocator: Allocator) -> Meeting {
  fingerprint = allocator.meet() catch report {
    return match report {
      BadFrees { frees, fingerprint: completed } => Meeting {
        fingerprint: completed,
        bad_frees: frees,
      }
      DroppedWrites { writes, frees, fingerprint: completed } => {
        Meeting { fingerprint: completed, bad_frees: frees, dropped_writes: writes }
      }
    }
  }

  Meeting { fingerprint }
}

// The other tests rely on the large programs to reach these states.

test "programs with accesses often read others' bytes, are refused, and have writes dropped" {
  var counts = Map<Text, Int>()
  for seed in 0..10 {
    program = with_accesses(crowded_program(seed, 30, 3, has_bugs: true), seed)
    var allocator = program.new_allocator()
    for round in program.rounds {
      for Turn { id, call } in round {
        answer = make_call(edit allocator, id, call)
        if answer is :bad_access(bad) { counts.increment(bad.reason.name) }
        if call is :read(offset, _, _)
            and answer is :bytes(bytes)
            and bytes.any(byte => byte != 0) {
          counts.increment(if allocator.owner_of(offset) == id { "own" } else { "another's" })
        }
      }

      for _ in meet(edit allocator).dropped_writes { counts.increment("dropped") }
    }
  }

  expect counts.size == 5 and counts.values().all(count => count >= 20)
}

test "programs with shrinks often give up chunks, are refused, and have writes cut short" {
  var counts = Map<Text, Int>()
  for seed in 0..40 {
    program = with_accesses(shrinking_program(seed, 30, 3, has_bugs: true), seed)
    var allocator = program.new_allocator()
    for round in program.rounds {
      for Turn { id, call } in round {
        spare = allocator.task(id).spare_chunks()
        answer = make_call(edit allocator, id, call)
        if answer is :bad_shrink(bad) { counts.increment(bad.reason.name) }
        if answer is :shrunk(_) {
          counts.increment(if allocator.task(id).spare_chunks() > spare { "less" } else { "same" })
        }
      }

      for write in meet(edit allocator).dropped_writes {
        size = write.shrunk_to else continue
        next = write.offset + size
        is_reused = allocator.task(allocator.owner_of(next) else 0).size_at(next) is not none
        counts.increment(if is_reused { "cut before a block" } else { "cut" })
      }
    }
  }

  expect counts.size == 6 and counts.values().all(count => count >= 10)
}

test "a dense program fills a slab of tiny blocks, and reuses holes all over it" {
  program = dense_program(each(0, 1), has_bugs: each(false, true))
  var allocator = program.new_allocator(), full_chunks = Set<Int>(), refilled_words = Set<Int>()
  for round in program.rounds {
    for Turn { id, call } in round {
      :block(offset) = make_call(edit allocator, id, call) else continue
      if allocator.task(id).size_at(offset) != 16 { continue }
      if full_chunks.has(offset / chunk_size) { _ = refilled_words.add(offset % chunk_size / 1024) }
      if offset % chunk_size == chunk_size - 16 { _ = full_chunks.add(offset / chunk_size) }
    }

    _ = meet(edit allocator)
  }

  expect refilled_words.size == 64
}

test "a wide program has a task free small blocks in chunks that share a guess" {
  program = wide_program(each(0, 1), has_bugs: each(false, true))
  var allocator = program.new_allocator(), guesses = Map<(Int, Int), Int>(), clashes = 0
  for round in program.rounds {
    for Turn { id, call } in round {
      if call is :free(offset)
          and allocator.task(id).size_at(offset) is some(size)
          and size <= chunk_size {
        chunk = offset / chunk_size
        if guesses.put((id, chunk % 1024), chunk) is some(earlier) {
          clashes += Int(earlier != chunk)
        }
      }

      _ = make_call(edit allocator, id, call)
    }

    _ = meet(edit allocator)
  }

  expect clashes >= 50
}
