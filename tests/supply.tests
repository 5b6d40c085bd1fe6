// Rule 6 in NOTES.md: what a task is sure to get at a meeting. These tests only watch from outside.

import random
import sameplace { Allocator, chunk_size }

import ./jobs { Step, blocks_of, random_job, try_job }
import ./programs {
  ChunkCount, Program, TaskCount, Turn, crowded_program, dense_program, each_short_program,
  make_call, meet,
}

// What one task was seen to do in a round.
data Round { used_at_start: Int, peak: Int, refused: List<Size> = [] }

// Runs a round and its meeting, and returns what each task did.
fn watch_round(edit allocator: Allocator, turns: [Turn]) -> List<Round> {
  var rounds = List.filled_by(allocator.task_count(), id => {
    used = allocator.task(id).used_chunks()
    Round { used_at_start: used, peak: used }
  })

  for Turn { id, call } in turns {
    answer = make_call(edit allocator, id, call)
    if call is :allocate(size) and answer == :refused(:out_of_chunks) {
      rounds[id].refused.push(size)
    }

    rounds[id].peak = max(rounds[id].peak, allocator.task(id).used_chunks())
  }

  _ = meet(edit allocator)
  rounds
}

// Its refused requests count for what they fill in an arena of their own.
fn Round.demand(self, chunk_count: Int) -> Int {
  var roomy = Allocator.new(@refused.sum(size => size / chunk_size + 1) + 1, 1)
  for size in @refused.filter(size => size <= chunk_size) {
    _ = roomy.task(0).allocate(size) catch _ { panic("it has a chunk for each") }
  }

  large = @refused.filter(size => size > chunk_size).sum(size => size.ceil_div(chunk_size))
  @peak - @used_at_start + roomy.task(0).used_chunks() + min(large, chunk_count)
}

fn Round.longest_refused(self, room: Int) -> Int {
  lengths = @refused.map(size => max(size, 1).ceil_div(chunk_size))
  lengths.filter(length => length <= room).max() else 0
}

fn expect_sure_shares(program: Program) {
  var allocator = program.new_allocator(), history = List.filled(program.task_count, List<Round>())
  for meeting, turns in program.rounds {
    rounds = watch_round(edit allocator, turns)
    for id, round in rounds { history[id].push(round) }

    recent = history.map(past => copy past.last_items(4))
    demands = recent.map(past => past.map(round => round.demand(program.chunk_count)).max() else 0)
    spares = List.filled_by(program.task_count, id => allocator.task(id).spare_chunks())
    is_enough = demands.sum() <= spares.sum()
    owners = spare_owners(allocator, program.chunk_count)
    room = longest_run(owners, owner => owner is not none)
    blocks = rounds.sum(round => round.longest_refused(room))
    even_part = (spares.sum() - blocks) / program.task_count
    for id, demand in demands {
      expect spares[id] >= if is_enough { demand } else { min(demand, even_part) }

      run = longest_run(owners, owner => owner == id)
      if id == meeting % program.task_count {
        block = rounds[id].longest_refused(room)
        expect run >= if is_enough and block > 1 and demand <= room { demand } else { block }
      }

      if is_enough and recent.count(past => past.any(round => not round.refused.is_empty())) == 1 {
        for round in recent[id] { expect run >= round.longest_refused(room) }
      }
    }
  }
}

test "a task gets the chunks and the runs that it's sure of in a short program" (
  seed: Int,
  chunks: ChunkCount,
  tasks: TaskCount,
) {
  set_time_limit(120s)
  program = each_short_program(seed, chunks, tasks, has_bugs: true, per_kind: 2)
  expect_sure_shares(program)
}

test "a task gets the chunks and the runs that it's sure of when its blocks are tiny" {
  expect_sure_shares(dense_program(each(0..4), has_bugs: true))
}

type SmallSize = Int where 0 <= it <= chunk_size

test "a task can repeat its refused requests after a meeting, if the arena has room for them" (
  sizes: List<SmallSize>,
  id: u8,
) {
  // There are far more tasks than chunks, so this one starts with one chunk or none.
  var allocator = Allocator.new(sizes.size + 1, task_count: 256 + sizes.size)
  rounds = watch_round(edit allocator, sizes.map(size => Turn { id, call: :allocate(size) }))
  for size in rounds[id].refused { expect allocator.task(id).allocate(size) succeeds }
}

test "after any program, tasks that keep asking for a block that would fit all get their turn" (
  seed: Int,
  chunks: ChunkCount,
  tasks: TaskCount,
) {
  program = crowded_program(seed, chunks, tasks, has_bugs: true)
  var allocator = program.new_allocator(), rng = random.new(seed)
  for turns in program.rounds[..rng.below(6)] { _ = watch_round(edit allocator, turns) }

  room = longest_spare_run(allocator, chunks) * chunk_size
  if room == 0 { return }

  // They each give the block back at once, so the room is there at every meeting.
  sizes = List.filled_by(tasks, _ => room - rng.below(room))
  var served = Set<Int>()
  for _ in 0..=tasks {
    for id, size in sizes {
      :block(offset) = make_call(edit allocator, id, :allocate(size)) else continue
      allocator.task(id).free(offset)
      _ = served.add(id)
    }

    _ = allocator.meet()
  }

  expect served.size == tasks
}

test "each block that would fit is served on its task's turn, whatever else the task tries" (
  seed: Int,
  chunks: ChunkCount,
  tasks: TaskCount,
) {
  program = crowded_program(seed, chunks, tasks, has_bugs: true)
  var allocator = program.new_allocator(), rng = random.new(seed)
  for turns in program.rounds[..rng.below(6)] { _ = watch_round(edit allocator, turns) }

  room = longest_spare_run(allocator, chunks) * chunk_size
  var tries = List<(Int, Size)>()
  for _ in 0..4 * tasks {
    limit = rng.choice([chunk_size, room + 1, (chunks + 1) * chunk_size]) else 0
    tries.push((rng.below(tasks), rng.below(limit) + 1))
  }

  var served = Set<(Int, Size)>()
  for _ in 0..=tasks {
    for (id, size) in tries {
      if try_job(edit allocator.task(id), [:allocate(size)]) { _ = served.add((id, size)) }
    }

    _ = allocator.meet()
  }

  for (id, size) in tries { expect served.has((id, size)) or size > room }
}

// The most neighboring chunks that hold no live block, whoever has them.
fn longest_spare_run(allocator: Allocator, chunk_count: Int) -> Int {
  longest_run(spare_owners(allocator, chunk_count), owner => owner is not none)
}

fn longest_run(owners: [Int?], counts: fn(Int?) -> Bool) -> Int {
  var longest = 0, run = 0
  for owner in owners {
    run = if counts(owner) { run + 1 } else { 0 }
    longest = max(longest, run)
  }

  longest
}

// The owner of each chunk, or none if it holds a live block.
fn spare_owners(allocator: Allocator, chunk_count: Int) -> List<Int?> {
  var owners = List<Int?>(), used_up_to = 0
  for chunk in 0..chunk_count {
    start = chunk * chunk_size
    owner = allocator.owner_of(start) else panic("it's inside the arena")
    for offset in start..start + chunk_size by 16 {
      size = allocator.task(owner).size_at(offset) else continue
      used_up_to = offset + size
      break
    }

    owners.push(if used_up_to > start { none } else { owner })
  }

  owners
}

test "two jobs of 10 chunks both get done in an empty arena of 24" {
  job = blocks_of([3, 3, 4])
  var allocator = Allocator.new(24, 3)
  for id in [0, 1] { expect not try_job(edit allocator.task(id), job) }
  _ = allocator.meet()
  for id in [0, 1] { expect try_job(edit allocator.task(id), job) }
}

// README.md has this among its limits.
test "two jobs that each fit, but not side by side, get half each and neither is done" {
  job: List<Step> = [:allocate(16), :allocate(5 * chunk_size)]
  var allocator = Allocator.new(10, 2)
  for _ in 0..8 {
    for id in [0, 1] {
      expect allocator.task(id).spare_chunks() == 5 and not try_job(edit allocator.task(id), job)
    }

    _ = allocator.meet()
  }
}

// The chunks that the job fills, if it frees none of its blocks.
fn chunks_for(job: [Step]) -> Int {
  var roomy = Allocator.new(8 * job.size + 1, 1)
  for step in job {
    :allocate(size) = step else continue
    _ = roomy.task(0).allocate(size) catch _ { panic("it has room for each") }
  }

  roomy.task(0).used_chunks()
}

test "if the arena holds every task's job at once, each is done after a meeting for each block" (
  seed: Int,
  tasks: TaskCount,
) {
  // Each job has up to five blocks of up to eight chunks, and keeps them all until its end.
  var rng = random.new(seed)
  all_jobs = List.filled_by(tasks, _ => {
    pieces = rng.below(6)
    random_job(edit rng, pieces, scale: 1).filter(step => step is :allocate(_))
  })

  var allocator = Allocator.new(max(all_jobs.sum(job => chunks_for(job)), 1) + each(0, 1, 5), tasks)
  for meetings in 0..12 {
    for id, job in all_jobs {
      expect try_job(edit allocator.task(id), job) or meetings < job.size
    }

    _ = allocator.meet()
  }
}

test "a task that falls back to a smaller block gets it, though its first choice can never fit" {
  var allocator = Allocator.new(1000, 3), is_served = false
  _ = allocator.task(0).allocate(1)
  for _ in 0..=3 {
    for id in [0, 1] { _ = try_job(edit allocator.task(id), blocks_of([900])) }

    edit task = allocator.task(2)
    expect not try_job(edit task, blocks_of([1000]))
    if try_job(edit task, blocks_of([500])) { is_served = true }
    _ = allocator.meet()
  }

  expect is_served
}

test "a task gets the last spare chunk on its turn, though it also asks for what can't fit" {
  var allocator = Allocator.new(2, 2), is_served = false
  _ = allocator.task(1).allocate(chunk_size)
  for _ in 0..=2 {
    _ = try_job(edit allocator.task(0), [:allocate(16)])
    expect not try_job(edit allocator.task(1), blocks_of([2]))
    if try_job(edit allocator.task(1), [:allocate(16)]) { is_served = true }
    _ = allocator.meet()
  }

  expect is_served
}

test "a task that asks in every second, third or fourth round isn't refused twice running" {
  period = each(2, 3, 4)
  var allocator = Allocator.new(16, 2)
  expect allocator.task(0).allocate(16 * chunk_size) fails :out_of_chunks
  _ = allocator.meet()

  // That leaves four spare chunks on their own, and a run of seven.
  blocks = List.filled_by(5, _ => allocator.task(0).allocate(2 * chunk_size))
  for block in blocks { _ = allocator.task(0).shrink(block, 1) }
  expect blocks.map(block => block / chunk_size) == [0, 2, 4, 6, 8]
  for _ in 0..5 { _ = allocator.meet() }

  var was_refused = false
  for round in 0..100 {
    expect try_job(edit allocator.task(0), blocks_of([1, 1, 1, 1]))
    if round % period == 0 {
      is_refused = not try_job(edit allocator.task(1), blocks_of([6]))
      expect not (was_refused and is_refused)
      was_refused = is_refused
    }

    _ = allocator.meet()
  }
}
