import random
import sameplace { Allocator, Difference, Fingerprint, chunk_size, first_difference }

import ./programs {
  Answer, Call, ChunkCount, Program, TaskCount, Turn, crowded_program, dense_program,
  each_short_program, make_call, meet, with_accesses,
}

type Slip = nothing | extra_block | other_size | brief_block | other_order | refusal | held_free

// Runs three tasks for four rounds. Task 1 makes the slip in round 2.
fn run_with(slip: Slip) -> List<Fingerprint> {
  var allocator = Allocator.new(60, 3), fingerprints = List<Fingerprint>()
  for round in 0..4 {
    for id in 0..3 {
      edit task = allocator.task(id)
      var sizes: List<Size> = [100, 5000]
      match if round == 2 and id == 1 { slip } else { :nothing } {
        :nothing => {}
        :extra_block => sizes.push(100)
        :other_size => sizes[0] = 101
        :brief_block => task.free(task.allocate(100))
        :other_order => sizes.reverse()
        :refusal => expect task.allocate(59 * chunk_size) fails :out_of_chunks
        :held_free => task.free(0)
      }

      for size in sizes { _ = task.allocate(size) }
    }

    fingerprints.push(allocator.meet())
  }

  fingerprints
}

test "two runs that do the same don't differ" {
  expect first_difference(run_with(:nothing), run_with(:nothing)) is none
}

test "the first difference names the meeting and the task" {
  slip = each(Slip.all[1..])
  expect first_difference(run_with(:nothing), run_with(slip))
    == Difference { meeting: 2, tasks: [1] }
}

test "the layout's hash changes only if the layout does" {
  slip = each(Slip.all)
  is_same = run_with(slip)[2].layout == run_with(:nothing)[2].layout
  expect is_same == (slip is :nothing | :other_size | :brief_block | :other_order)
}

test "every choice of live blocks has its own layout hash" {
  var hashes = Set<u64>()
  for kept in 0..1024 {
    var allocator = Allocator.new(1, 1)
    blocks = List.filled_by(10, _ => allocator.task(0).allocate(16))
    for at, block in blocks {
      if ((kept >> at) & 1) == 0 { allocator.task(0).free(block) }
    }

    expect hashes.add(allocator.meet().layout)
  }
}

test "a run that ends early differs at the meeting that it missed" {
  whole = run_with(:nothing)
  expect first_difference(whole, whole[..3]) == Difference { meeting: 3, tasks: [] }
  expect first_difference([], whole) == Difference { meeting: 0, tasks: [] }
  expect first_difference([], []) is none
}

test "the ends of two logs give the meeting's own number" {
  expect first_difference(run_with(:nothing)[1..], run_with(:extra_block)[1..])
    == Difference { meeting: 2, tasks: [1] }
}

test "a log that lacks a meeting differs there, and no task is blamed" {
  whole = run_with(:nothing)
  expect first_difference(whole, whole[1..]) == Difference { meeting: 0, tasks: [] }
  expect first_difference(whole[1..2] + whole[3..], whole[1..])
    == Difference { meeting: 2, tasks: [] }
  expect first_difference(whole[2..], whole[2..3]) == Difference { meeting: 3, tasks: [] }
}

test "a fingerprint is the same in every process, and can be compared with an old log" {
  expect "{run_with(:held_free)[2]}"
    == "meeting 2: layout 340fd40d03d3439e, calls ff1dd51265347c0c 216d5e5676dd360b a0269336b6648d94"
}

test "a refusal's fingerprint is the same in every process" {
  expect run_with(:refusal)[2].calls[1].hex(16) == "215a91bd32a1e8b3"
}

test "a fingerprint prints as one line" {
  fingerprint = Fingerprint { meeting: 3, layout: 255, calls: [1, 0] }
  expect "{fingerprint}"
    == "meeting 3: layout 00000000000000ff, calls 0000000000000001 0000000000000000"
}

// Has meetings 0 to 2, and these tasks each allocate a block before the last.
fn log_with_busy(ids: [Int]) -> List<Fingerprint> {
  var allocator = Allocator.new(16, 4), log = List<Fingerprint>()
  for _ in 0..2 { log.push(allocator.meet()) }
  for id in ids { _ = allocator.task(id).allocate(100) }
  log + [allocator.meet()]
}

fn printed_difference(first: [Fingerprint], second: [Fingerprint]) -> Text {
  difference = first_difference(first, second) else panic("they differ")
  "{difference}"
}

test "a difference prints its meeting, and any tasks" {
  idle = log_with_busy([])
  expect printed_difference(idle, log_with_busy([3, 0])) == "runs differ at meeting 2: tasks 0 3"
  expect printed_difference(idle, log_with_busy([3])) == "runs differ at meeting 2: tasks 3"
  expect printed_difference(idle, idle[..2]) == "runs differ at meeting 2"
}

fn idle_log(chunk_count: Int, task_count: Int) -> List<Fingerprint> {
  var allocator = Allocator.new(chunk_count, task_count)
  [allocator.meet()]
}

test "idle runs of different sizes differ at once, and name the tasks that only one has" {
  expect printed_difference(idle_log(16, 2), idle_log(17, 2)) == "runs differ at meeting 0"
  expect printed_difference(idle_log(16, 2), idle_log(16, 4))
    == "runs differ at meeting 0: tasks 2 3"
}

// All that a fingerprint stands for, written out.
data Layout { owners: List<Int?>, blocks: List<(Int, Int)> }
data Snapshot { fingerprint: Fingerprint, layout: Layout, calls: List<List<(Call, Answer)>> }

fn snapshots(program: Program) -> List<Snapshot> {
  var allocator = program.new_allocator(), taken = List<Snapshot>(), given = Set<Int>()
  for round in program.rounds {
    var calls = List.filled(program.task_count, List<(Call, Answer)>())
    for Turn { id, call } in round {
      answer = make_call(edit allocator, id, call)
      if answer is :block(offset) { _ = given.add(offset) }
      calls[id].push((call, answer))
    }

    fingerprint = meet(edit allocator).fingerprint
    owners = List.filled_by(program.chunk_count, chunk => allocator.owner_of(chunk * chunk_size))
    blocks = given.keys().sorted().filter_map(offset => {
      (offset, try allocator.task(try allocator.owner_of(offset)).size_at(offset))
    })

    taken.push(Snapshot { fingerprint, layout: Layout { owners, blocks }, calls })
  }

  taken
}

type Change = drop | repeat | nudge | reorder | reassign | postpone

// Makes one small change to a round. It may come to nothing, as when two tasks' calls trade places.
fn changed(program: Program, change: Change, seed: Int) -> Program {
  var rng = random.new(seed), rounds = program.rounds
  round = rng.below(rounds.size - 1)
  if rounds[round].is_empty() { return program }

  edit turns = rounds[round]
  at = rng.below(turns.size)
  match change {
    :drop => _ = turns.remove(at)
    :repeat => turns.insert(at, turns[at])
    :nudge => turns[at].call = match turns[at].call {
      :allocate(size) => :allocate(size ^ (1 << rng.below(24)))
      :free(offset) => :free(offset ^ (1 << rng.below(63)))
      :shrink(offset, size) => :shrink(offset, size ^ (1 << rng.below(24)))
      :read(offset, position, length) => :read(offset, position, length ^ (1 << rng.below(24)))
      :write(offset, position, bytes) => :write(offset, position, bytes.reversed())
    }
    :reorder => turns.swap(at, min(at + 1 + rng.below(3), turns.size - 1))
    :reassign => turns[at].id = rng.below(program.task_count)
    :postpone => {
      turn = turns.remove(at)
      rounds[round + 1].insert(0, turn)
    }
  }

  Program { ..program, rounds }
}

fn expect_true_fingerprints(one: Program, other: Program) {
  first = snapshots(one)
  second = snapshots(other)

  var parting: Difference? = none
  for meeting in reverse 0..first.size {
    tasks = List
      .filled_by(one.task_count, id => id)
      .filter(id => first[meeting].calls[id] != second[meeting].calls[id])
    if not tasks.is_empty() { parting = Difference { meeting, tasks } }
  }

  expect first_difference(first.map(seen => seen.fingerprint), second.map(seen => seen.fingerprint))
    == parting

  // A layout has one hash, whenever and however it came about, and no other layout has that.
  all = first + second
  for a in all {
    for b in all {
      expect (a.fingerprint.layout == b.fingerprint.layout) == (a.layout == b.layout)
    }
  }
}

test "a change to a generated program shows at the next meeting, and names its tasks" (
  seed: Int,
  chunks: ChunkCount,
  tasks: TaskCount,
  change: Change,
  place: Int,
) {
  program = each_short_program(seed, chunks, tasks, has_bugs: true, per_kind: 20)
  expect_true_fingerprints(program, changed(program, change, place))
}

test "a change among reads and writes shows at the next meeting, and names its tasks" (
  seed: Int,
  chunks: ChunkCount,
  tasks: TaskCount,
  change: Change,
  place: Int,
) {
  without_bytes = each_short_program(seed, chunks, tasks, has_bugs: true, per_kind: 5)
  program = with_accesses(without_bytes, seed)
  expect_true_fingerprints(program, changed(program, change, place))
}

test "one changed call shows among thousands" {
  program = dense_program(1, has_bugs: true)
  expect_true_fingerprints(program, changed(program, each(Change.all), seed: each(0, 1)))
}

test "arenas of different sizes differ at the first meeting" (
  seed: Int,
  chunks: ChunkCount,
  tasks: TaskCount,
) {
  program = crowded_program(seed, chunks, tasks, has_bugs: true)
  larger = Program { ..program, chunk_count: chunks + 1 }
  expect snapshots(program)[0].fingerprint.layout != snapshots(larger)[0].fingerprint.layout
}
