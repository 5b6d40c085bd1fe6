// Laws about several calls. This file is only here for its proofs, and users can't import it.

import ./sameplace {
  Allocator, BadAccess, BadFree, BadFrees, BadShrink, Count, DroppedWrite, DroppedWrites,
  Fingerprint, Refusal, Task, chunk_size,
}

// An access has an offset, a position, and a length or the bytes.
pub type Call =
  | allocate(Size)
  | free(Int)
  | shrink(Int, Size)
  | read(Int, Int, Int)
  | write(Int, Int, List<u8>)

pub type Answer =
  | block(Int)
  | refused(Refusal)
  | freed
  | bad_free
  | shrunk(Int)
  | bad_shrink(BadShrink)
  | bytes(List<u8>)
  | written
  | bad_access(BadAccess)

pub data Turn { id: Int, call: Call }
pub type Step = turn(Turn) | meeting

fn make_call(edit task: Task, call: Call) -> Answer {
  match call {
    :allocate(size) => :block(task.allocate(size) catch refusal { return :refused(refusal) })
    :free(offset) => {
      task.free(offset) catch _ { return :bad_free }
      :freed
    }
    :shrink(offset, size) =>
      :shrunk(task.shrink(offset, size) catch bad { return :bad_shrink(bad) })
    :read(offset, position, length) => {
      :bytes(task.read(offset, position, length) catch bad { return :bad_access(bad) })
    }
    :write(offset, position, bytes) => {
      task.write(offset, position, bytes) catch bad { return :bad_access(bad) }
      :written
    }
  }
}

// Whatever the tasks call, bad frees included, and whenever they meet, the allocator stays valid.
// The claims on `meet`, and the lemmas on where blocks lie, need only that.
pub fn every_program_keeps_it_valid(
  chunk_count: Count,
  task_count: Count,
  holds_bytes: Bool,
  steps: [Step],
) -> Allocator {
  claim result.is_valid() and if holds_bytes { result.has_true_views() }

  var allocator = Allocator.new(chunk_count, task_count, holds_bytes)
  for step in steps {
    match step {
      :turn(turn) => _ = take_turn(edit allocator, turn)
      :meeting => _ = allocator.meet() catch _ {}
    }
  }

  allocator
}

// Until the next meeting, no task is given any byte of a live block unless its owner frees it or
// shrinks it to leave that byte's chunk out, however many other tasks free it.
pub fn block_is_not_reused(
  edit allocator: Allocator,
  owner: Int,
  offset: Int,
  byte: Int,
  turns: [Turn],
) -> Bool {
  proved require allocator.is_valid() and allocator.is_in_block(owner, offset, byte)
  require not turns.has(Turn { id: owner, call: :free(offset) })
  proved require every turn in turns {
    if turn.shrinks(owner, offset) is some(size) {
      (byte - offset) / chunk_size * chunk_size < max(size, 1)
    }
  }

  spec is_never_shrunk = every turn in turns { turn.shrinks(owner, offset) is none }
  claim result and allocator.is_in_block(owner, offset, byte)
  claim if is_never_shrunk {
    allocator.block_at(owner, offset) == (old allocator).block_at(owner, offset)
  }

  for turn in turns {
    invariant allocator.is_valid() and allocator.is_in_block(owner, offset, byte)

    spec earlier = allocator.block_at(owner, offset)
    answer = take_turn(edit allocator, turn)

    // Only its owner's shrink changes the block, and that leaves whole chunks.
    prove if turn.shrinks(owner, offset) is some(size) {
      allocator.block_at(owner, offset) == earlier
        or (allocator.block_at(owner, offset) is some(kept)
          and kept % chunk_size == 0
          and kept >= max(size, 1))
    } else {
      allocator.block_at(owner, offset) == earlier
    }

    :block(start) = answer else continue
    proof sameplace.blocks_never_overlap(allocator, owner, offset, turn.id, start, byte)
    size = allocator.task(turn.id).size_at(start) else return false
    if start <= byte < start + size { return false }
  }

  true
}

// The size that this turn asks for, if it's the owner's shrinking of this block.
spec fn Turn.shrinks(self, owner: Int, offset: Int) -> Int? {
  if @id == owner and @call is :shrink(start, size) and start == offset { size } else { none }
}

// Straight after a shrink, its task can allocate a block as large as all that was given up.
pub fn given_up_chunks_can_be_allocated(
  edit allocator: Allocator,
  id: Int,
  offset: Int,
  size: Size,
) -> Bool {
  proved require allocator.is_valid()
  claim result

  earlier = allocator.task(id).size_at(offset) else return true
  if size > earlier { return true }

  proof sameplace.block_fits_in_arena(allocator, id, offset)  // So the request isn't too large.
  edit task = allocator.task(id)
  kept = task.shrink(offset, size) catch _ { return false }
  if kept < earlier {
    _ = task.allocate(earlier - kept) catch _ { return false }
  }

  true
}

// Two schedules in which each task makes the same calls give each task the same answers, and if the
// round ends there, the same meeting. They leave the same state either way, so that goes for every
// later call and round too.
pub fn schedule_is_ignored(
  edit one: Allocator,
  edit other: Allocator,
  first: [Turn],
  second: [Turn],
  ends_round: Bool,
) -> Bool {
  proved require identical(one, other)
  proved require every id in 0..one.task_count() { calls_of(id, first) == calls_of(id, second) }
  claim result and identical(one, other)

  answers = take_turns(edit one, first)
  other_answers = take_turns(edit other, second)
  answers == other_answers and (not ends_round or meet(edit one) == meet(edit other))
}

pub data Script { calls: List<Call>, ends_in_failure: Bool, answers: List<Answer> }
data Stopped { id: Int }

// `run` gives what any schedule of the same calls would, whichever tasks end by failing.
// - That its threads give the results of a plain loop is the compiler's promise.
pub fn run_is_like_any_schedule(
  edit one: Allocator,
  edit other: Allocator,
  edit scripts: [Script],
  turns: [Turn],
) -> Bool {
  proved require identical(one, other) and scripts.size == one.task_count()
  proved require every id, script in scripts { script.calls == calls_of(id, turns) }
  claim result and identical(one, other)

  run_scripts(edit one, edit scripts)
  answers = take_turns(edit other, turns)
  scripts.map(script => script.answers) == answers and meet(edit one) == meet(edit other)
}

fn meet(edit allocator: Allocator) -> (Fingerprint, List<BadFree>, List<DroppedWrite>) {
  fingerprint = allocator.meet() catch report {
    return match report {
      BadFrees { frees, fingerprint: completed } => (completed, frees, [])
      DroppedWrites { writes, frees, fingerprint: completed } => (completed, frees, writes)
    }
  }

  (fingerprint, [], [])
}

fn take_turn(edit allocator: Allocator, turn: Turn) -> Answer {
  claim if (old allocator).is_valid() { allocator.is_valid() }
  claim if (old allocator).has_true_views() { allocator.has_true_views() }

  make_call(edit allocator.task(turn.id), turn.call)
}

// Returns each task's answers.
fn take_turns(edit allocator: Allocator, turns: [Turn]) -> List<List<Answer>> {
  claim allocator.differs_only_in_tasks(old allocator) and result.size == allocator.task_count()
  claim every id, task in allocator.all_tasks() {
    alone((old allocator).all_tasks()[id], calls_of(id, turns)) is some(end)
      and identical(task, end.task)
      and result[id] == end.answers
  }

  var answers = List.filled(allocator.task_count(), List<Answer>())
  for at, turn in turns {
    invariant allocator.differs_only_in_tasks(old allocator)
      and answers.size == allocator.task_count()
    invariant every id, task in allocator.all_tasks() {
      alone((old allocator).all_tasks()[id], calls_of(id, turns[..at])) is some(end)
        and identical(task, end.task)
        and answers[id] == end.answers
    }

    answers[turn.id].push(make_call(edit allocator.task(turn.id), turn.call))
  }

  answers
}

fn run_scripts(edit allocator: Allocator, edit scripts: [Script]) {
  claim allocator.differs_only_in_tasks(old allocator) and scripts.size == allocator.task_count()
  claim every id, task in allocator.all_tasks() {
    alone((old allocator).all_tasks()[id], (old scripts)[id].calls) is some(end)
      and identical(task, end.task)
      and scripts[id].answers == end.answers
  }

  allocator.run(edit scripts, (edit task, edit script) => {
    script.answers = make_calls(edit task, script.calls)
    if script.ends_in_failure { fail Stopped { id: task.id } }
  }) catch _ {}
}

fn make_calls(edit task: Task, calls: [Call]) -> List<Answer> {
  claim alone(old task, calls) is some(end) and identical(task, end.task) and result == end.answers

  var answers = List<Answer>()
  for at, call in calls {
    invariant alone(old task, calls[..at]) is some(end)
      and identical(task, end.task)
      and answers == end.answers

    answers.push(make_call(edit task, call))
  }

  answers
}

spec fn calls_of(id: Int, turns: [Turn]) -> [Call] {
  last = turns.last() else return []
  earlier = calls_of(id, turns[..turns.size - 1])
  if last.id == id { earlier + [last.call] } else { earlier }
}

spec data Ending { task: Task, answers: List<Answer> }

// How a task ends up, and what it's told, if it makes these calls with no other task there.
spec fn alone(task: Task, calls: [Call]) -> Ending? {
  last = calls.last() else return Ending { task, answers: [] }
  before = try alone(task, calls[..calls.size - 1])
  (after, answer) = try after_call(before.task, last)
  Ending { task: after, answers: before.answers + [answer] }
}

fn after_call(task: Task, call: Call) -> (Task, Answer)? {
  var twin = task.twin()
  answer = make_call(edit twin, call)
  (twin, answer)
}
