// Laws about several calls. This file is only here for its proofs, and users can't import it.

import ./sameplace { Allocator, Count, Refusal, Task }

pub type Call = allocate(Size) | free(Int)
pub type Answer = block(Int) | refused(Refusal) | freed | bad_free
pub data Turn { id: Int, call: Call }
pub type Step = turn(Turn) | meeting

fn make_call(edit task: Task, call: Call) -> Answer {
  match call {
    :allocate(size) => :block(task.allocate(size) catch refusal { return :refused(refusal) })
    :free(offset) => {
      task.free(offset) catch _ { return :bad_free }
      :freed
    }
  }
}

// Two tasks' calls give the same answers, and leave the same state, whichever comes first. Any
// schedule of a round can be turned into any other by such swaps.
pub fn order_is_ignored(
  edit one: Allocator,
  edit other: Allocator,
  a: Int,
  call_a: Call,
  b: Int,
  call_b: Call,
) -> Bool {
  proved require identical(one, other)
  require a != b
  claim result and identical(one, other)

  early_a = make_call(edit one.task(a), call_a)
  late_b = make_call(edit one.task(b), call_b)
  early_b = make_call(edit other.task(b), call_b)
  late_a = make_call(edit other.task(a), call_a)
  early_a == late_a and early_b == late_b
}

// Whatever the tasks call, bad frees included, and whenever they meet, the allocator stays valid.
// The claims on `meet`, and the lemmas on where blocks lie, need only that.
pub fn every_program_keeps_it_valid(
  chunk_count: Count,
  task_count: Count,
  steps: [Step],
) -> Allocator {
  claim result.is_valid()

  var allocator = Allocator.new(chunk_count, task_count)
  for step in steps {
    invariant allocator.is_valid()

    match step {
      :turn(turn) => _ = take_turn(edit allocator, turn)
      :meeting => _ = allocator.meet() catch _ {}
    }
  }

  allocator
}

// Until the next meeting, no task is given any byte of a live block unless its owner frees it,
// however many other tasks do.
pub fn block_is_not_reused(
  edit allocator: Allocator,
  owner: Int,
  offset: Int,
  byte: Int,
  turns: [Turn],
) -> Bool {
  proved require allocator.is_valid() and allocator.is_in_block(owner, offset, byte)
  require not turns.has(Turn { id: owner, call: :free(offset) })
  claim result and allocator.block_at(owner, offset) == (old allocator).block_at(owner, offset)

  for turn in turns {
    invariant allocator.is_valid()
      and allocator.block_at(owner, offset) == (old allocator).block_at(owner, offset)

    :block(start) = take_turn(edit allocator, turn) else continue
    proof sameplace.blocks_never_overlap(allocator, owner, offset, turn.id, start, byte)
    size = allocator.task(turn.id).size_at(start) else return false
    if start <= byte < start + size { return false }
  }

  true
}

fn take_turn(edit allocator: Allocator, turn: Turn) -> Answer {
  claim if (old allocator).is_valid() { allocator.is_valid() }

  make_call(edit allocator.task(turn.id), turn.call)
}
