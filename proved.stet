// Laws about several calls. This file is only here for its proofs, and users can't import it.

import ./sameplace { Allocator, Refusal, Task }

pub type Call = allocate(Size) | free(Int)
pub type Answer = block(Int) | refused(Refusal) | freed | bad_free

fn make_call(edit task: Task, call: Call) -> Answer {
  match call {
    :allocate(size) => :block(task.allocate(size) catch refusal { return :refused(refusal) })
    :free(offset) => {
      task.free(offset) catch _ { return :bad_free }
      :freed
    }
  }
}

// Two tasks' calls give the same answers, and leave the same state, whichever comes first. Any
// schedule of a round can be turned into any other by such swaps.
pub fn order_is_ignored(
  edit one: Allocator,
  edit other: Allocator,
  a: Int,
  call_a: Call,
  b: Int,
  call_b: Call,
) -> Bool {
  proved require identical(one, other)
  require a != b
  claim result and identical(one, other)

  early_a = make_call(edit one.task(a), call_a)
  late_b = make_call(edit one.task(b), call_b)
  early_b = make_call(edit other.task(b), call_b)
  late_a = make_call(edit other.task(a), call_a)
  early_a == late_a and early_b == late_b
}
