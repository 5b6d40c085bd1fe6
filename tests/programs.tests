// Makes up programs for the other tests to run. The arenas are small, so they often run out.

import random
import sameplace { Allocator, BadFree, BadFrees, Fingerprint, Refusal, chunk_size }

pub type Call = allocate(Size) | free(Int)
pub type Answer = block(Int) | refused(Refusal) | freed | bad_free
pub data Meeting { fingerprint: Fingerprint, bad_frees: List<BadFree> }

pub type ChunkCount = Int where 1 <= it <= 40
pub type TaskCount = Int where 1 <= it <= 5

// Most frees are of a block in `blocks`, whoever owns it. With `has_bugs`, some are wild or
// repeated.
pub fn choose_call(edit rng: random.Rng, edit blocks: List<Int>, has_bugs: Bool) -> Call {
  if blocks.is_empty() or rng.below(100) < 55 { return :allocate(choose_size(edit rng)) }

  at = rng.below(blocks.size)
  if has_bugs and rng.below(8) == 0 {
    return :free(blocks[at] + (rng.choice([0, 0, 1, 16, chunk_size, -chunk_size]) else 0))
  }

  :free(blocks.swap_remove(at))
}

// A few sizes that fill a chunk quickly come up often, so that classes have several slabs.
fn choose_size(edit rng: random.Rng) -> Size {
  match rng.below(10) {
    0 => rng.below(1 << rng.below(17))
    1 => rng.below(1 << (17 + rng.below(6)))
    2 => chunk_size * (1 + rng.below(3)) + rng.below(2)
    3 | 4 | 5 => 16_384
    6 | 7 => 20_000
    else => 32_768
  }
}

pub fn make_call(edit allocator: Allocator, id: Int, call: Call) -> Answer {
  edit task = allocator.task(id)
  match call {
    :allocate(size) => :block(task.allocate(size) catch refusal { return :refused(refusal) })
    :free(offset) => {
      task.free(offset) catch _ { return :bad_free }
      :freed
    }
  }
}

pub fn meet(edit allocator: Allocator) -> Meeting {
  fingerprint = allocator.meet() catch BadFrees { frees, fingerprint: completed } {
    return Meeting { fingerprint: completed, bad_frees: frees }
  }

  Meeting { fingerprint, bad_frees: [] }
}
