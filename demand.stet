// Measures how many spare chunks a task needs.

import ./runs { Runs }
import ./sharing { Need }
import ./sizes { Class, class_count }

// Several rounds are remembered, so that a task that works in bursts isn't starved between them.
const remembered_rounds = 4

pub type Demand {
  round: Round = Round { used_at_start: 0, peak: 0 },
  recent: [Size; remembered_rounds] = [0; remembered_rounds],  // The newest is first.
}

// What a task has asked for since the last meeting. All but `refused_blocks` count chunks.
type Round {
  used_at_start: Int,
  peak: Int,
  refused_blocks: [Int; class_count] = [0; class_count],
  refused_large: Int = 0,
  refused_lengths: Set<Size> = Set(),
}

pub fn Demand.new() -> Demand { Demand {} }

pub fn Demand.begin_round(edit self, used_chunks: Int) {
  @round = Round { used_at_start: used_chunks, peak: used_chunks }
}

pub fn Demand.note_use(edit self, used_chunks: Int) { @round.peak = max(@round.peak, used_chunks) }

pub fn Demand.note_refused_small(edit self, class: Class) {
  @round.refused_blocks[class] += 1
  @round.refused_lengths.add(1)
}

// However often a task retries, it can't need more than the whole arena.
pub fn Demand.note_refused_large(edit self, length: Size, arena_chunks: Int) {
  @round.refused_large = min(@round.refused_large + length, arena_chunks)
  @round.refused_lengths.add(length)
}

// A round's demand is how far the task's use rose, plus the chunks that its refused blocks would
// have filled.
pub fn Demand.end_round(edit self) {
  var chunks = @round.peak - @round.used_at_start + @round.refused_large
  for class, count in @round.refused_blocks {
    if count > 0 { chunks += count.ceil_div(sizes.slot_count(class)) }
  }

  for age in reverse 1..remembered_rounds { @recent[age] = @recent[age - 1] }
  @recent[0] = chunks
}

// The task is expected to need as much as in its busiest recent round.
pub fn Demand.expected(self) -> Size { @recent.max() else 0 }

// What to ask of this pool, once the round has ended. A refused block that can't fit is passed
// over, or it would use up every turn of a task that falls back to a smaller one.
pub fn Demand.need(self, pool: Runs) -> Need {
  claim result.longest_refused == 0
    or (@round.refused_lengths.has(result.longest_refused)
      and pool.has_run_of(result.longest_refused))
  claim every length in @round.refused_lengths {
    if pool.has_run_of(length) { length <= result.longest_refused }
  }

  room = pool.longest()
  fitting = @round.refused_lengths.keys().filter(length => length <= room)
  Need { demand: @expected(), longest_refused: fitting.max() else 0 }
}
