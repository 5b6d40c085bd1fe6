// Measures how many spare chunks a task needs.

import ./sharing { Need }
import ./sizes { Class, class_count }

// Several rounds are remembered, so that a task that works in bursts isn't starved between them.
const remembered_rounds = 4

pub type Demand {
  round: Round = Round { used_at_start: 0, peak: 0 },
  recent: [Size; remembered_rounds] = [0; remembered_rounds],  // The newest is first.
}

// What a task has asked for since the last meeting. All but `refused_blocks` count chunks.
type Round {
  used_at_start: Int,
  peak: Int,
  refused_blocks: [Int; class_count] = [0; class_count],
  refused_large: Int = 0,
  longest_refused: Size = 0,
}

pub fn Demand.new() -> Demand { Demand {} }

pub fn Demand.begin_round(edit self, used_chunks: Int) {
  @round = Round { used_at_start: used_chunks, peak: used_chunks }
}

pub fn Demand.note_use(edit self, used_chunks: Int) { @round.peak = max(@round.peak, used_chunks) }

pub fn Demand.note_refused_small(edit self, class: Class) {
  @round.refused_blocks[class] += 1
  @round.longest_refused = max(@round.longest_refused, 1)
}

// However often a task retries, it can't need more than the whole arena.
pub fn Demand.note_refused_large(edit self, length: Size, arena_chunks: Int) {
  @round.refused_large = min(@round.refused_large + length, arena_chunks)
  @round.longest_refused = max(@round.longest_refused, length)
}

// A round's demand is how far the task's use rose, plus the chunks that its refused blocks would
// have filled. The task is expected to need as much as in its busiest recent round.
pub fn Demand.end_round(edit self) -> Need {
  var chunks = @round.peak - @round.used_at_start + @round.refused_large
  for class, count in @round.refused_blocks {
    if count > 0 { chunks += count.ceil_div(sizes.slot_count(class)) }
  }

  for age in reverse 1..remembered_rounds { @recent[age] = @recent[age - 1] }
  @recent[0] = chunks
  Need { demand: @recent.max() else 0, longest_refused: @round.longest_refused }
}
