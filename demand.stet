// Measures how many spare chunks a task needs.

import ./runs { Runs }
import ./sharing { Need }
import ./sizes { Class, class_count }

// Several rounds are remembered, so that a task that works in bursts isn't starved between them.
const remembered_rounds = 4

// No arena has this many chunks, so a task's extra needn't grow past it.
const largest_extra = 1 << 32

pub type Demand {
  round: Round = Round { used_at_start: 0, peak: 0 },

  // The newest is first.
  recent: [PastRound; remembered_rounds] = [PastRound {}, PastRound {}, PastRound {}, PastRound {}],

  extra: Size = 0,  // What the task has earned by being refused again and again.
}

// What a task has asked for since the last meeting. Uses and lengths are in chunks.
type Round {
  used_at_start: Int,
  peak: Int,
  small_refusals: [Int; class_count] = [0; class_count],  // The number of requests in each class.
  refused_large_chunks: Int = 0,
  refused_lengths: Set<Size> = Set(),
}

// What's remembered of a round that has ended.
type PastRound {
  demand: Size = 0,
  refused_lengths: Set<Size> = Set(),  // Each meeting looks again at which of these would fit.
  refused_block: Size = 0,             // The longest that would fit at its own meeting, or 0.
}

pub fn Demand.new() -> Demand { Demand {} }

pub fn Demand.begin_round(edit self, used_chunks: Int) {
  @round = Round { used_at_start: used_chunks, peak: used_chunks }
}

pub fn Demand.note_use(edit self, used_chunks: Int) { @round.peak = max(@round.peak, used_chunks) }

pub fn Demand.note_refused_small(edit self, class: Class) {
  @round.small_refusals[class] += 1
  @round.refused_lengths.add(1)
}

// However often a task retries, it can't need more than the whole arena.
pub fn Demand.note_refused_large(edit self, length: Size, arena_chunks: Int) {
  @round.refused_large_chunks = min(@round.refused_large_chunks + length, arena_chunks)
  @round.refused_lengths.add(length)
}

// Remembers the round that has just ended, and forgets the oldest. The pool has every spare chunk.
pub fn Demand.record_round(edit self, pool: Runs) {
  claim identical(@recent[0].refused_lengths, old @round.refused_lengths)
  claim is_longest_fitting(@recent[0].refused_block, @recent[0].refused_lengths, pool)

  // Demand only shows how far a job got, and not what it will ask for next or what holes it leaves.
  // So each further refusal doubles the extra, which covers any arena within 34 meetings.
  refused_block = longest_fitting(@round.refused_lengths, pool)
  if refused_block > 0 and @was_refused_lately() {
    @extra = min(max(2 * @extra, refused_block), largest_extra)
  }

  @recent.rotate_right(1)
  @recent[0] = PastRound {
    demand: @round.demand(),
    refused_lengths: replace(edit @round.refused_lengths, Set()),
    refused_block,
  }

  if not @was_refused_lately() { @extra = 0 }
}

// The task is expected to need as much as in its busiest recent round.
pub fn Demand.expected(self) -> Size { @recent.max_by(round => round.demand)?.demand else 0 }

// What to ask of the pool that the latest round was recorded with.
pub fn Demand.need(self, pool: Runs) -> Need {
  claim result.longest_refused == @recent[0].refused_block <= result.refused_lately
  claim every round in @recent[1..] {
    every length in round.refused_lengths {
      if pool.has_run_of(length) { length <= result.refused_lately }
    }
  }

  longest_refused = @recent[0].refused_block
  var refused_lately = longest_refused
  for round in @recent[1..] {
    refused_lately = max(refused_lately, longest_fitting(round.refused_lengths, pool))
  }

  Need { demand: @expected(), longest_refused, refused_lately, extra: @extra }
}

fn Demand.was_refused_lately(self) -> Bool { @recent.any(round => round.refused_block > 0) }

// How far the task's use rose, plus the chunks that its refused requests would have filled.
fn Round.demand(self) -> Size {
  growth = @peak - @used_at_start
  if @refused_lengths.is_empty() { return growth }

  var chunks = growth + @refused_large_chunks
  for class, count in @small_refusals {
    if count > 0 { chunks += count.ceil_div(sizes.slot_count(class)) }
  }

  chunks
}

// A request that can't fit is passed over, or it would use up every turn of a task that falls back
// to a smaller one.
fn longest_fitting(lengths: Set<Size>, pool: Runs) -> Size {
  claim is_longest_fitting(result, lengths, pool)

  if lengths.is_empty() { return 0 }
  room = pool.longest()
  var longest = 0
  for length in lengths {
    if length <= room { longest = max(longest, length) }
  }

  longest
}

spec fn is_longest_fitting(longest: Int, lengths: Set<Size>, pool: Runs) -> Bool {
  (longest == 0 or (lengths.has(longest) and pool.has_run_of(longest)))
    and every length in lengths {
      if pool.has_run_of(length) { length <= longest }
    }
}
