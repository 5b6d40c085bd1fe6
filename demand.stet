// Measures how many spare chunks a task needs.

import ./runs { Runs }
import ./sharing { Need }
import ./sizes { Class, class_count }

// Several rounds are remembered, so that a task that works in bursts isn't starved between them.
const remembered_rounds = 4

// No arena has this many chunks, so a task's extra needn't grow past it.
const largest_extra = 1 << 32

pub type Demand {
  round: Round = Round { used_at_start: 0, peak: 0 },
  recent: [Size; remembered_rounds] = [0; remembered_rounds],  // The newest is first.

  // The `refused_lengths` of the remembered rounds before this one, also with the newest first.
  earlier_lengths: [Set<Size>; remembered_rounds - 1] = [Set(), Set(), Set()],

  // What the task has earned by being refused again and again, and how many more meetings it has to
  // be refused again before it loses that.
  extra: Size = 0,
  meetings_left: Size = 0,
}

// What a task has asked for since the last meeting. All but `refused_blocks` count chunks.
type Round {
  used_at_start: Int,
  peak: Int,
  refused_blocks: [Int; class_count] = [0; class_count],
  refused_large: Int = 0,
  refused_lengths: Set<Size> = Set(),
}

pub fn Demand.new() -> Demand { Demand {} }

pub fn Demand.begin_round(edit self, used_chunks: Int) {
  ended = replace(edit @round, Round { used_at_start: used_chunks, peak: used_chunks })
  @earlier_lengths.rotate_right(1)
  @earlier_lengths[0] = take ended.refused_lengths
}

pub fn Demand.note_use(edit self, used_chunks: Int) { @round.peak = max(@round.peak, used_chunks) }

pub fn Demand.note_refused_small(edit self, class: Class) {
  @round.refused_blocks[class] += 1
  @round.refused_lengths.add(1)
}

// However often a task retries, it can't need more than the whole arena.
pub fn Demand.note_refused_large(edit self, length: Size, arena_chunks: Int) {
  @round.refused_large = min(@round.refused_large + length, arena_chunks)
  @round.refused_lengths.add(length)
}

// A round's demand is how far the task's use rose, plus the chunks that its refused blocks would
// have filled.
pub fn Demand.end_round(edit self) {
  var chunks = @round.peak - @round.used_at_start + @round.refused_large
  for class, count in @round.refused_blocks {
    if count > 0 { chunks += count.ceil_div(sizes.slot_count(class)) }
  }

  for age in reverse 1..remembered_rounds { @recent[age] = @recent[age - 1] }
  @recent[0] = chunks
}

// The task is expected to need as much as in its busiest recent round.
pub fn Demand.expected(self) -> Size { @recent.max() else 0 }

// What to ask of this pool. Call it once at each meeting, when the round has ended.
pub fn Demand.take_need(edit self, pool: Runs) -> Need {
  claim is_longest_fitting(result.longest_refused, @round.refused_lengths, pool)
  claim result.longest_refused <= result.refused_lately
  claim every lengths in @earlier_lengths {
    every length in lengths {
      if pool.has_run_of(length) { length <= result.refused_lately }
    }
  }

  longest_refused = longest_fitting(@round.refused_lengths, pool)
  var refused_lately = longest_refused
  for lengths in @earlier_lengths {
    refused_lately = max(refused_lately, longest_fitting(lengths, pool))
  }

  @update_extra(longest_refused)
  Need { demand: @expected(), longest_refused, refused_lately, extra: @extra }
}

// A refused block that can't fit is passed over, or it would use up every turn of a task that falls
// back to a smaller one.
fn longest_fitting(lengths: Set<Size>, pool: Runs) -> Size {
  claim is_longest_fitting(result, lengths, pool)

  if lengths.is_empty() { return 0 }
  room = pool.longest()
  lengths.keys().filter(length => length <= room).max() else 0
}

spec fn is_longest_fitting(longest: Int, lengths: Set<Size>, pool: Runs) -> Bool {
  (longest == 0 or (lengths.has(longest) and pool.has_run_of(longest)))
    and every length in lengths {
      if pool.has_run_of(length) { length <= longest }
    }
}

// Demand only shows how far a job got, and not what it will ask for next or what holes it leaves.
// So each further refusal doubles the extra, which covers any arena within 34 meetings.
fn Demand.update_extra(edit self, refused_block: Size) {
  if refused_block > 0 {
    if @meetings_left > 0 { @extra = min(max(2 * @extra, refused_block), largest_extra) }
    @meetings_left = remembered_rounds
  } else if @meetings_left > 0 {
    @meetings_left -= 1
    if @meetings_left == 0 { @extra = 0 }
  }
}
