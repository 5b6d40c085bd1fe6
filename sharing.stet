// Decides which spare chunks each task gets at a meeting.

import ./runs { Run, Runs, covers, total_length }

// What a task's past calls say about its next round. All are numbers of chunks, and the refused
// blocks leave out those that no run of the pool would hold.
pub data Need {
  demand: Size = 0,
  longest_refused: Size = 0,  // In the round that has just ended.
  refused_lately: Size = 0,   // The longest in any remembered round, including that one.
  extra: Size = 0,            // Wanted on top of the demand, from chunks that no demand claims.
}

// How many chunks a task is to get, before it's decided which.
type Portion {
  share: Size,         // What it gets for its demand.
  block: Size,         // How much of that has to be in one run, or 0.
  joined_extra: Size,  // The part of its extra that's handed out with its share.
  later_extra: Size,   // The part that's handed out after every task's share.
}
  claim @block <= @share

fn Portion.joined_share(self) -> Size { @share + @joined_extra }

spec fn Portion.total(self) -> Int { @share + @joined_extra + @later_extra }

// Deals out all of the pool, and returns each task's runs.
pub fn deal(take pool: Runs, needs: [Need], first_in_turn: Int) -> List<List<Run>> {
  require 0 <= first_in_turn < needs.size
  spec is_enough = is_enough_for_all((old pool).chunk_count, needs)
  claim result.size == needs.size
  claim is_dealt(pool, result)

  // However much the others want, a task gets its demand or an even part of what refused blocks
  // leave.
  claim every id, need in needs {
    total_length(result[id]) >= min(need.demand, even_part(pool.chunk_count, needs))
  }

  // The task whose turn it is gets a whole run for its refused block, if the pool has one.
  claim gets_run_of(needs[first_in_turn].longest_refused, pool, result[first_in_turn])

  // If there's enough for all, each task gets its demand.
  claim if is_enough {
    every id, need in needs { total_length(result[id]) >= need.demand }
  }

  // It also gets its extra, or an even part of what the demands leave.
  claim if is_enough {
    unclaimed = pool.chunk_count - needs.sum(need => need.demand)
    every id, need in needs {
      total_length(result[id]) >= need.demand + min(need.extra, unclaimed / needs.size)
    }
  }

  // While one task is short of its extra, no other gets more than it asked for.
  claim if is_enough {
    every id, need in needs {
      if total_length(result[id]) < need.demand + need.extra {
        every at, other in needs { total_length(result[at]) <= other.demand + other.extra }
      }
    }
  }

  // If the task whose turn it is was refused a large block, one run holds all that it asked for.
  claim if is_enough {
    need = needs[first_in_turn]
    if need.longest_refused > 1 { gets_run_of(need.demand, pool, result[first_in_turn]) }
  }

  // A task that's alone in being refused gets a run for its large block, even of an earlier round.
  claim if is_enough {
    every id, need in needs {
      if max(need.longest_refused, 2) <= need.refused_lately <= need.demand
          and is_refused_alone(id, needs) {
        gets_run_of(need.refused_lately, pool, result[id])
      }
    }
  }

  portions = count_portions(pool, needs, first_in_turn)
  choose_runs(pool, portions, first_in_turn)
}

// Decides how many chunks each task gets: first for its demand, and then for its extra.
fn count_portions(pool: Runs, needs: [Need], first_in_turn: Int) -> List<Portion> {
  proved require 0 <= first_in_turn < needs.size
  claim result.size == needs.size
  claim every id, portion in result {
    portion.share >= min(needs[id].demand, even_part(pool.chunk_count, needs))
  }

  claim if is_enough_for_all(pool.chunk_count, needs) {
    every id, portion in result { portion.share == needs[id].demand }
  }

  // An extra gets at least an even part of what the shares leave, and is only short if that's gone.
  claim every id, portion in result {
    unclaimed = pool.chunk_count - result.sum(other => other.share)
    extra = portion.joined_extra + portion.later_extra
    min(needs[id].extra, unclaimed / needs.size) <= extra <= needs[id].extra
      and if extra < needs[id].extra { result.sum(other => other.total()) == pool.chunk_count }
  }

  claim every portion in result {
    portion.joined_extra == 0 or pool.has_run_of(portion.share + portion.joined_extra)
  }

  // A block is only longer than the latest refused one if it's an earlier one that would fit.
  claim every id, portion in result {
    portion.block <= needs[id].longest_refused
      or (portion.block == needs[id].refused_lately and pool.has_run_of(portion.block))
  }

  claim if pool.has_run_of(needs[first_in_turn].longest_refused) {
    result[first_in_turn].block >= needs[first_in_turn].longest_refused
  }

  claim every id, need in needs {
    if is_refused_alone(id, needs)
        and max(need.longest_refused, 2) <= need.refused_lately <= result[id].share
        and pool.has_run_of(need.refused_lately) {
      result[id].block == need.refused_lately
    }
  }

  set_aside = set_aside_blocks(pool, needs, first_in_turn)
  shares = shares_with(set_aside, pool.chunk_count, needs)
  claimed = shares.sum()
  extras = fair_shares(pool.chunk_count - claimed, needs.map(need => need.extra))

  // An extra is of most use in one run with its task's share. But it could then take a run that
  // another task needs, so joining stops where the longest run would no longer hold every share.
  longest_run = pool.longest()
  joined = fair_shares(max(longest_run - claimed, 0), extras)
  prove every id, share in shares { joined[id] == 0 or share + joined[id] <= longest_run }

  refused_tasks = needs.count(need => need.longest_refused > 0)
  List.filled_by(needs.size, id => Portion {
    share: shares[id],
    block: max(set_aside[id], needs[id].earlier_block(min(shares[id], longest_run), refused_tasks)),
    joined_extra: joined[id],
    later_extra: extras[id] - joined[id],
  })
}

// A task may not ask in every round, so a large block that it was refused lately still gets a run,
// if there's room. That waits while another task has just been refused, whose run it could take.
fn Need.earlier_block(self, room: Int, refused_tasks: Int) -> Size {
  has_to_wait = refused_tasks > Int(@longest_refused > 0)
  if not has_to_wait and 1 < @refused_lately <= room { @refused_lately } else { 0 }
}

// Refused blocks come first, whole and in turn. If they only got fair shares, two tasks that each
// need over half of the pool would be refused forever. Returns the length of each task's block, or
// 0 if there's no run left for it.
fn set_aside_blocks(pool: Runs, needs: [Need], first_in_turn: Int) -> List<Size> {
  proved require 0 <= first_in_turn < needs.size
  claim result.size == needs.size
  claim every id, need in needs { result[id] <= need.longest_refused }
  claim if pool.has_run_of(needs[first_in_turn].longest_refused) {
    result[first_in_turn] == needs[first_in_turn].longest_refused
  }

  var blocks = List<Size>.filled(needs.size, 0), rest = copy pool
  for turn in 0..needs.size {
    invariant if turn == 0 {
      identical(rest, pool)
    } else if pool.has_run_of(needs[first_in_turn].longest_refused) {
      blocks[first_in_turn] == needs[first_in_turn].longest_refused
    }

    id = (first_in_turn + turn) % needs.size
    length = needs[id].longest_refused
    if length > 0 and rest.take_best_fit(length) is not none { blocks[id] = length }
  }

  blocks
}

// A task's share is its block, and a fair part of what the blocks leave for the rest of its demand.
fn shares_with(blocks: [Size], available: Size, needs: [Need]) -> List<Size> {
  proved require blocks.size == needs.size > 0
  proved require every id, need in needs { blocks[id] <= need.longest_refused }
  claim result.size == needs.size and every id, block in blocks { result[id] >= block }
  claim if is_enough_for_all(available, needs) {
    every id, need in needs { result[id] == need.demand }
  }

  claim every id, need in needs { result[id] >= min(need.demand, even_part(available, needs)) }

  // Blocks apart, a task that goes short is at most one chunk behind any other.
  claim every id, need in needs {
    if result[id] < need.demand {
      every other, block in blocks { result[other] - block <= result[id] - blocks[id] + 1 }
    }
  }

  demands = List<Size>.filled_by(needs.size, id => max(needs[id].demand - blocks[id], 0))
  fair = fair_shares(available - blocks.sum(), demands)
  proof dividing_keeps_order(
    available - needs.sum(need => need.longest_refused),
    available - blocks.sum(),
    needs.size,
  )
  List.filled_by(needs.size, id => blocks[id] + fair[id])
}

// Decides which chunks make up each task's portion, and splits the rest of the pool evenly.
fn choose_runs(take pool: Runs, portions: [Portion], first_in_turn: Int) -> List<List<Run>> {
  proved require 0 <= first_in_turn < portions.size
  claim result.size == portions.size and is_dealt(pool, result)
  claim every id, portion in portions { total_length(result[id]) >= portion.total() }
  claim if portions.sum(portion => portion.total()) == pool.chunk_count {
    every id, portion in portions { total_length(result[id]) == portion.total() }
  }

  claim are_blocks_served(pool, portions, first_in_turn, result)

  spec whole = pool
  var supplies = serve_blocks(edit pool, portions, first_in_turn)
  unserved = List<Size>.filled_by(portions.size, id => {
    portions[id].joined_share() - supplies[id].sum(run => run.length())
  })

  later_extras = portions.map(portion => portion.later_extra)
  hand_out(edit pool, unserved, edit supplies, proof_only(whole))
  hand_out(edit pool, later_extras, edit supplies, proof_only(whole))

  // The surplus is split evenly, since nothing says which task will be the next to grow.
  surplus = even_shares(pool.chunk_count, portions.size)
  hand_out(edit pool, surplus, edit supplies, proof_only(whole))
  proof runs.count_is_zero_only_if_empty(pool)
  supplies
}

// Begins each task's supply with a run for its block, in turn.
fn serve_blocks(edit pool: Runs, portions: [Portion], first_in_turn: Int) -> List<List<Run>> {
  proved require 0 <= first_in_turn < portions.size
  claim result.size == portions.size and is_partly_dealt(old pool, pool, result)
  claim pool.chunk_count + result.sum(supply => total_length(supply)) == old pool.chunk_count
  claim are_blocks_served(old pool, portions, first_in_turn, result)

  var supplies = List.filled(portions.size, List<Run>())
  for turn in 0..portions.size {
    invariant supplies.size == portions.size and is_partly_dealt(old pool, pool, supplies)
    invariant pool.chunk_count + supplies.sum(supply => total_length(supply))
      == old pool.chunk_count
    invariant every id, portion in portions {
      if has_only_block(id, portions) {
        own_turn = id - first_in_turn + if id < first_in_turn { portions.size } else { 0 }
        if turn <= own_turn {
          identical(pool, old pool) and supplies[id].is_empty()
        } else {
          is_served(portion, old pool, supplies[id])
        }
      }
    }

    invariant if turn == 0 {
      identical(pool, old pool) and supplies[first_in_turn].is_empty()
    } else {
      is_served(portions[first_in_turn], old pool, supplies[first_in_turn])
    }

    id = (first_in_turn + turn) % portions.size
    if take_run_for(portions[id], edit pool) is some(run) { supplies[id].push(run) }
  }

  supplies
}

// For a large block the run is the whole share if it can be. In a run of just the block's length,
// the task's earlier requests could take the block's place, and it would be refused again after
// every meeting.
fn take_run_for(portion: Portion, edit pool: Runs) -> Run? {
  if portion.block == 0 { return none }
  wanted = if portion.block > 1 { portion.joined_share() } else { 1 }
  pool.take_best_fit(wanted) else pool.take_best_fit(portion.block)
}

// Gives each task that many more chunks, in as few runs as it can.
fn hand_out(edit pool: Runs, counts: [Size], edit supplies: [List<Run>], whole: ProofOnly<Runs>) {
  proved require is_partly_dealt(whole, pool, supplies) and counts.size == supplies.size
  claim is_partly_dealt(whole, pool, supplies)
  claim pool.chunk_count == old pool.chunk_count - counts.sum()
  claim every id, supply in old supplies { supply.is_prefix_of(supplies[id]) }
  claim every id, count in counts {
    total_length(supplies[id]) == total_length((old supplies)[id]) + count
  }

  for id, count in counts {
    invariant pool.chunk_count == old pool.chunk_count - counts[..id].sum()

    var left = count
    while left > 0 {
      invariant is_partly_dealt(whole, pool, supplies) and left >= 0
      invariant pool.chunk_count == old pool.chunk_count - counts[..id].sum() - count + left
      invariant every other in 0..counts.size {
        total_length(supplies[other])
          == total_length((old supplies)[other])
            + if other < id { counts[other] } else if other == id { count - left } else { 0 }
      }

      run = pool.take_up_to(left) else panic("the shares add up to no more than the pool")
      supplies[id].push(run)
      left -= run.length()
    }
  }
}

fn even_shares(available: Size, task_count: Size) -> List<Size> {
  require task_count > 0
  claim result.size == task_count and result.sum() == available
  claim every share in result {
    available / task_count <= share <= min(available / task_count + 1, available)
  }

  List.filled_by(task_count, id => available / task_count + Int(id < available % task_count))
}

// Meets every demand if it can. Otherwise it meets the small ones, and splits the rest evenly among
// the large, so that a greedy task can't starve a modest one.
fn fair_shares(available: Size, demands: [Size]) -> List<Size> {
  claim result.size == demands.size and result.sum() <= available
  claim every id, share in result { share <= demands[id] }
  claim if demands.sum() <= available { result == demands } else { result.sum() == available }

  claim every id, share in result { share >= min(demands[id], available / demands.size) }

  // A task that goes short is at most one chunk behind any other, however much that one asked for.
  claim every id, share in result {
    if share < demands[id] {
      every other in result { other <= share + 1 }
    }
  }

  if demands.sum() <= available { return demands }

  level = highest_level(available, demands)
  var shares = List<Size>(), left = available - total_up_to(level, demands)
  spec left_over = left

  for at, demand in demands {
    invariant shares.size == at
      and left == max(left_over - demands[..at].count(other => other > level), 0)
    invariant shares.sum() + left == demands[..at].sum(other => min(other, level)) + left_over
    invariant every id, share in shares {
      min(demands[id], level) <= share <= min(demands[id], level + 1)
    }

    one_more = Int(demand > level and left > 0)
    shares.push(min(demand, level) + one_more)
    left -= one_more
  }

  shares
}

// Returns the highest limit, up to `available`, at which all the limited demands can be met.
fn highest_level(available: Size, demands: [Size]) -> Size {
  claim result <= available and total_up_to(result, demands) <= available
  claim result == available or total_up_to(result + 1, demands) > available

  var low = 0, high = available
  while low < high {
    middle = high - (high - low) / 2
    if total_up_to(middle, demands) <= available { low = middle } else { high = middle - 1 }
  }

  low
}

fn total_up_to(level: Int, demands: [Size]) -> Int { demands.sum(demand => min(demand, level)) }

proof fn dividing_keeps_order(low: Int, high: Int, count: Int) {
  require low <= high and count > 0
  claim low / count <= high / count
}

// Each chunk of the pool is in just one task's supply, and no other chunk is in any.
pub spec fn is_dealt(pool: Runs, supplies: [List<Run>]) -> Bool {
  are_apart(supplies) and every chunk: Int { pool.has(chunk) == is_supplied(supplies, chunk) }
}

spec fn is_partly_dealt(whole: Runs, rest: Runs, supplies: [List<Run>]) -> Bool {
  are_apart(supplies) and every chunk: Int {
    Int(whole.has(chunk)) == Int(rest.has(chunk)) + Int(is_supplied(supplies, chunk))
  }
}

pub spec fn is_supplied(supplies: [List<Run>], chunk: Int) -> Bool {
  any id in 0..supplies.size { covers(supplies[id], chunk) }
}

pub spec fn are_apart(supplies: [List<Run>]) -> Bool {
  every id in 0..supplies.size {
    every other in 0..supplies.size {
      every chunk: Int {
        if covers(supplies[id], chunk) and covers(supplies[other], chunk) { id == other }
      }
    }
  }
}

// The chunks cover all the demands, and each demand counts its task's refused block, as a measured
// one does.
spec fn is_enough_for_all(available: Int, needs: [Need]) -> Bool {
  needs.sum(need => need.demand) <= available
    and every need in needs { need.longest_refused <= need.demand }
}

// What each task would get if the refused blocks were left out, and the rest were split evenly.
spec fn even_part(available: Int, needs: [Need]) -> Int {
  (available - needs.sum(need => need.longest_refused)) / max(needs.size, 1)
}

spec fn is_refused_alone(id: Int, needs: [Need]) -> Bool {
  every other, need in needs {
    other == id or (need.longest_refused == 0 and need.refused_lately == 0)
  }
}

spec fn has_only_block(id: Int, portions: [Portion]) -> Bool {
  every other, portion in portions { other == id or portion.block == 0 }
}

// The task whose turn it is has been served, and so has one that's the only one with a block.
spec fn are_blocks_served(
  pool: Runs,
  portions: [Portion],
  first_in_turn: Int,
  supplies: [List<Run>],
) -> Bool {
  supplies.size == portions.size and every id, portion in portions {
    if id == first_in_turn or has_only_block(id, portions) {
      is_served(portion, pool, supplies[id])
    }
  }
}

// The supply starts with a run for the block, and for a large block, with one for the whole share.
spec fn is_served(portion: Portion, pool: Runs, supply: [Run]) -> Bool {
  gets_run_of(portion.block, pool, supply)
    and if portion.block > 1 {
      gets_run_of(portion.share + portion.joined_extra, pool, supply)
    }
}

// If the pool has a run of this length, the supply starts with one that's at least as long.
spec fn gets_run_of(length: Int, pool: Runs, supply: [Run]) -> Bool {
  if length > 0 and pool.has_run_of(length) {
    supply.size > 0 and supply[0].end - supply[0].start >= length
  }
}
