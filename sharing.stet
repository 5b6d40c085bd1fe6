// Decides which spare chunks each task gets at a meeting.

import ./runs { Run, Runs, covers, total_length }

// What a task's past calls say about its next round. All are numbers of chunks, and the refused
// blocks leave out those that no run of the pool would hold.
pub data Need {
  demand: Size = 0,
  longest_refused: Size = 0,  // In the round that has just ended.
  refused_lately: Size = 0,   // The longest in any remembered round, including that one.
  extra: Size = 0,            // Wanted on top of the demand, from chunks that no demand claims.
}

// Deals out all of the pool, and returns each task's runs.
pub fn deal(take pool: Runs, needs: [Need], first_in_turn: Int) -> List<List<Run>> {
  require 0 <= first_in_turn < needs.size
  claim result.size == needs.size
  claim is_dealt(pool, result)

  // If there's enough for all, each task gets its demand.
  claim if include_refusals(needs) and needs.sum(need => need.demand) <= pool.chunk_count {
    every id, need in needs { total_length(result[id]) >= need.demand }
  }

  // However much the others want, it gets its demand or an even part of what refused blocks leave.
  claim every id, need in needs {
    left = pool.chunk_count - needs.sum(other => other.longest_refused)
    total_length(result[id]) >= min(need.demand, left / needs.size)
  }

  // The task whose turn it is gets a whole run for its refused block, if the pool has one.
  claim gets_run_of(needs[first_in_turn].longest_refused, pool, result[first_in_turn])

  // If that block is large and there's enough for all, one run holds all that the task asked for.
  claim if include_refusals(needs) and needs.sum(need => need.demand) <= pool.chunk_count {
    need = needs[first_in_turn]
    if need.longest_refused > 1 { gets_run_of(need.demand, pool, result[first_in_turn]) }
  }

  // If there's enough for all, it also gets its extra, or an even part of what the demands leave.
  spec unclaimed = (old pool).chunk_count - needs.sum(need => need.demand)
  claim if include_refusals(needs) and unclaimed >= 0 {
    every id, need in needs {
      total_length(result[id]) >= need.demand + min(need.extra, unclaimed / needs.size)
    }
  }

  // While one task is short of its extra, no other gets more than it asked for.
  claim if include_refusals(needs) and unclaimed >= 0 {
    every id, need in needs {
      if total_length(result[id]) < need.demand + need.extra {
        every at, other in needs { total_length(result[at]) <= other.demand + other.extra }
      }
    }
  }

  // A task that's alone in being refused gets a run for its large block, even of an earlier round.
  claim if include_refusals(needs) and unclaimed >= 0 {
    every id, need in needs {
      if max(need.longest_refused, 2) <= need.refused_lately <= need.demand
          and is_refused_alone(id, needs) {
        gets_run_of(need.refused_lately, pool, result[id])
      }
    }
  }

  spec whole = pool
  var blocks = choose_blocks(pool, needs, first_in_turn)
  var shares = shares_with(blocks, pool.chunk_count, needs)
  prove if include_refusals(needs) and unclaimed >= 0 {
    shares.sum() == needs.sum(need => need.demand)
  }

  recall_blocks(pool, needs, shares, edit blocks)
  prove every id in 0..needs.size {
    if is_refused_alone(id, needs) { has_only_block(id, blocks) }
  }

  other_extras = add_extras(pool, needs, edit shares)
  spec counted = shares
  var supplies = List.filled(needs.size, List<Run>())
  serve_refused(edit pool, blocks, first_in_turn, edit shares, edit supplies)
  hand_out(edit pool, shares, edit supplies, proof_only(whole))
  hand_out(edit pool, other_extras, edit supplies, proof_only(whole))
  prove every id in 0..needs.size { total_length(supplies[id]) == counted[id] + other_extras[id] }

  // The surplus is split evenly, since nothing says which task will be the next to grow.
  hand_out(edit pool, even_shares(pool.chunk_count, needs.size), edit supplies, proof_only(whole))
  proof runs.count_is_zero_only_if_empty(pool)
  supplies
}

// Refused blocks come first, whole and in turn. If they only got fair shares, two tasks that each
// need over half of the pool would be refused forever. Returns the length of each task's block, or
// 0 if there's no run left for it.
fn choose_blocks(pool: Runs, needs: [Need], first_in_turn: Int) -> List<Size> {
  proved require 0 <= first_in_turn < needs.size
  claim result.size == needs.size
  claim every id, need in needs { result[id] <= need.longest_refused }
  claim if pool.has_run_of(needs[first_in_turn].longest_refused) {
    result[first_in_turn] == needs[first_in_turn].longest_refused
  }

  var blocks = List<Size>.filled(needs.size, 0), rest = copy pool
  for turn in 0..needs.size {
    invariant if turn == 0 {
      identical(rest, pool)
    } else if pool.has_run_of(needs[first_in_turn].longest_refused) {
      blocks[first_in_turn] == needs[first_in_turn].longest_refused
    }

    id = (first_in_turn + turn) % needs.size
    length = needs[id].longest_refused
    if length > 0 and rest.take_best_fit(length) is not none { blocks[id] = length }
  }

  blocks
}

// A task's share is its block, and a fair part of what the blocks leave for the rest of its demand.
fn shares_with(blocks: [Size], available: Size, needs: [Need]) -> List<Size> {
  proved require blocks.size == needs.size > 0
  proved require every id, need in needs { blocks[id] <= need.longest_refused }
  claim result.size == needs.size and every id, block in blocks { result[id] >= block }
  claim if include_refusals(needs) and needs.sum(need => need.demand) <= available {
    every id, need in needs { result[id] == need.demand }
  }

  claim every id, need in needs {
    left = available - needs.sum(other => other.longest_refused)
    result[id] >= min(need.demand, left / needs.size)
  }

  // Blocks apart, a task that goes short is at most one chunk behind any other.
  claim every id, need in needs {
    if result[id] < need.demand {
      every other, block in blocks { result[other] - block <= result[id] - blocks[id] + 1 }
    }
  }

  demands = List<Size>.filled_by(needs.size, id => max(needs[id].demand - blocks[id], 0))
  fair = fair_shares(available - blocks.sum(), demands)
  proof dividing_keeps_order(
    available - needs.sum(need => need.longest_refused),
    available - blocks.sum(),
    needs.size,
  )
  List.filled_by(needs.size, id => blocks[id] + fair[id])
}

// A task may not ask in every round, so a large block that it was refused earlier still gets a run,
// out of its share. That waits while another task has just been refused, whose run it could take.
fn recall_blocks(pool: Runs, needs: [Need], shares: [Size], edit blocks: [Size]) {
  proved require shares.size == needs.size and blocks.size == needs.size
  claim every id, need in needs {
    blocks[id] == (old blocks)[id]
      or (blocks[id] == need.refused_lately
        and (old blocks)[id] < blocks[id] <= shares[id]
        and pool.has_run_of(blocks[id]))
  }

  claim every id, need in needs {
    if is_refused_alone(id, needs)
        and max((old blocks)[id], 2) <= need.refused_lately <= shares[id]
        and pool.has_run_of(need.refused_lately) {
      blocks[id] == need.refused_lately
    }
  }

  room = pool.longest()
  just_refused = needs.count(need => need.longest_refused > 0)
  for id, need in needs {
    has_to_wait = just_refused > Int(need.longest_refused > 0)
    if not has_to_wait and 1 < need.refused_lately <= min(shares[id], room) {
      blocks[id] = max(blocks[id], need.refused_lately)
    }
  }
}

// Counts out the extras, from the chunks that the shares leave. An extra is of most use in one run
// with its task's share, so it's added to that. But it could then take a run that another task
// needs, so that stops where the longest run would no longer hold every share. Returns the rest.
fn add_extras(pool: Runs, needs: [Need], edit shares: [Size]) -> List<Size> {
  proved require shares.size == needs.size > 0
  spec unclaimed = pool.chunk_count - (old shares).sum()
  claim result.size == needs.size
  claim every id, share in old shares {
    shares[id] == share or (shares[id] > share and pool.has_run_of(shares[id]))
  }

  claim every id, need in needs {
    extra = shares[id] - (old shares)[id] + result[id]
    min(need.extra, unclaimed / needs.size) <= extra <= need.extra
      and if extra < need.extra { shares.sum() + result.sum() == pool.chunk_count }
  }

  claimed = shares.sum()
  var extras = fair_shares(pool.chunk_count - claimed, needs.map(need => need.extra))
  spec counted = extras
  joined = fair_shares(max(pool.longest() - claimed, 0), extras)
  for id, count in joined {
    invariant shares.sum() + extras.sum() == claimed + counted.sum()

    shares[id] += count
    extras[id] -= count
  }

  extras
}

// Gives each task a run for its block, in turn, and takes that off its share. For a large block the
// run is the whole share if it can be. In a run of just the block's length, the task's earlier
// requests could take the block's place, and it would be refused again after every meeting.
fn serve_refused(
  edit pool: Runs,
  blocks: [Size],
  first_in_turn: Int,
  edit shares: [Size],
  edit supplies: [List<Run>],
) {
  proved require 0 <= first_in_turn < blocks.size
  proved require shares.size == blocks.size and every id, block in blocks { shares[id] >= block }
  proved require supplies.size == blocks.size and every supply in supplies { supply.is_empty() }
  claim is_partly_dealt(old pool, pool, supplies)
  claim every id, share in old shares { total_length(supplies[id]) + shares[id] == share }
  claim pool.chunk_count - shares.sum() == old pool.chunk_count - (old shares).sum()
  claim gets_run_of(blocks[first_in_turn], old pool, supplies[first_in_turn])
  claim if blocks[first_in_turn] > 1 {
    gets_run_of((old shares)[first_in_turn], old pool, supplies[first_in_turn])
  }

  // A task that's the only one with a block gets its run whoever's turn it is.
  claim every id, block in blocks {
    if has_only_block(id, blocks) { gets_run_of(block, old pool, supplies[id]) }
  }

  for turn in 0..blocks.size {
    invariant every id, block in blocks {
      if has_only_block(id, blocks) {
        own_turn = id - first_in_turn + if id < first_in_turn { blocks.size } else { 0 }
        if turn <= own_turn {
          identical(pool, old pool) and supplies[id].is_empty()
        } else {
          gets_run_of(block, old pool, supplies[id])
        }
      }
    }

    invariant is_partly_dealt(old pool, pool, supplies)
    invariant every id, share in old shares { total_length(supplies[id]) + shares[id] == share }
    invariant if turn == 0 {
      identical(pool, old pool) and supplies[first_in_turn].is_empty()
    } else {
      gets_run_of(blocks[first_in_turn], old pool, supplies[first_in_turn])
        and if blocks[first_in_turn] > 1 {
          gets_run_of((old shares)[first_in_turn], old pool, supplies[first_in_turn])
        }
    }

    id = (first_in_turn + turn) % blocks.size
    if blocks[id] == 0 { continue }
    wanted = if blocks[id] > 1 { shares[id] } else { 1 }
    run = pool.take_best_fit(wanted) else pool.take_best_fit(blocks[id]) else continue
    supplies[id].push(run)
    shares[id] -= run.length()
  }
}

// Gives each task its share in as few runs as it can.
fn hand_out(edit pool: Runs, shares: [Size], edit supplies: [List<Run>], whole: ProofOnly<Runs>) {
  proved require is_partly_dealt(whole, pool, supplies) and shares.size == supplies.size
  claim is_partly_dealt(whole, pool, supplies)
  claim pool.chunk_count == old pool.chunk_count - shares.sum()
  claim every id, supply in old supplies { supply.is_prefix_of(supplies[id]) }
  claim every id, share in shares {
    total_length(supplies[id]) == total_length((old supplies)[id]) + share
  }

  for id, share in shares {
    invariant pool.chunk_count == old pool.chunk_count - shares[..id].sum()

    var left = share
    while left > 0 {
      invariant is_partly_dealt(whole, pool, supplies) and left >= 0
      invariant pool.chunk_count == old pool.chunk_count - shares[..id].sum() - share + left
      invariant every other in 0..shares.size {
        total_length(supplies[other])
          == total_length((old supplies)[other])
            + if other < id { shares[other] } else if other == id { share - left } else { 0 }
      }

      run = pool.take_up_to(left) else panic("the shares add up to no more than the pool")
      supplies[id].push(run)
      left -= run.length()
    }
  }
}

fn even_shares(available: Size, task_count: Size) -> List<Size> {
  require task_count > 0
  claim result.size == task_count and result.sum() == available
  claim every share in result {
    available / task_count <= share <= min(available / task_count + 1, available)
  }

  List.filled_by(task_count, id => available / task_count + Int(id < available % task_count))
}

// Meets every demand if it can. Otherwise it meets the small ones, and splits the rest evenly among
// the large, so that a greedy task can't starve a modest one.
fn fair_shares(available: Size, demands: [Size]) -> List<Size> {
  claim result.size == demands.size and result.sum() <= available
  claim every id, share in result { share <= demands[id] }
  claim if demands.sum() <= available { result == demands } else { result.sum() == available }

  claim every id, share in result { share >= min(demands[id], available / demands.size) }

  // A task that goes short is at most one chunk behind any other, however much that one asked for.
  claim every id, share in result {
    if share < demands[id] {
      every other in result { other <= share + 1 }
    }
  }

  if demands.sum() <= available { return demands }

  level = highest_level(available, demands)
  var shares = List<Size>(), left = available - total_up_to(level, demands)
  spec left_over = left

  for at, demand in demands {
    invariant shares.size == at
      and left == max(left_over - demands[..at].count(other => other > level), 0)
    invariant shares.sum() + left == demands[..at].sum(other => min(other, level)) + left_over
    invariant every id, share in shares {
      min(demands[id], level) <= share <= min(demands[id], level + 1)
    }

    extra = Int(demand > level and left > 0)
    shares.push(min(demand, level) + extra)
    left -= extra
  }

  shares
}

// Returns the highest limit, up to `available`, at which all the limited demands can be met.
fn highest_level(available: Size, demands: [Size]) -> Size {
  claim result <= available and total_up_to(result, demands) <= available
  claim result == available or total_up_to(result + 1, demands) > available

  var low = 0, high = available
  while low < high {
    middle = high - (high - low) / 2
    if total_up_to(middle, demands) <= available { low = middle } else { high = middle - 1 }
  }

  low
}

fn total_up_to(level: Int, demands: [Size]) -> Int { demands.sum(demand => min(demand, level)) }

proof fn dividing_keeps_order(low: Int, high: Int, count: Int) {
  require low <= high and count > 0
  claim low / count <= high / count
}

// Each chunk of the pool is in just one task's supply, and no other chunk is in any.
pub spec fn is_dealt(pool: Runs, supplies: [List<Run>]) -> Bool {
  are_apart(supplies) and every chunk: Int { pool.has(chunk) == is_supplied(supplies, chunk) }
}

spec fn is_partly_dealt(whole: Runs, rest: Runs, supplies: [List<Run>]) -> Bool {
  are_apart(supplies) and every chunk: Int {
    Int(whole.has(chunk)) == Int(rest.has(chunk)) + Int(is_supplied(supplies, chunk))
  }
}

pub spec fn is_supplied(supplies: [List<Run>], chunk: Int) -> Bool {
  any id in 0..supplies.size { covers(supplies[id], chunk) }
}

pub spec fn are_apart(supplies: [List<Run>]) -> Bool {
  every id in 0..supplies.size {
    every other in 0..supplies.size {
      every chunk: Int {
        if covers(supplies[id], chunk) and covers(supplies[other], chunk) { id == other }
      }
    }
  }
}

// Each demand counts its task's longest refused block, as a measured one does.
spec fn include_refusals(needs: [Need]) -> Bool {
  every need in needs { need.longest_refused <= need.demand }
}

spec fn is_refused_alone(id: Int, needs: [Need]) -> Bool {
  every other, need in needs {
    other == id or (need.longest_refused == 0 and need.refused_lately == 0)
  }
}

spec fn has_only_block(id: Int, blocks: [Size]) -> Bool {
  every other, block in blocks { other == id or block == 0 }
}

// If the pool has a run of this length, the supply starts with one that's at least as long.
spec fn gets_run_of(length: Int, pool: Runs, supply: [Run]) -> Bool {
  if length > 0 and pool.has_run_of(length) {
    supply.size > 0 and supply[0].end - supply[0].start >= length
  }
}
