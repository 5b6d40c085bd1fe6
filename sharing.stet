// Decides which spare chunks each task gets at a meeting.

import ./runs { Run, Runs, covers, total_length }

// What a task's past calls say about its next round. Both are numbers of chunks.
pub data Need { demand: Size = 0, longest_refused: Size = 0 }

// Deals out all of the pool, and returns each task's runs.
pub fn deal(take pool: Runs, needs: [Need], first_in_turn: Int) -> List<List<Run>> {
  require 0 <= first_in_turn < needs.size
  claim result.size == needs.size
  claim is_dealt(pool, result)

  // If there's enough for all, each task gets its demand.
  claim if include_refusals(needs) and needs.sum(need => need.demand) <= pool.chunk_count {
    every id, need in needs { total_length(result[id]) >= need.demand }
  }

  // However much the others want, it gets its demand or an even part of what refused blocks leave.
  claim every id, need in needs {
    left = pool.chunk_count - needs.sum(other => other.longest_refused)
    total_length(result[id]) >= min(need.demand, left / needs.size)
  }

  // The task whose turn it is gets a whole run for its refused block, if the pool has one.
  claim is_served(needs[first_in_turn], pool, result[first_in_turn])

  spec whole = pool
  var supplies = List.filled(needs.size, List<Run>())
  demands = serve_refused(edit pool, needs, first_in_turn, edit supplies)
  proof dividing_keeps_order(
    whole.chunk_count - needs.sum(need => need.longest_refused),
    pool.chunk_count,
    needs.size,
  )
  hand_out(edit pool, fair_shares(pool.chunk_count, demands), edit supplies, proof_only(whole))

  // The surplus is split evenly, since nothing says which task will be the next to grow.
  hand_out(edit pool, even_shares(pool.chunk_count, needs.size), edit supplies, proof_only(whole))
  proof runs.count_is_zero_only_if_empty(pool)
  supplies
}

// Refused blocks come first, whole and in turn. If they only got fair shares, two tasks that each
// need over half of the pool would be refused forever. Returns the demands that are left.
fn serve_refused(
  edit pool: Runs,
  needs: [Need],
  first_in_turn: Int,
  edit supplies: [List<Run>],
) -> List<Size> {
  proved require 0 <= first_in_turn < needs.size
  proved require supplies.size == needs.size and every supply in supplies { supply.is_empty() }
  claim is_partly_dealt(old pool, pool, supplies) and result.size == needs.size
  claim is_served(needs[first_in_turn], old pool, supplies[first_in_turn])
  claim every id, need in needs {
    total_length(supplies[id]) >= 0
      and result[id] == max(need.demand - total_length(supplies[id]), 0)
  }

  claim old pool.chunk_count - pool.chunk_count <= needs.sum(need => need.longest_refused)
  claim if include_refusals(needs) {
    old pool.chunk_count - pool.chunk_count == needs.sum(need => need.demand) - result.sum()
  }

  var demands = needs.map(need => need.demand)
  for turn in 0..needs.size {
    invariant demands.size == needs.size and is_partly_dealt(old pool, pool, supplies)
    invariant if turn == 0 {
      identical(pool, old pool) and supplies[first_in_turn].is_empty()
    } else {
      is_served(needs[first_in_turn], old pool, supplies[first_in_turn])
    }

    invariant every id, need in needs {
      given = total_length(supplies[id])
      has_had_turn = (if id < first_in_turn { id + needs.size } else { id }) < first_in_turn + turn
      (given == 0 or (has_had_turn and given == need.longest_refused))
        and demands[id] == max(need.demand - given, 0)
    }

    invariant old pool.chunk_count - pool.chunk_count
      == supplies.sum(supply => total_length(supply))
    invariant if include_refusals(needs) {
      old pool.chunk_count - pool.chunk_count == needs.sum(need => need.demand) - demands.sum()
    }

    id = (first_in_turn + turn) % needs.size
    prove id == first_in_turn + turn or id == first_in_turn + turn - needs.size
    length = needs[id].longest_refused
    if length > 0 and pool.take_best_fit(length) is some(run) {
      supplies[id].push(run)
      demands[id] = max(demands[id] - length, 0)
    }
  }

  demands
}

// Gives each task its share in as few runs as it can.
fn hand_out(edit pool: Runs, shares: [Size], edit supplies: [List<Run>], whole: ProofOnly<Runs>) {
  proved require is_partly_dealt(whole, pool, supplies) and shares.size == supplies.size
  claim is_partly_dealt(whole, pool, supplies)
  claim pool.chunk_count == old pool.chunk_count - shares.sum()
  claim every id, supply in old supplies { supply.is_prefix_of(supplies[id]) }
  claim every id, share in shares {
    total_length(supplies[id]) == total_length((old supplies)[id]) + share
  }

  for id, share in shares {
    invariant pool.chunk_count == old pool.chunk_count - shares[..id].sum()

    var left = share
    while left > 0 {
      invariant is_partly_dealt(whole, pool, supplies) and left >= 0
      invariant pool.chunk_count == old pool.chunk_count - shares[..id].sum() - share + left
      invariant every other in 0..shares.size {
        total_length(supplies[other])
          == total_length((old supplies)[other])
            + if other < id { shares[other] } else if other == id { share - left } else { 0 }
      }

      run = pool.take_up_to(left) else panic("the shares add up to no more than the pool")
      supplies[id].push(run)
      left -= run.length()
    }
  }
}

fn even_shares(available: Size, task_count: Size) -> List<Size> {
  require task_count > 0
  claim result.size == task_count and result.sum() == available
  claim every share in result {
    available / task_count <= share <= available / task_count + 1
  }

  List.filled_by(task_count, id => available / task_count + Int(id < available % task_count))
}

// Meets every demand if it can. Otherwise it meets the small ones, and splits the rest evenly among
// the large, so that a greedy task can't starve a modest one.
fn fair_shares(available: Size, demands: [Size]) -> List<Size> {
  claim result.size == demands.size and result.sum() <= available
  claim every id, share in result { share <= demands[id] }
  claim if demands.sum() <= available { result == demands } else { result.sum() == available }

  claim every id, share in result { share >= min(demands[id], available / demands.size) }

  // A task that goes short is at most one chunk behind any other, however much that one asked for.
  claim every id, share in result {
    if share < demands[id] {
      every other in result { other <= share + 1 }
    }
  }

  level = highest_level(available, demands)
  var shares = List<Size>(), left = available - total_up_to(level, demands)
  spec left_over = left

  for at, demand in demands {
    invariant shares.size == at
      and left == max(left_over - demands[..at].count(other => other > level), 0)
    invariant shares.sum() + left == demands[..at].sum(other => min(other, level)) + left_over
    invariant every id, share in shares {
      min(demands[id], level) <= share <= min(demands[id], level + 1)
    }

    extra = Int(demand > level and left > 0)
    shares.push(min(demand, level) + extra)
    left -= extra
  }

  shares
}

// Returns the highest limit, up to `available`, at which all the limited demands can be met.
fn highest_level(available: Size, demands: [Size]) -> Size {
  claim result <= available and total_up_to(result, demands) <= available
  claim result == available or total_up_to(result + 1, demands) > available

  var low = 0, high = available
  while low < high {
    middle = high - (high - low) / 2
    if total_up_to(middle, demands) <= available { low = middle } else { high = middle - 1 }
  }

  low
}

fn total_up_to(level: Int, demands: [Size]) -> Int { demands.sum(demand => min(demand, level)) }

proof fn dividing_keeps_order(low: Int, high: Int, count: Int) {
  require low <= high and count > 0
  claim low / count <= high / count
}

// Each chunk of the pool is in just one task's supply, and no other chunk is in any.
pub spec fn is_dealt(pool: Runs, supplies: [List<Run>]) -> Bool {
  are_apart(supplies) and every chunk: Int { pool.has(chunk) == is_supplied(supplies, chunk) }
}

spec fn is_partly_dealt(whole: Runs, rest: Runs, supplies: [List<Run>]) -> Bool {
  are_apart(supplies) and every chunk: Int {
    Int(whole.has(chunk)) == Int(rest.has(chunk)) + Int(is_supplied(supplies, chunk))
  }
}

pub spec fn is_supplied(supplies: [List<Run>], chunk: Int) -> Bool {
  any id in 0..supplies.size { covers(supplies[id], chunk) }
}

pub spec fn are_apart(supplies: [List<Run>]) -> Bool {
  every id in 0..supplies.size {
    every other in 0..supplies.size {
      every chunk: Int {
        if covers(supplies[id], chunk) and covers(supplies[other], chunk) { id == other }
      }
    }
  }
}

// Each demand counts its task's longest refused block, as a measured one does.
spec fn include_refusals(needs: [Need]) -> Bool {
  every need in needs { need.longest_refused <= need.demand }
}

spec fn is_served(need: Need, pool: Runs, supply: [Run]) -> Bool {
  if need.longest_refused > 0 and pool.has_run_of(need.longest_refused) {
    supply.size > 0 and supply[0].end - supply[0].start == need.longest_refused
  }
}
