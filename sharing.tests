test fair_shares {
  10, [1, 2, 3]    => [1, 2, 3]
  10, [100, 2, 50] => [4, 2, 4]
  10, [9, 9, 9]    => [4, 3, 3]
  1, [0, 5, 5]     => [0, 1, 0]
  5, [0, 9]        => [0, 5]
  0, [1, 1]        => [0, 0]
}

fn pool_of(pairs: [(Int, Int)]) -> Runs {
  var pool = Runs.new()
  for (start, end) in pairs { pool.add(Run { start, end }) }
  pool
}

fn totals(supplies: [List<Run>]) -> List<Int> {
  supplies.map(supply => supply.sum(run => run.length()))
}

test "demands are met first, and the surplus is split evenly" {
  supplies = deal(pool_of([(0, 20)]), [Need { demand: 8 }, Need {}, Need { demand: 2 }], 0)
  expect totals(supplies) == [12, 3, 5]
}

test "two refused blocks that can't both fit take turns" {
  need = Need { demand: 6, longest_refused: 6 }
  first = each(0, 1)
  supplies = deal(pool_of([(0, 10)]), [need, need], first)
  expect supplies[first] == [Run { start: 0, end: 6 }]
}

test "a refused block gets a whole run, and not scraps" {
  pool = pool_of([(0, 1), (2, 3), (4, 5), (6, 9)])
  supplies = deal(pool, [Need { demand: 3 }, Need { demand: 3, longest_refused: 3 }], 0)
  expect supplies[1] == [Run { start: 6, end: 9 }]
}

test "a refused large block gets its task's whole share in one run, if there's one that long" {
  need = Need { demand: 6, longest_refused: 2 }
  supplies = deal(pool_of([(0, 2), (3, 9), (10, 14)]), [need, need], 0)
  expect supplies[0] == [Run { start: 3, end: 9 }]
  expect supplies[1] == [Run { start: 0, end: 2 }, Run { start: 10, end: 14 }]
}

test "a refused small block leaves the long run for a large one" {
  needs = [Need { demand: 2, longest_refused: 1 }, Need { demand: 3, longest_refused: 3 }]
  supplies = deal(pool_of([(0, 1), (2, 3), (4, 7)]), needs, 0)
  expect supplies[1] == [Run { start: 4, end: 7 }]
}

test "extras come after the demands, and are shared as fairly" {
  needs = [Need { demand: 8 }, Need { demand: 2, extra: 100 }, Need { extra: each(3, 100) }]
  expect totals(deal(pool_of([(0, 20)]), needs, 0))
    == if needs[2].extra == 3 { [8, 9, 3] } else { [8, 7, 5] }
}

type Small = Int where 0 <= it < 16

test "each chunk of the pool is dealt exactly once" (
  chunks: List<Small>,
  wants: [(Small, Small); 3],
) {
  spare = Set.of(chunks).keys().sorted()
  needs = wants.map(((demand, longest_refused)) => Need { demand, longest_refused })
  var dealt = List<Int>()
  for supply in deal(pool_of(spare.map(chunk => (chunk, chunk + 1))), needs, each(0..3)) {
    for run in supply {
      for chunk in run.start..run.end { dealt.push(chunk) }
    }
  }

  expect dealt.sorted() == spare.map(chunk => Int(chunk))
}

// The longest of the runs that meet a demand. Those that follow them are surplus.
fn longest_for(demand: Int, supply: [Run]) -> Int {
  var longest = 0, total = 0
  for run in supply {
    if total < demand { longest = max(longest, run.length()) }
    total += run.length()
  }

  longest
}

test "no task's demand gets a shorter run because of the extras" (
  lengths: [Small; 4],
  wants: [(Small, Small, Small); 3],
) {
  pool = pool_of(List.filled_by(4, at => (40 * at, 40 * at + 2 * lengths[at] + 1)))
  needs = wants.map(((demand, refused, extra)) => {
    Need { demand, longest_refused: refused % (demand + 1), extra }
  })

  first = each(0..3)
  plain = deal(pool, needs.map(need => Need { ..need, extra: 0 }), first)
  for id, supply in deal(pool, needs, first) {
    var joined = Runs.new()
    for run in supply { joined.add(run) }
    expect joined.longest() >= longest_for(needs[id].demand, plain[id])
  }
}
