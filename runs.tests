fn runs_of(pairs: [(Int, Int)]) -> Runs {
  var runs = Runs.new()
  for (start, end) in pairs { runs.add(Run { start, end }) }
  runs
}

test "a run joins its neighbors on both sides" {
  runs = runs_of([(0, 2), (5, 7), (9, 10), (2, 5)])
  expect runs.list() == [Run { start: 0, end: 7 }, Run { start: 9, end: 10 }]
  expect runs.chunk_count == 8
}

test "the shortest run that fits is taken, and the lowest of those" {
  var runs = runs_of([(0, 9), (20, 23), (10, 13), (30, 31)])
  expect runs.take_best_fit(2) == Run { start: 10, end: 12 }
  expect runs.take_best_fit(10) is none
  expect runs.take_up_to(10) == Run { start: 0, end: 9 }
}

type Chunk = Int where 0 <= it < 12
type Length = Int where 1 <= it <= 4
type Step = add(Chunk) | take_up_to(Length)

test "a set of runs holds the same chunks as a plain set" (steps: List<Step>) {
  var runs = Runs.new(), model = Set<Int>()
  for step in steps {
    match step {
      :add(chunk) => if model.add(chunk) { runs.add(Run { start: chunk, end: chunk + 1 }) }
      :take_up_to(length) => if runs.take_up_to(length) is some(run) {
        expect 1 <= run.length() <= length
        for chunk in run.start..run.end { expect model.swap_remove(chunk) }
      } else {
        expect model.is_empty()
      }
    }

    expect runs.chunk_count == model.size
    expect runs.list().sum(run => run.length()) == model.size
    for run in runs.list() {
      for chunk in run.start..run.end { expect model.has(chunk) }
      expect not model.has(run.start - 1) and not model.has(run.end)
    }
  }
}
