// A set of spare chunks, kept as runs of neighbors so that its cost doesn't grow with the arena.

import sorted { SortedMap }

// The chunks from `start` up to but not including `end`.
pub data Run { start: Int, end: Int }

pub fn Run.length(self) -> Int { @end - @start }

pub spec fn Run.has(self, chunk: Int) -> Bool { @start <= chunk < @end }

pub spec fn covers(runs: [Run], chunk: Int) -> Bool {
  any run in runs { run.has(chunk) }
}

pub spec fn total_length(runs: [Run]) -> Int { runs.sum(run => run.end - run.start) }

pub type Runs {
  starts_by_end: SortedMap<Int, Int> = SortedMap.new(),

  // Each run's length and start. It would be a SortedSet, but that has no claims to build on.
  by_length: SortedMap<(Int, Int), ()> = SortedMap.new(),
  pub readonly chunk_count: Int = 0,
}
  claim @starts_by_end.is_valid() and @by_length.is_valid()
  claim @chunk_count == @starts_by_end.entries().sum(run => run.key - run.value)

  // No run is empty, and no two overlap or touch.
  claim every run in @starts_by_end.entries() { 0 <= run.value < run.key }
  claim every low in @starts_by_end.entries() {
    every high in @starts_by_end.entries() {
      if low.key < high.key { low.key < high.value }
    }
  }

  // The two maps have the same runs.
  claim every run in @starts_by_end.entries() { @by_length.has((run.key - run.value, run.value)) }
  claim every run in @by_length.entries() {
    (length, start) = run.key
    0 < length and start + length <= Int.max_value() and @starts_by_end.get(start + length) == start
  }

pub spec fn Runs.has(self, chunk: Int) -> Bool {
  any run in @starts_by_end.entries() { run.value <= chunk < run.key }
}

pub spec fn Runs.has_run_of(self, length: Int) -> Bool {
  any run in @starts_by_end.entries() { run.key - run.value >= length }
}

pub proof fn count_is_zero_only_if_empty(runs: Runs) {
  claim runs.chunk_count >= 0
  claim (runs.chunk_count > 0) == runs.has_run_of(1)
  claim every chunk: Int {
    if runs.has(chunk) { runs.chunk_count > 0 }
  }
}

pub fn Runs.new() -> Runs {
  claim result.chunk_count == 0 and every chunk: Int { not result.has(chunk) }

  Runs {}
}

// Returns the runs in address order.
pub fn Runs.list(self) -> List<Run> {
  claim every chunk: Int { @has(chunk) == covers(result, chunk) }
  claim total_length(result) == @chunk_count

  @starts_by_end.iter().map((end, start) => Run { start, end })
}

// Returns the length of the longest run, or 0 if there's none.
pub fn Runs.longest(self) -> Int {
  claim result >= 0 and every length: Int {
    if length > 0 { @has_run_of(length) == (length <= result) }
  }

  (@by_length.last() else return 0).key.0
}

// Adds chunks, none of which may be in the set already.
pub fn Runs.add(edit self, run: Run) {
  require 0 <= run.start < run.end
  claim every chunk: Int { @has(chunk) == ((old self).has(chunk) or run.has(chunk)) }
  claim @chunk_count == old @chunk_count + run.end - run.start
  claim @has_run_of(run.end - run.start)
  claim every length: Int {
    if (old self).has_run_of(length) { @has_run_of(length) }
  }

  var joined = run
  if @first_ending_after(run.start) is some(next) {
    if next.start < run.end { panic("a chunk is spare twice") }
    if next.start == run.end {
      @remove(next)
      joined.end = next.end
    }
  }

  if @starts_by_end.get(run.start) is some(start) {
    joined.start = start
    @remove(Run { start: joined.start, end: run.start })
  }

  @insert(joined)
  prove every other in (old @starts_by_end).entries() {
    @starts_by_end.get(other.key) == other.value
      or joined.start <= other.value < other.key <= joined.end
  }

  prove @starts_by_end.get(joined.end) == joined.start
}

// Takes `length` chunks from the front of the shortest run that has that many, and the lowest of
// those. That leaves the long runs for the large blocks.
pub fn Runs.take_best_fit(edit self, length: Int) -> Run? {
  require length > 0
  claim (result is not none) == (old self).has_run_of(length)
  claim if result is some(run) {
    run.end - run.start == length and @is_rest_of(old self, run)
  } else {
    identical(self, old self)
  }

  (found, start) = (try @by_length.iter().at_least((length, 0)).first()).key
  @remove(Run { start, end: start + found })
  if found > length { @insert(Run { start: start + length, end: start + found }) }
  Run { start, end: start + length }
}

// Takes the best fit, or if no run is that long, all of the longest.
pub fn Runs.take_up_to(edit self, length: Int) -> Run? {
  require length > 0
  claim (result is none) == (old @chunk_count == 0)
  claim if result is some(run) {
    0 < run.end - run.start <= length and @is_rest_of(old self, run)
  } else {
    identical(self, old self)
  }

  longest = @longest()
  if longest == 0 { return none }
  @take_best_fit(min(length, longest))
}

// `taken` was all in `before`, and this is what's left without it.
pub spec fn Runs.is_rest_of(self, before: Runs, taken: Run) -> Bool {
  0 <= taken.start < taken.end
    and @chunk_count == before.chunk_count - (taken.end - taken.start)
    and (every chunk: Int {
      if taken.has(chunk) { before.has(chunk) }
    })
    and (every chunk: Int { @has(chunk) == (before.has(chunk) and not taken.has(chunk)) })
}

fn Runs.first_ending_after(self, chunk: Int) -> Run? {
  claim if result is some(run) { chunk < run.end and @starts_by_end.get(run.end) == run.start }
  claim every other in @starts_by_end.entries() {
    if chunk < other.key { result is some(run) and run.end <= other.key }
  }

  entry = try @starts_by_end.iter().greater_than(chunk).first()
  Run { start: entry.value, end: entry.key }
}

fn Runs.insert(edit self, run: Run) {
  proved require 0 <= run.start < run.end
  proved require every other in @starts_by_end.entries() {
    other.key < run.start or run.end < other.value
  }

  claim every end: Int {
    @starts_by_end.get(end)
      == if end == run.end { some(run.start) } else { (old @starts_by_end).get(end) }
  }

  claim every chunk: Int { @has(chunk) == ((old self).has(chunk) or run.has(chunk)) }
  claim @chunk_count == old @chunk_count + run.end - run.start

  _ = @starts_by_end.put(run.end, run.start)
  _ = @by_length.put((run.length(), run.start), ())
  @chunk_count += run.length()
}

fn Runs.remove(edit self, run: Run) {
  proved require @starts_by_end.get(run.end) == run.start
  claim every end: Int {
    @starts_by_end.get(end) == if end == run.end { none } else { (old @starts_by_end).get(end) }
  }

  claim @is_rest_of(old self, run)

  _ = @starts_by_end.remove(run.end)
  _ = @by_length.remove((run.length(), run.start))
  @chunk_count -= run.length()
}
