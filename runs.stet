// A set of spare chunks, kept as runs of neighbors so that its cost doesn't grow with the arena.

import sorted { SortedMap, SortedSet }

// The chunks from `start` up to but not including `end`.
pub data Run { start: Int, end: Int }

pub fn Run.length(self) -> Int { @end - @start }

// No two runs touch, since `add` joins them.
pub type Runs {
  starts_by_end: SortedMap<Int, Int> = SortedMap.new(),
  by_length: SortedSet<(Int, Int)> = SortedSet.new(),  // Each run's length and start.
  pub readonly chunk_count: Int = 0,
}

pub fn Runs.new() -> Runs { Runs {} }

// Returns the runs in address order.
pub fn Runs.list(self) -> List<Run> {
  @starts_by_end.iter().map((end, start) => Run { start, end })
}

// Adds chunks, none of which may be in the set already.
pub fn Runs.add(edit self, run: Run) {
  require run.start < run.end

  var joined = run
  if @first_ending_after(run.start) is some(next) {
    if next.start < run.end { panic("a chunk is spare twice") }
    if next.start == run.end {
      @remove(next)
      joined.end = next.end
    }
  }

  if @starts_by_end.get(run.start) is some(start) {
    joined.start = start
    @remove(Run { start: joined.start, end: run.start })
  }

  @insert(joined)
}

// Takes `length` chunks from the front of the shortest run that has that many, and the lowest of
// those. That leaves the long runs for the large blocks.
pub fn Runs.take_best_fit(edit self, length: Int) -> Run? {
  require length > 0

  (found, start) = try @by_length.iter().at_least((length, 0)).first()
  @remove(Run { start, end: start + found })
  if found > length { @insert(Run { start: start + length, end: start + found }) }
  Run { start, end: start + length }
}

// Takes the best fit, or if no run is that long, all of the longest.
pub fn Runs.take_up_to(edit self, length: Int) -> Run? {
  require length > 0

  longest = (try @by_length.last()).0
  @take_best_fit(min(length, longest))
}

fn Runs.first_ending_after(self, chunk: Int) -> Run? {
  entry = try @starts_by_end.iter().greater_than(chunk).first()
  Run { start: entry.value, end: entry.key }
}

fn Runs.insert(edit self, run: Run) {
  _ = @starts_by_end.put(run.end, run.start)
  _ = @by_length.add((run.length(), run.start))
  @chunk_count += run.length()
}

fn Runs.remove(edit self, run: Run) {
  _ = @starts_by_end.remove(run.end)
  _ = @by_length.remove((run.length(), run.start))
  @chunk_count -= run.length()
}
