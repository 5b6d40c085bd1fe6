// Fingerprints, which show where two runs first differed.

part of sameplace

pub data Fingerprint {
  meeting: Size,     // The first is 0.
  layout: u64,       // Each task's live blocks and spare chunks, as the meeting left them.
  calls: List<u64>,  // For each task, its calls in the round before, and the blocks that it got.
}

// It's one line, so that two runs' logs can be compared by diff.
Fingerprint is Shown {
  fn text(self) -> Text {
    "meeting {@meeting}: layout {@layout.hex(16)}, calls {@calls.map(hash => hash.hex(16)).join(" ")}"
  }
}

// `tasks` has those whose calls or answers differed in the round before the meeting. It's empty if
// only one of the logs has that meeting, or if only the arenas' sizes differed.
pub data Difference { meeting: Size, tasks: List<Int> }

Difference is Shown {
  fn text(self) -> Text {
    meeting = "runs differ at meeting {@meeting}"
    if @tasks.is_empty() { return meeting }
    "{meeting}: tasks {@tasks.sorted().map(id => "{id}").join(" ")}"
  }
}

// Compares two runs' fingerprints, each listed in order.
pub fn first_difference(first: [Fingerprint], second: [Fingerprint]) -> Difference? {
  claim (result is none) == (first == second)

  // It names a meeting by the number that the logs give it, where they first part.
  claim if result is some(found) {
    any at in 0..=min(first.size, second.size) {
      first[..at] == second[..at]
        and first.get(at) != second.get(at)
        and (first.get(at)?.meeting == found.meeting or second.get(at)?.meeting == found.meeting)
    }
  }

  shared = min(first.size, second.size)
  for at in 0..shared {
    if first[at] != second[at] { return difference_of(first[at], second[at]) }
  }

  meeting = try (first.get(shared)?.meeting else second.get(shared)?.meeting)
  Difference { meeting, tasks: [] }
}

fn difference_of(first: Fingerprint, second: Fingerprint) -> Difference {
  Difference {
    meeting: min(first.meeting, second.meeting),
    tasks: if first.meeting == second.meeting {
      differing_tasks(first.calls, second.calls)
    } else {
      []
    },
  }
}

fn differing_tasks(first: [u64], second: [u64]) -> List<Int> {
  var ids = List<Int>()
  for id in 0..max(first.size, second.size) {
    if first.get(id) != second.get(id) { ids.push(id) }
  }

  ids
}
