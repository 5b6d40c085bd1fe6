// Four workers in a ring each allocate messages and pass them on to the next, which frees them. The
// program runs twice, the second time with a double free, and the fingerprints point to it.
//
// It prints the same on any number of cores.

import sameplace { Allocator, BadFrees, Fingerprint, Task }

type Worker {
  inbox: List<Int> = [],  // The offsets of the messages that it was sent.
  outbox: List<Int> = [],
  refused: Int = 0,
}

fn Worker.work(edit self, edit task: Task, round: Int, has_bug: Bool) {
  for message in @inbox { task.free(message) }
  if has_bug and task.id == 2 and round == 2 { task.free(@inbox[7]) }

  // Worker 3 sends more than its first quarter of the arena can hold.
  @refused = 0
  for number in 0..if task.id == 3 { 1800 } else { 200 } {
    message = task.allocate(1000 + 100 * (number % 9)) catch _ {
      @refused += 1  // The next meeting counts this as demand.
      continue
    }

    @outbox.push(message)
  }
}

fn run_ring(has_bug: Bool) -> List<Fingerprint> {
  var allocator = Allocator.new(chunk_count: 160, task_count: 4)
  var workers = List.filled(4, Worker {}), fingerprints = List<Fingerprint>()
  for round in 0..4 {
    allocator.run(edit workers, (edit task, edit worker) => worker.work(edit task, round, has_bug))
    fingerprint = allocator.meet() catch BadFrees { frees, fingerprint: completed } {
      for free in frees { Console.print("  {free}") }
      completed
    }

    refused = workers.map(worker => worker.refused)
    spare = List.filled_by(4, id => allocator.task(id).spare_chunks())
    Console.print(
      "  meeting {round}: layout {fingerprint.layout.hex(16)}, refused {refused}, spare {spare}"
    )
    fingerprints.push(fingerprint)

    for id in 0..4 {
      workers[(id + 1) % 4].inbox = replace(edit workers[id].outbox, [])
    }
  }

  fingerprints
}

fn main() {
  Console.print("A good run:")
  good = run_ring(has_bug: false)
  Console.print("A run with a double free:")
  bad = run_ring(has_bug: true)

  if sameplace.first_difference(good, bad) is some(difference) {
    Console.print("They first differ at meeting {difference.meeting}, in tasks {difference.tasks}.")
  }
}
