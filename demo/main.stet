// Four workers in a ring each write messages and pass them on to the next, which reads and frees
// them. The program runs twice, and the fingerprints point to a double free in the second run.
//
// It prints the same on any number of cores.

import sameplace { Allocator, BadFrees, DroppedWrites, Fingerprint, Task }

type Worker {
  inbox: List<Int> = [],  // The offsets of the messages that it was sent.
  outbox: List<Int> = [],
  received: List<Text> = [],  // In the latest round.
  refused: Int = 0,
}

// A message is its length, in one byte, and then its text.
fn write_message(edit task: Task, block: Int, text: Str) {
  task.write(block, 0, [u8(text.size)])
  task.write(block, 1, text)
}

fn read_message(edit task: Task, block: Int) -> Text {
  length = task.read(block, 0, 1)[0]
  task.read(block, 1, length).utf8_lossy()
}

fn Worker.work(edit self, edit task: Task, round: Int, has_bug: Bool) {
  @received.clear()
  for message in @inbox {
    @received.push(read_message(edit task, message))
    task.free(message)
  }

  if has_bug and task.id == 2 and round == 2 { task.free(@inbox[7]) }

  // Worker 3 sends more than its first quarter of the arena can hold.
  @refused = 0
  for number in 0..if task.id == 3 { 1800 } else { 200 } {
    message = task.allocate(1000 + 100 * (number % 9)) catch _ {
      @refused += 1  // The next meeting counts this as demand.
      continue
    }

    write_message(edit task, message, "message {number} of round {round}, from worker {task.id}")
    @outbox.push(message)
  }
}

fn run_ring(has_bug: Bool) -> List<Fingerprint> {
  var allocator = Allocator.new(chunk_count: 160, task_count: 4, holds_bytes: true)
  var workers = List.filled(4, Worker {}), fingerprints = List<Fingerprint>()
  for round in 0..4 {
    allocator.run(edit workers, (edit task, edit worker) => worker.work(edit task, round, has_bug))
    fingerprint = allocator.meet() catch report {
      Console.print("  {report}")
      match report {
        BadFrees { fingerprint: completed, .. } => completed
        DroppedWrites { fingerprint: completed, .. } => completed
      }
    }

    refused = workers.map(worker => worker.refused)
    spare = List.filled_by(4, id => allocator.task(id).spare_chunks())
    Console.print(
      "  meeting {round}: layout {fingerprint.layout.hex(16)}, refused {refused}, spare {spare}"
    )
    fingerprints.push(fingerprint)
    if workers[0].received.last() is some(text) { Console.print("    worker 0 last read: {text}") }

    for id in 0..4 {
      workers[(id + 1) % 4].inbox = replace(edit workers[id].outbox, [])
    }
  }

  fingerprints
}

fn main() {
  Console.print("A good run:")
  good = run_ring(has_bug: false)
  Console.print("A run with a double free:")
  bad = run_ring(has_bug: true)

  if sameplace.first_difference(good, bad) is some(difference) {
    Console.print("They first differ at meeting {difference.meeting}, in tasks {difference.tasks}.")
  }
}
