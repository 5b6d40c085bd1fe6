// Examples of reading and writing blocks.

import sameplace {
  Allocator, BadAccess, BadFree, BadFrees, Difference, DroppedWrite, DroppedWrites, Fingerprint,
  chunk_size, first_difference,
}
import tasks { Limits }

// The block is at offset 0, and has 112 usable bytes.
fn with_small_block(task_count: Int = 2) -> Allocator {
  var allocator = Allocator.new(16, task_count, holds_bytes: true)
  expect allocator.task(0).allocate(100) == 0
  allocator
}

fn zeros(count: Size) -> List<u8> { List.filled(count, 0) }

test "a task reads what it wrote, and can't go outside the block" {
  var allocator = with_small_block()
  edit task = allocator.task(0)
  task.write(0, 3, "hello")
  expect task.read(0, 0, 9) == "\0\0\0hello\0".bytes

  outside = BadAccess { task: 0, offset: 0, reason: :outside_block }
  task.write(0, 110, "ab")
  expect task.write(0, 111, "yz") fails outside
  expect task.write(0, -1, "yz") fails outside
  expect task.read(0, 111, 1) == "b".bytes and task.read(0, 0, 1) == [0]
  expect task.read(0, 112, 0) == []
  expect task.read(0, 113, 0) fails outside

  for offset in [16, -16, 1_048_576] {
    expect task.read(offset, 0, 1) fails BadAccess { task: 0, offset, reason: :no_block }
  }
}

test "wild numbers are refused, and a missing block is the first reason" {
  var allocator = with_small_block()
  edit task = allocator.task(0)
  wild = each(-1, 113, 1 << 56, Int.max_value(), Int.min_value())
  expect task.read(0, each(0, 112, wild), wild) fails BadAccess { reason: :outside_block, .. }
  expect task.read(0, wild, 1) fails BadAccess { reason: :outside_block, .. }
  expect task.write(0, wild, "") fails BadAccess { reason: :outside_block, .. }
  expect task.read(wild, wild, wild) fails BadAccess { reason: :no_block, .. }
  expect task.write(wild, wild, "x") fails BadAccess { reason: :no_block, .. }
}

test "a new block holds zeros, and its neighbor keeps its bytes" {
  var allocator = with_small_block()
  expect allocator.task(0).allocate(100) == 112
  full = List.filled(112, u8(255))
  for offset in [0, 112] { allocator.task(0).write(offset, 0, full) }
  if each(false, true) { _ = allocator.meet() }

  edit task = allocator.task(0)
  task.free(0)
  expect task.read(0, 0, 1) fails BadAccess { task: 0, offset: 0, reason: :no_block }
  expect task.allocate(100) == 0
  expect task.read(0, 0, 112) == zeros(112) and task.read(112, 0, 112) == full
}

test "a block of any size holds zeros where one of any other was" {
  sizes = [16, chunk_size / 2, chunk_size, 3 * chunk_size]
  var allocator = Allocator.new(3, 1, holds_bytes: true)
  size = each(sizes)
  expect allocator.task(0).allocate(size) == 0
  allocator.task(0).write(0, 0, List.filled(size, 255))
  if each(false, true) { _ = allocator.meet() }

  allocator.task(0).free(0)
  later_size = each(sizes)
  expect allocator.task(0).allocate(later_size) == 0
  for _ in 0..2 {
    expect allocator.task(0).read(0, 0, later_size) == zeros(later_size)
    _ = allocator.meet()
  }
}

test "a task sees another's block as the last meeting left it" {
  var allocator = with_small_block()
  allocator.task(0).write(0, 0, "old")
  expect allocator.task(1).read(0, 0, 3) fails BadAccess { task: 1, offset: 0, reason: :no_block }

  _ = allocator.meet()
  allocator.task(0).write(0, 0, "new")
  expect allocator.task(0).read(0, 0, 3) == "new".bytes
  expect allocator.task(1).read(0, 0, 3) == "old".bytes
  allocator.task(0).free(0)
  expect allocator.task(1).read(0, 0, 3) == "old".bytes

  _ = allocator.meet()
  task = each(0, 1)
  expect allocator.task(task).read(0, 0, 3) fails BadAccess { task, offset: 0, reason: :no_block }
}

test "another's block keeps its size and bytes, though its chunk has been cut up anew" {
  var allocator = with_small_block()
  allocator.task(0).write(0, 109, "old")
  _ = allocator.meet()

  allocator.task(0).free(0)
  expect allocator.task(0).allocate(each(16, 2 * chunk_size)) == 0
  expect allocator.task(1).read(0, 109, 3) == "old".bytes
  expect allocator.task(1).read(0, 109, 4) fails BadAccess { reason: :outside_block, .. }
}

test "a block is gone at once for the task that frees it, and only for that one" {
  var allocator = with_small_block(task_count: 3)
  allocator.task(0).write(0, 0, "msg")
  _ = allocator.meet()

  allocator.task(1).free(0)
  expect allocator.task(1).read(0, 0, 3) fails BadAccess { task: 1, offset: 0, reason: :no_block }
  expect allocator.task(each(0, 2)).read(0, 0, 3) == "msg".bytes
}

test "held writes are unseen, and then go over the owner's by their writers' ids" {
  var allocator = with_small_block(task_count: 3)
  _ = allocator.meet()

  writes = [(0, "AAAAAA"), (1, "BBB"), (3, "CC")]
  for id in each([0, 1, 2], [0, 2, 1], [1, 0, 2], [1, 2, 0], [2, 0, 1], [2, 1, 0]) {
    allocator.task(id).write(0, writes[id].0, writes[id].1)
  }

  expect allocator.task(0).read(0, 0, 6) == "AAAAAA".bytes
  expect allocator.task(1).read(0, 0, 6) == zeros(6)
  expect allocator.meet() succeeds
  for id in 0..3 { expect allocator.task(id).read(0, 0, 6) == "ABBCCA".bytes }
}

test "one task's held writes are made in the order of its calls, and only once" {
  var allocator = with_small_block()
  _ = allocator.meet()
  allocator.task(1).write(0, 1, "bb")
  allocator.task(1).write(0, 0, "aa")
  _ = allocator.meet()
  expect allocator.task(0).read(0, 0, 3) == "aab".bytes

  allocator.task(0).write(0, 0, "own")
  _ = allocator.meet()
  expect allocator.task(1).read(0, 0, 3) == "own".bytes
}

test "a write to a block that its owner freed is dropped, though a new block has its offset" {
  var allocator = with_small_block()
  _ = allocator.meet()
  allocator.task(1).write(0, 0, each("x", ""))
  allocator.task(0).free(0)
  expect allocator.task(0).allocate(100) == 0

  writes: List<DroppedWrite> = [DroppedWrite { task: 1, offset: 0 }]
  expect allocator.meet() fails DroppedWrites { writes, frees: [], .. }
  expect allocator.meeting_count == 2 and allocator.task(0).size_at(0) == 112
  expect allocator.task(each(0, 1)).read(0, 0, 112) == zeros(112)
  expect allocator.meet() succeeds
}

test "a task can read a message, answer in it and free it" {
  var allocator = with_small_block()
  allocator.task(0).write(0, 0, "msg")
  _ = allocator.meet()

  edit receiver = allocator.task(1)
  expect receiver.read(0, 0, 3) == "msg".bytes
  receiver.write(0, 0, "ack")
  receiver.free(0)
  gone = BadAccess { task: 1, offset: 0, reason: :no_block }
  expect receiver.read(0, 0, 3) fails gone
  expect receiver.write(0, 0, "x") fails gone
  expect allocator.task(0).read(0, 0, 3) == "msg".bytes

  expect allocator.meet() succeeds
  task = each(0, 1)
  expect allocator.task(task).read(0, 0, 3) fails BadAccess { task, offset: 0, reason: :no_block }
}

test "dropped writes are listed by owner, writer and call, beside the bad frees" {
  var allocator = with_small_block(task_count: 3)
  expect allocator.task(0).allocate(100) == 112
  other = allocator.task(1).allocate(100)
  _ = allocator.meet()

  for (id, offset) in [(0, other), (2, 112), (2, 0), (2, 112), (1, 0)] {
    allocator.task(id).write(offset, 0, "x")
  }

  for (id, offset) in [(2, 0), (1, other), (0, 0), (0, 112)] { allocator.task(id).free(offset) }
  writes = [(1, 0), (2, 112), (2, 0), (2, 112), (0, other)].map(((task, offset)) => {
    DroppedWrite { task, offset }
  })

  frees: List<BadFree> = [BadFree { task: 2, offset: 0 }]
  expect allocator.meet() fails DroppedWrites { writes, frees, .. }
}

test "a held free frees a new block at its offset, which its task never saw" {
  var allocator = with_small_block()
  allocator.task(1).free(0)
  allocator.task(1).free(16)
  frees: List<BadFree> = [BadFree { task: 1, offset: 16 }]
  expect allocator.meet() fails BadFrees { frees, .. }
  expect allocator.task(each(0, 1)).read(0, 0, 0) fails BadAccess { reason: :no_block, .. }
}

test "tasks share blocks that span chunks, in an arena of 1 TiB" {
  set_time_limit(120s)
  tasks.isolated(limits: Limits { memory: 256 << 20 }, () => {
    var allocator = Allocator.new(1 << 24, 4, holds_bytes: true), blocks = [0; 4]
    allocator.run(edit blocks, (edit task, edit block) => {
      block = task.allocate(200_000)
      task.write(block, 65_534, [u8(task.id + 1); 4])
    })

    _ = allocator.meet()
    for reader in 0..4 {
      for id, block in blocks {
        expect allocator.task(id).size_at(block) == 262_144
        expect allocator.task(reader).read(block, 65_534, 4) == List.filled(4, u8(id + 1))
        expect allocator.task(reader).read(block, 262_143, 1) == [0]
      }
    }
  })
}

test "without the option, nothing can be read or written" {
  var allocator = Allocator.new(16, 2)
  expect allocator.task(0).allocate(100) == 0
  task = each(0, 1)
  for _ in 0..2 {
    refusal = BadAccess { task, offset: 0, reason: :no_bytes }
    expect allocator.task(task).write(0, 0, "x") fails refusal
    expect allocator.task(task).read(0, 0, 0) fails refusal
    _ = allocator.meet()
  }
}

fn run_writing(message: Str) -> List<Fingerprint> {
  var allocator = with_small_block()
  block = allocator.task(1).allocate(100)
  List.filled_by(4, meeting => {
    if meeting == 2 { allocator.task(1).write(block, 0, message) }
    allocator.meet()
  })
}

test "one different byte shows at the next meeting, and names its writer" {
  expect first_difference(run_writing("hello"), run_writing("hallo"))
    == Difference { meeting: 2, tasks: [1] }
}

test "an access's fingerprint is the same in every process" {
  var allocator = with_small_block()
  allocator.task(0).write(0, 3, "longer than a word")
  _ = allocator.task(0).read(0, 1, 2)
  expect allocator.meet().calls[0].hex(16) == "4e922c9f3a6f5dee"
}

test "every access has its own fingerprint, refused or not" {
  var messages: List<List<u8>> = [[], [0], [0, 0], zeros(8), zeros(17)]
  for bit in 0..17 * 8 {
    var message = zeros(17)
    message[bit / 8] = 1 << (bit % 8)
    messages.push(message)
  }

  var hashes = Set.of([with_small_block().meet().calls[0]])
  for offset in [0, 1, -1] {
    for position in [0, 1, 200] {
      for message in messages {
        var allocator = with_small_block()
        allocator.task(0).write(offset, position, message) catch _ {}
        expect hashes.add(allocator.meet().calls[0])
      }

      for length in [-1, 0, 1, 200] {
        var allocator = with_small_block()
        _ = allocator.task(0).read(offset, position, length) catch _ {}
        expect hashes.add(allocator.meet().calls[0])
      }
    }
  }
}

test "a meeting's report says what went wrong" {
  var allocator = with_small_block(), message = ""
  _ = allocator.meet()
  allocator.task(1).write(0, 0, "x")
  for id in 0..2 { allocator.task(id).free(0) }
  _ = allocator.meet() catch report { message = "{report}" }
  expect message
    == "task 1 wrote to the block at offset 0, which its owner freed; task 1 freed offset 0, where no live block starts"
}

test "a refused access says what went wrong" {
  expect "{BadAccess { task: 1, offset: 16, reason: :no_block }}"
    == "task 1 accessed offset 16, where no block that it can see starts"
  expect "{BadAccess { task: 0, offset: 0, reason: :outside_block }}"
    == "task 0 accessed offset 0, but went outside the block"
  expect "{BadAccess { task: 0, offset: 0, reason: :no_bytes }}"
    == "task 0 accessed offset 0, but the allocator holds no bytes"
}
