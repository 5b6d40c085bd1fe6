// Examples of shrinking a block.

import sameplace {
  Allocator, BadAccess, BadShrink, Difference, DroppedWrite, DroppedWrites, Fingerprint, chunk_size,
  first_difference,
}

// The block is at offset 0, and has 327,680 usable bytes.
fn with_large_block(holds_bytes: Bool = true) -> Allocator {
  var allocator = Allocator.new(16, 2, holds_bytes)
  expect allocator.task(0).allocate(300_000) == 0
  allocator
}

const too_much = BadShrink { task: 0, offset: 0, reason: :larger_than_block }

test "a block keeps its first chunks and their bytes" {
  var allocator = with_large_block()
  edit task = allocator.task(0)
  task.write(0, 131_070, "ab")
  expect task.shrink(0, 70_000) == 131_072
  expect task.used_chunks() == 2 and task.spare_chunks() == 6
  expect task.read(0, 131_070, 2) == "ab".bytes
  expect task.read(0, 131_072, 1) fails BadAccess { task: 0, offset: 0, reason: :outside_block }
}

test "a task with no room can shrink, and at once gets the chunks back as zeros" {
  var allocator = Allocator.new(16, 2, holds_bytes: true)
  edit task = allocator.task(0)
  expect task.allocate(524_288) == 0
  task.write(0, 0, List.filled(524_288, 255))
  expect task.allocate(16) fails :out_of_chunks

  expect task.shrink(0, 65_537) == 131_072
  expect task.allocate(393_216) == 131_072
  expect task.read(131_072, 0, 393_216) == List.filled(393_216, u8(0))
  expect task.read(0, 0, 131_072) == List.filled(131_072, u8(255))
}

test "a block shrinks by whole chunks, keeps at least one, and never grows" {
  var allocator = with_large_block(holds_bytes: each(true, false))
  edit task = allocator.task(0)
  expect task.shrink(0, 327_681) fails too_much
  expect task.shrink(0, 327_680) == 327_680
  expect task.shrink(0, 262_145) == 327_680
  expect task.shrink(0, 262_144) == 262_144
  expect task.shrink(0, 0) == 65_536
  expect task.shrink(0, 65_537) fails too_much
  task.free(0)
  expect task.used_chunks() == 0 and task.spare_chunks() == 8
}

test "a small block stays as it is, and only its owner can shrink it, while it's live" {
  var allocator = Allocator.new(16, 2, holds_bytes: true)
  expect allocator.task(0).allocate(100) == 0
  expect allocator.task(0).shrink(0, 1) == 112
  expect allocator.task(0).shrink(0, 113) fails too_much
  for offset in [16, -16, 1_048_576] {
    expect allocator.task(0).shrink(offset, 1) fails BadShrink {
      task: 0,
      offset,
      reason: :no_block,
    }
  }

  _ = allocator.meet()
  expect allocator.task(1).shrink(0, 1) fails BadShrink { task: 1, offset: 0, reason: :no_block }
  allocator.task(0).free(0)
  expect allocator.task(0).shrink(0, 1) fails BadShrink { task: 0, offset: 0, reason: :no_block }
}

test "wild shrinks are refused, and a missing block is the first reason" {
  var allocator = with_large_block()
  edit task = allocator.task(0)
  offset = each(1, chunk_size, -chunk_size, Int.max_value(), Int.min_value())
  expect task.shrink(offset, each(0, 1 << 56)) fails BadShrink {
    task: 0,
    offset,
    reason: :no_block,
  }

  expect task.shrink(0, 1 << 56) fails too_much
  expect task.size_at(0) == 327_680 and task.spare_chunks() == 3
}

test "other tasks see the new size after the meeting, and their writes and frees reach the block" {
  var allocator = with_large_block()
  allocator.task(0).write(0, 200_000, "end")
  _ = allocator.meet()

  expect allocator.task(0).shrink(0, 100) == 65_536
  expect allocator.task(1).read(0, 200_000, 3) == "end".bytes
  allocator.task(1).write(0, 10, "hi")
  expect allocator.meet() succeeds
  for task in 0..2 {
    expect allocator.task(task).read(0, 10, 2) == "hi".bytes
    expect allocator.task(task).read(0, 65_536, 1) fails BadAccess {
      task,
      offset: 0,
      reason: :outside_block,
    }
  }

  allocator.task(1).free(0)
  expect allocator.meet() succeeds
  for task in 0..2 { expect allocator.task(task).used_chunks() == 0 }
}

test "a held free frees what's left of the block, and not a new one in the chunks that it gave up" {
  var allocator = with_large_block(holds_bytes: each(true, false))
  _ = allocator.meet()
  allocator.task(1).free(0)
  expect allocator.task(0).shrink(0, 1) == 65_536
  expect allocator.task(0).allocate(262_144) == 65_536

  expect allocator.meet() succeeds
  expect allocator.task(0).size_at(0) is none and allocator.task(0).size_at(65_536) == 262_144
}

const cut_short: List<DroppedWrite> = [DroppedWrite { task: 1, offset: 0, shrunk_to: 65_536 }]

test "a held write stops at the block's new end, and never reaches a block that's there now" {
  var allocator = with_large_block()
  _ = allocator.meet()
  (position, end) = each((65_534, "ab"), (65_535, "\0a"), (65_536, "\0\0"), (65_540, "\0\0"))
  allocator.task(1).write(0, position, "abcd")
  expect allocator.task(0).shrink(0, 1) == 65_536
  expect allocator.task(0).allocate(each(16, chunk_size, 4 * chunk_size)) == 65_536
  allocator.task(0).write(65_536, 0, "new")

  expect allocator.meet() fails DroppedWrites { writes: cut_short, frees: [], .. }
  for task in 0..2 {
    expect allocator.task(task).read(0, 65_534, 2) == end.bytes
    expect allocator.task(task).read(65_536, 0, 8) == "new\0\0\0\0\0".bytes
  }
}

test "a held write is reported just if it ends past the new size, even an empty one" {
  var allocator = with_large_block()
  _ = allocator.meet()
  bytes = each("", "ab")
  end = each(65_535, 65_536, 65_537, 327_680)
  allocator.task(1).write(0, end - bytes.size, bytes)
  for size in [200_000, 1] { _ = allocator.task(0).shrink(0, size) }

  if end > 65_536 {
    expect allocator.meet() fails DroppedWrites { writes: cut_short, frees: [], .. }
  } else {
    expect allocator.meet() succeeds
    expect allocator.task(1).read(0, end - bytes.size, bytes.size) == bytes.bytes
  }
}

test "a held write doesn't reach a new block that was shrunk at its block's offset" {
  var allocator = with_large_block()
  _ = allocator.meet()
  allocator.task(1).write(0, 0, "x")
  allocator.task(0).free(0)
  expect allocator.task(0).allocate(300_000) == 0 and allocator.task(0).shrink(0, 1) == 65_536

  writes: List<DroppedWrite> = [DroppedWrite { task: 1, offset: 0 }]
  expect allocator.meet() fails DroppedWrites { writes, frees: [], .. }
  expect allocator.task(0).read(0, 0, 1) == [0]
}

test "a meeting shares out the chunks that a block gave up" {
  var allocator = Allocator.new(16, 2)
  expect allocator.task(0).allocate(524_288) == 0
  expect allocator.task(0).shrink(0, 1) == 65_536
  expect allocator.task(1).allocate(786_432) fails :out_of_chunks
  _ = allocator.meet()
  expect allocator.task(1).allocate(786_432) == 65_536
}

test "a block that has shrunk to one chunk is freed as a large one, so its chunk isn't used first" {
  (length, next) = each((2, 0), (1, 131_072))
  var allocator = Allocator.new(8, 1)
  edit task = allocator.task(0)
  expect task.allocate(2 * chunk_size) == 0 and task.allocate(length * chunk_size) == 131_072
  if length > 1 { expect task.shrink(131_072, 1) == chunk_size }

  for block in [0, 131_072] { task.free(block) }
  expect task.allocate(16) == next
}

fn run_shrinking(size: Size) -> List<Fingerprint> {
  var allocator = with_large_block()
  List.filled_by(4, meeting => {
    if meeting == 2 { _ = allocator.task(0).shrink(0, size) }
    allocator.meet()
  })
}

test "a different size shows at the next meeting, though the layout is the same" {
  one = run_shrinking(70_000)
  other = run_shrinking(80_000)
  expect first_difference(one, other) == Difference { meeting: 2, tasks: [0] }
  expect one[2].layout == other[2].layout
}

test "a shrunk block has the layout of one that was made at that size" {
  size = each(chunk_size, 2 * chunk_size)
  var shrunk = Allocator.new(16, 1), made = Allocator.new(16, 1)
  expect shrunk.task(0).allocate(300_000) == 0 and shrunk.task(0).shrink(0, size) == size
  expect made.task(0).allocate(size) == 0
  expect shrunk.meet().layout == made.meet().layout
}

test "every shrink has its own fingerprint, refused or not" {
  var hashes = Set.of([with_large_block().meet().calls[0]])
  for offset in [0, 1, -1, chunk_size] {
    for size in [0, 1, chunk_size, 327_680, 327_681, 1 << 56] {
      var allocator = with_large_block()
      _ = allocator.task(0).shrink(offset, size) catch _ {}
      expect hashes.add(allocator.meet().calls[0])
    }
  }
}

test "a shrink's fingerprint is the same in every process" {
  expect "{run_shrinking(70_000)[2]}"
    == "meeting 2: layout 80b7e20f92b0573a, calls 277998403d5b43ae 0000000000000000"
}

test "a refused shrink says what went wrong" {
  expect "{BadShrink { task: 1, offset: 16, reason: :no_block }}"
    == "task 1 tried to shrink offset 16, where none of its own live blocks starts"
  expect "{too_much}" == "task 0 tried to shrink offset 0, but asked for more than the block's size"
}

test "a write that was cut short says what went wrong" {
  expect "{cut_short[0]}"
    == "task 1 wrote to the block at offset 0, past the 65536 bytes that its owner shrank it to"
}
