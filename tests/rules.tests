// The rules in NOTES.md, checked without any knowledge of how blocks are placed.

import random
import sameplace { Allocator, chunk_size }

import ./programs {
  Answer, Call, ChunkCount, Program, TaskCount, Turn, each_long_program, each_short_program,
  make_call, meet, shrinking_program, with_accesses,
}

data Block { offset: Int, size: Int, owner: Int, is_held: Bool = false }

fn Block.end(self) -> Int { @offset + max(@size, 1) }

fn Block.chunks(self) -> List<Int> {
  first = @offset / chunk_size
  List.filled_by(@end().ceil_div(chunk_size) - first, at => first + at)
}

test "blocks never overlap, move or leak in a short program" (
  seed: Int,
  chunks: ChunkCount,
  tasks: TaskCount,
) {
  program = each_short_program(seed, chunks, tasks, has_bugs: false, per_kind: 20)
  expect_safe_blocks(program)
}

test "blocks never overlap, move or leak in full slabs, or in many" {
  expect_safe_blocks(each_long_program(has_bugs: false, per_kind: 4))
}

fn expect_safe_blocks(program: Program) {
  chunks = program.chunk_count
  var allocator = program.new_allocator()

  // A block that another task has freed stays in `live` until the meeting. It's in order of offset.
  var live = List<Block>()
  for round in program.rounds {
    for Turn { id, call } in round {
      match (call, make_call(edit allocator, id, call)) {
        (:allocate(size), :block(offset)) => {
          block = Block { offset, size, owner: id }
          expect offset >= 0 and block.end() <= chunks * chunk_size
          at = live.partition_point(other => other.offset < offset)
          expect at == 0 or live[at - 1].end() <= offset
          expect at == live.size or block.end() <= live[at].offset
          live.insert(at, block)
        }
        (:allocate(size), :refused(why)) => {
          expect (why == :too_large) == (size > chunks * chunk_size)
          expect size > chunk_size or allocator.task(id).spare_chunks() == 0
        }
        (:free(offset), :freed) => {
          at = live.partition_point(block => block.offset < offset)
          expect live[at].offset == offset
          if live[at].owner == id { _ = live.remove(at) } else { live[at].is_held = true }
        }
        (:shrink(offset, size), :shrunk(_)) => {
          at = live.partition_point(block => block.offset < offset)
          expect live[at].offset == offset and live[at].owner == id
          live[at].size = size
        }
        (:shrink(offset, size), :bad_shrink(_)) => {
          expect not live.any(
            block => block.offset == offset and block.owner == id and size <= block.size
          )
        }
        else => expect false
      }
    }

    expect_intact(allocator, live, chunks)
    expect meet(edit allocator).bad_frees.is_empty()
    live.retain(block => not block.is_held)
    expect_intact(allocator, live, chunks)
  }

  // With everything freed, the whole arena can be had as one block.
  for block in live { allocator.task(0).free(block.offset) }
  expect allocator.task(0).allocate(chunks * chunk_size + 1) fails :too_large
  _ = allocator.meet()
  if make_call(edit allocator, 0, :allocate(chunks * chunk_size)) != :block(0) {
    _ = allocator.meet()
    expect allocator.task(0).allocate(chunks * chunk_size) == 0
  }
}

// Each live block is still its owner's, and every chunk that holds none is spare.
fn expect_intact(allocator: Allocator, live: [Block], chunk_count: Int) {
  for block in live {
    expect allocator.task(block.owner).size_at(block.offset) is some(size) and size >= block.size
    expect block.chunks().all(chunk => allocator.owner_of(chunk * chunk_size) == block.owner)
  }

  used = Set.of(live.flat_map(block => block.chunks()))
  for id in 0..allocator.task_count() {
    var used_count = 0, spare_count = 0
    for chunk in 0..chunk_count {
      if allocator.owner_of(chunk * chunk_size) != id { continue }
      if used.has(chunk) { used_count += 1 } else { spare_count += 1 }
    }

    expect allocator.task(id).used_chunks() == used_count
    expect allocator.task(id).spare_chunks() == spare_count
  }
}

test "the chunks that a block gives up can be allocated at once" (
  seed: Int,
  chunks: ChunkCount,
  tasks: TaskCount,
) {
  program = shrinking_program(seed, chunks, tasks, has_bugs: true)
  var allocator = program.new_allocator()
  for round in program.rounds {
    for Turn { id, call } in round {
      before = if call is :shrink(offset, _) { allocator.task(id).size_at(offset) } else { none }
      if make_call(edit allocator, id, call) is :shrunk(size)
          and before is some(earlier)
          and size < earlier {
        edit task = allocator.task(id)
        task.free(task.allocate(earlier - size))
      }
    }

    _ = meet(edit allocator)
  }
}

test "any interleaving gives the same answers, even to a program with bad frees" (
  seed: Int,
  chunks: ChunkCount,
  tasks: TaskCount,
) {
  program = each_short_program(seed, chunks, tasks, has_bugs: true, per_kind: 20)
  expect_any_interleaving_agrees(program, seed)
}

test "any interleaving gives the same answers to reads and writes" (
  seed: Int,
  chunks: ChunkCount,
  tasks: TaskCount,
) {
  program = each_short_program(seed, chunks, tasks, has_bugs: true, per_kind: 6)
  expect_any_interleaving_agrees(with_accesses(program, seed), seed)
}

fn expect_any_interleaving_agrees(program: Program, seed: Int) {
  var first = program.new_allocator(), second = program.new_allocator(), rng = random.new(seed)
  for round in program.rounds {
    var scripts = List.filled(program.task_count, Deque<(Call, Answer)>()), turns = List<Int>()
    for Turn { id, call } in round {
      scripts[id].push_back((call, make_call(edit first, id, call)))
      turns.push(id)
    }

    rng.shuffle(edit turns)
    for id in turns {
      (call, answer) = scripts[id].pop_front() else panic("each turn has a call")
      expect make_call(edit second, id, call) == answer
    }

    expect meet(edit first) == meet(edit second)
  }
}

test "neither holding bytes nor an access changes a block, a shrink or a bad free" (
  seed: Int,
  chunks: ChunkCount,
  tasks: TaskCount,
) {
  without_bytes = each_short_program(seed, chunks, tasks, has_bugs: true, per_kind: 8)
  program = with_accesses(without_bytes, seed)
  var plain = Allocator.new(program.chunk_count, program.task_count)
  var unused = program.new_allocator(), used = program.new_allocator()
  for round in program.rounds {
    for Turn { id, call } in round {
      answer = make_call(edit used, id, call)
      if call is :allocate(_) | :free(_) | :shrink(_, _) {
        expect make_call(edit plain, id, call) == answer
        expect make_call(edit unused, id, call) == answer
      }
    }

    expected = meet(edit plain)
    expect meet(edit unused) == expected
    meeting = meet(edit used)
    expect meeting.bad_frees == expected.bad_frees
    expect meeting.fingerprint.layout == expected.fingerprint.layout
  }
}
