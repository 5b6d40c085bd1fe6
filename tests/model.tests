// A slow, plain allocator that shares no code with the real one, and has to give the same answers.

import sameplace { Allocator, BadAccess, BadFree, BadShrink, DroppedWrite, chunk_size }

import ./programs {
  Answer, Call, ChunkCount, Program, TaskCount, Turn, dense_program, each_long_program,
  each_short_program, make_call, meet, with_accesses,
}

const nobody = -1

type Model {
  owners: List<Int>,
  tasks: List<ModelTask>,
  live: Map<Int, Int> = Map(),  // Each block's size, by its offset.
  sizes_in: List<List<Int>>,    // For each chunk, the sizes of the live blocks in it.
  shrunk: Set<Int> = Set(),     // The live blocks that have given up chunks.
  meetings: Int = 0,

  // The bytes of each live block, by its offset, now and at the last meeting.
  holds_bytes: Bool = false,
  contents: Map<Int, Contents> = Map(),
  at_meeting: Map<Int, Contents> = Map(),
  blocks_made: Int = 0,
}

// `serial` tells a block from the others that have had its offset.
type Contents { serial: Int, bytes: List<u8> }
type ModelWrite { offset: Int, serial: Int, position: Int, bytes: List<u8> }

type ModelTask {
  with_room: List<Int> = [],  // Partly full chunks, in the order that they gained room.
  emptied: List<Int> = [],
  held: List<Int> = [],
  held_writes: List<ModelWrite> = [],
  use_this_round: List<Int> = [0],  // Its used chunks at the start, and after each allocation.
  refused: List<Int> = [],
  refused_before: List<List<Int>> = [],  // In each earlier round.
  demands: List<Int> = [],
  // At each meeting, the longest that a spare run would hold, or 0.
  refused_blocks: List<Int> = [],
}

fn Model.new(chunks: Int, tasks: Int) -> Model {
  var model = Model {
    owners: List.filled(chunks, nobody),
    tasks: List.filled(tasks, ModelTask {}),
    sizes_in: List.filled(chunks, List<Int>()),
  }

  model.give_in_turns(List.filled(tasks, chunks))
  model
}

fn rounded(size: Int) -> Int {
  if size > chunk_size / 2 { return size.round_up(chunk_size) }
  var step = 16
  while size > 8 * step { step *= 2 }
  max(size, 1).round_up(step)
}

fn chunks_of(offset: Int, size: Int) -> List<Int> {
  first = offset / chunk_size
  List.filled_by((offset + size).ceil_div(chunk_size) - first, at => first + at)
}

fn Model.used_chunks(self, id: Int) -> Int {
  var count = 0
  for chunk, owner in @owners {
    count += Int(owner == id and not @sizes_in[chunk].is_empty())
  }

  count
}

// The first chunk and the length of each of an owner's runs of chunks with no live block.
fn Model.spare_runs(self, id: Int) -> List<(Int, Int)> {
  var runs = List<(Int, Int)>()
  for chunk, owner in @owners {
    if owner != id or not @sizes_in[chunk].is_empty() { continue }
    if runs.last() is some((start, length)) and start + length == chunk {
      runs[runs.size - 1].1 += 1
    } else {
      runs.push((chunk, 1))
    }
  }

  runs
}

fn Model.spare_chunks(self, id: Int) -> Int { @spare_runs(id).sum(run => run.1) }

fn Model.best_fit(self, id: Int, length: Int) -> Int? {
  fitting = @spare_runs(id).filter(run => run.1 >= length)
  (try fitting.min_by(run => (run.1, run.0))).0
}

fn Model.allocate(edit self, id: Int, requested: Int) -> Answer {
  if requested > @owners.size * chunk_size { return :refused(:too_large) }
  size = rounded(requested)
  chunk = @choose_chunk(id, size) else {
    @tasks[id].refused.push(size)
    return :refused(:out_of_chunks)
  }

  var offset = chunk * chunk_size
  while @live.has(offset) { offset += size }
  @live[offset] = size
  @blocks_made += 1
  if @holds_bytes {
    @contents[offset] = Contents { serial: @blocks_made, bytes: List.filled(size, 0) }
  }

  for covered in chunks_of(offset, size) { @sizes_in[covered].push(size) }

  count = @sizes_in[chunk].size
  if count == 1 { @tasks[id].with_room.push(chunk) }
  if (count + 1) * size > chunk_size { @tasks[id].with_room.retain(other => other != chunk) }
  used = @used_chunks(id)
  @tasks[id].use_this_round.push(used)
  :block(offset)
}

fn Model.choose_chunk(edit self, id: Int, size: Int) -> Int? {
  if size > chunk_size { @tasks[id].emptied.clear() }
  if @tasks[id].with_room.last_where(chunk => @sizes_in[chunk][0] == size) is some(chunk) {
    return chunk
  }

  @tasks[id].emptied.pop() else @best_fit(id, size.ceil_div(chunk_size))
}

fn Model.free(edit self, id: Int, offset: Int) -> Answer {
  if not 0 <= offset < @owners.size * chunk_size { return :bad_free }
  chunk = offset / chunk_size
  if @owners[chunk] != id {
    @tasks[id].held.push(offset)
    return :freed
  }

  size = @live.swap_remove(offset) else return :bad_free
  @contents.swap_remove(offset)
  was_large = size > chunk_size or @shrunk.has(offset)
  _ = @shrunk.swap_remove(offset)
  for covered in chunks_of(offset, size) { _ = @sizes_in[covered].pop() }
  is_empty = @sizes_in[chunk].is_empty()
  edit task = @tasks[id]
  if is_empty {
    task.with_room.retain(other => other != chunk)
    if not was_large { task.emptied.push(chunk) }
  } else if not task.with_room.has(chunk) {
    task.with_room.push(chunk)
  }

  :freed
}

fn Model.shrink(edit self, id: Int, offset: Int, requested: Int) -> Answer {
  if not @live.has(offset) or @owners[offset / chunk_size] != id {
    return :bad_shrink(BadShrink { task: id, offset, reason: :no_block })
  }

  var size = @live[offset]
  if requested > size {
    return :bad_shrink(BadShrink { task: id, offset, reason: :larger_than_block })
  }

  for covered in chunks_of(offset, size) { _ = @sizes_in[covered].pop() }
  while size > chunk_size and size - chunk_size >= requested {
    size -= chunk_size
    _ = @shrunk.add(offset)
  }

  for covered in chunks_of(offset, size) { @sizes_in[covered].push(size) }
  @live[offset] = size
  if edit @contents.get(offset) is some(block) { block.bytes.truncate(size) }
  :shrunk(size)
}

// The block that a task sees at an offset, if the access is inside it.
fn Model.reach(self, id: Int, offset: Int, position: Int, length: Int) -> Contents {
  missing = BadAccess { task: id, offset, reason: :no_block }
  if not 0 <= offset < @owners.size * chunk_size or @tasks[id].held.has(offset) { fail missing }
  is_own = @owners[offset / chunk_size] == id
  block = (if is_own { @contents.get(offset) } else { @at_meeting.get(offset) }) else fail missing
  if position < 0 or position + length > block.bytes.size {
    fail BadAccess { task: id, offset, reason: :outside_block }
  }

  block
}

fn Model.read(self, id: Int, offset: Int, position: Int, length: Int) -> Answer {
  block = @reach(id, offset, position, length) catch bad { return :bad_access(bad) }
  :bytes(copy block.bytes[position..position + length])
}

fn Model.write(edit self, id: Int, offset: Int, position: Int, bytes: [u8]) -> Answer {
  block = @reach(id, offset, position, bytes.size) catch bad { return :bad_access(bad) }
  write = ModelWrite { offset, serial: block.serial, position, bytes }
  if @owners[offset / chunk_size] == id {
    _ = @apply(id, write)
  } else {
    @tasks[id].held_writes.push(write)
  }

  :written
}

// Returns a report if the block is gone, or has become too short for the write.
fn Model.apply(edit self, task: Int, write: ModelWrite) -> DroppedWrite? {
  gone = DroppedWrite { task, offset: write.offset }
  edit block = @contents.get(write.offset) else return gone
  if block.serial != write.serial { return gone }

  size = block.bytes.size
  end = write.position + write.bytes.size
  block.bytes.grow_to(max(size, end), 0)
  block.bytes[write.position..end].copy_from(write.bytes)
  block.bytes.truncate(size)
  if end > size { DroppedWrite { ..gone, shrunk_to: size } } else { none }
}

fn Model.meet(edit self) -> (List<BadFree>, List<DroppedWrite>) {
  count = @tasks.size
  var dropped = List<DroppedWrite>()
  for task in 0..count {
    for write in copy @tasks[task].held_writes {
      if @apply(task, write) is some(report) { dropped.push(report) }
    }
  }

  dropped.sort_by(write => @owners[write.offset / chunk_size])

  var bad = List<BadFree>()
  for owner in 0..count {
    for task in 0..count {
      for offset in @tasks[task].held.filter(offset => @owners[offset / chunk_size] == owner) {
        if @free(owner, offset) == :bad_free { bad.push(BadFree { task, offset }) }
      }
    }
  }

  for chunk in 0..@owners.size {
    if @sizes_in[chunk].is_empty() { @owners[chunk] = nobody }
  }

  for edit task in @tasks { task.demands.push(task.demand(@owners.size)) }
  var wanted = @tasks.map(task => task.demands.last_items(4).max() else 0)
  turns = List.filled_by(count, turn => (@meetings + turn) % count)

  // A rehearsal shows which refused blocks there's room for, and what each task's share comes to.
  var rehearsal = copy self, blocks = List.filled(count, 0)
  for id in turns {
    length = @longest_fitting(@tasks[id].refused)
    @tasks[id].refused_blocks.push(length)
    if length > 0 and rehearsal.give_run(id, length) {
      blocks[id] = length
      wanted[id] -= length
    }
  }

  rehearsal.give_in_turns(wanted)
  var shares = List.filled_by(count, id => rehearsal.spare_chunks(id))

  // A large block of the three rounds before counts too, unless another task was just refused.
  for id, task in @tasks {
    length = @longest_fitting(task.refused_before.last_items(3).flatten())
    if turns.all(other => other == id or @longest_fitting(@tasks[other].refused) == 0)
        and 1 < length <= shares[id] {
      blocks[id] = max(blocks[id], length)
    }
  }

  // Extras join the shares for as long as the longest run would hold them all.
  extras = count_out(rehearsal.spare_chunks(nobody), @tasks.map(task => task.extra()))
  longest = @spare_runs(nobody).map(run => run.1).max() else 0
  joined = count_out(longest - shares.sum(), extras)
  for id, extra in joined { shares[id] += extra }

  for id in turns {
    if blocks[id] > 1 and @give_run(id, shares[id]) { continue }
    if blocks[id] > 0 { _ = @give_run(id, blocks[id]) }
  }

  @give_in_turns(List.filled_by(count, id => shares[id] - @spare_chunks(id)))
  @give_in_turns(List.filled_by(count, id => extras[id] - joined[id]))
  @give_in_turns(List.filled(count, @owners.size))

  for id in 0..count {
    ModelTask { with_room, demands, refused_blocks, .. } = @tasks[id]
    refused_before = @tasks[id].refused_before + [@tasks[id].refused]
    @tasks[id] = ModelTask {
      with_room,
      refused_before,
      demands,
      refused_blocks,
      use_this_round: [@used_chunks(id)],
    }
  }

  @meetings += 1
  @at_meeting = @contents
  (bad, dropped)
}

// The length of the longest of these blocks that a run of the pool would hold, or 0.
fn Model.longest_fitting(self, sizes: [Int]) -> Int {
  lengths = sizes.map(size => size.ceil_div(chunk_size))
  lengths.filter(length => @best_fit(nobody, length) is not none).max() else 0
}

fn ModelTask.demand(self, arena_chunks: Int) -> Int {
  var chunks = (@use_this_round.max() else 0) - @use_this_round[0]
  chunks += min(@refused.filter(size => size > chunk_size).sum() / chunk_size, arena_chunks)
  for size in Set.of(@refused.filter(size => size <= chunk_size)) {
    chunks += @refused.count(other => other == size).ceil_div(chunk_size / size)
  }

  chunks
}

// A refusal within four rounds of another earns more, and four rounds with none lose it all.
fn ModelTask.extra(self) -> Int {
  var extra = 0
  for at, block in @refused_blocks {
    if block > 0 and @refused_blocks[..at].last_items(4).sum() > 0 { extra = max(2 * extra, block) }
    if @refused_blocks[..at + 1].last_items(4).sum() == 0 { extra = 0 }
  }

  extra
}

// Counts out shares as cards are dealt, one at a time to each task that wants more.
fn count_out(available: Int, wanted: [Int]) -> List<Int> {
  var shares = List.filled(wanted.size, 0)
  for _ in 0..available {
    for id, want in wanted {
      if shares[id] < want and shares.sum() < available { shares[id] += 1 }
    }
  }

  shares
}

fn Model.give_in_turns(edit self, wanted: [Int]) {
  var shares = count_out(@spare_chunks(nobody), wanted)
  for id in 0..shares.size {
    for length in reverse 1..=shares[id] {
      while length <= shares[id] and @give_run(id, length) { shares[id] -= length }
    }
  }
}

fn Model.give_run(edit self, id: Int, length: Int) -> Bool {
  start = @best_fit(nobody, length) else return false
  for chunk in start..start + length { @owners[chunk] = id }
  true
}

fn Model.make_call(edit self, id: Int, call: Call) -> Answer {
  match call {
    :allocate(size) => @allocate(id, size)
    :free(offset) => @free(id, offset)
    :shrink(offset, size) => @shrink(id, offset, size)
    :read(offset, position, length) => @read(id, offset, position, length)
    :write(offset, position, bytes) => @write(id, offset, position, bytes)
  }
}

fn expect_agreement(program: Program) {
  var allocator = program.new_allocator()
  var model = Model.new(program.chunk_count, program.task_count)
  model.holds_bytes = program.holds_bytes
  for round in program.rounds {
    for Turn { id, call } in round {
      expect make_call(edit allocator, id, call) == model.make_call(id, call)
    }

    expect_same_bytes(edit allocator, model)
    meeting = meet(edit allocator)
    expect (meeting.bad_frees, meeting.dropped_writes) == model.meet()
    expect_same_bytes(edit allocator, model)
    for chunk, owner in model.owners { expect allocator.owner_of(chunk * chunk_size) == owner }
    for offset, size in model.live {
      expect allocator.task(model.owners[offset / chunk_size]).size_at(offset) == size
    }
  }
}

// Every task tries to read the whole of each block that's live, or was at the last meeting.
fn expect_same_bytes(edit allocator: Allocator, model: Model) {
  for blocks in [model.contents, model.at_meeting] {
    for offset, block in blocks {
      for id in 0..model.tasks.size {
        size = block.bytes.size
        expect make_call(edit allocator, id, :read(offset, 0, size))
          == model.read(id, offset, 0, size)
      }
    }
  }
}

test "the allocator agrees with the plain one on short programs" (
  seed: Int,
  chunks: ChunkCount,
  tasks: TaskCount,
) {
  program = each_short_program(seed, chunks, tasks, has_bugs: true, per_kind: 20)
  expect_agreement(program)
}

test "the allocator agrees with the plain one on long programs" {
  set_time_limit(120s)
  expect_agreement(each_long_program(has_bugs: true, per_kind: 12))
}

test "the allocator agrees with the plain one on reads and writes in short programs" (
  seed: Int,
  chunks: ChunkCount,
  tasks: TaskCount,
) {
  set_time_limit(120s)
  program = each_short_program(seed, chunks, tasks, has_bugs: true, per_kind: 2)
  expect_agreement(with_accesses(program, seed))
}

test "the allocator agrees with the plain one on reads and writes in full slabs of tiny blocks" {
  set_time_limit(120s)
  seed = each(1, 3)
  expect_agreement(with_accesses(dense_program(seed, has_bugs: true), seed))
}
