// A slow, plain allocator that shares no code with the real one, and has to give the same answers.

import sameplace { Allocator, BadAccess, BadFree, BadShrink, DroppedWrite, chunk_size }

import ./programs {
  Answer, Call, ChunkCount, Program, TaskCount, Turn, dense_program, each_long_program,
  each_short_program, make_call, meet, with_accesses,
}

const nobody = -1

type Model {
  owners: List<Int>,
  tasks: List<ModelTask>,
  live: Map<Int, Int> = Map(),  // Each block's size, by its offset.
  sizes_in: List<List<Int>>,    // For each chunk, the sizes of the live blocks in it.
  shrunk: Set<Int> = Set(),     // The live blocks that have given up chunks.
  meetings: Int = 0,

  // The bytes of each live block, by its offset, now and at the last meeting.
  holds_bytes: Bool = false,
  contents: Map<Int, Contents> = Map(),
  at_meeting: Map<Int, Contents> = Map(),
  blocks_made: Int = 0,
}

// `serial` tells a block from the others that have had its offset.
type Contents { serial: Int, bytes: List<u8> }
type ModelWrite { offset: Int, serial: Int, position: Int, bytes: List<u8> }

type ModelTask {
  with_room: List<Int> = [],  // Partly full chunks, in the order that they gained room.
  round: Round = Round {},
  past: List<Round> = [],  // Every round that has ended, the oldest first.
}

// What one task has done in a round.
type Round {
  emptied: List<Int> = [],
  held_frees: List<Int> = [],
  held_writes: List<ModelWrite> = [],
  uses: List<Int> = [0],  // Its used chunks at the start, and after each allocation.
  refused_sizes: List<Int> = [],
  refused_block: Int = 0,  // Its meeting fills this in.
}

fn Model.new(chunks: Int, tasks: Int) -> Model {
  var model = Model {
    owners: List.filled(chunks, nobody),
    tasks: List.filled(tasks, ModelTask {}),
    sizes_in: List.filled(chunks, List<Int>()),
  }

  model.give_in_turns(List.filled(tasks, chunks))
  model
}

fn rounded(size: Int) -> Int {
  if size > chunk_size / 2 { return size.round_up(chunk_size) }
  var step = 16
  while size > 8 * step { step *= 2 }
  max(size, 1).round_up(step)
}

fn chunks_of(offset: Int, size: Int) -> List<Int> {
  first = offset / chunk_size
  List.filled_by((offset + size).ceil_div(chunk_size) - first, at => first + at)
}

fn Model.owns(self, id: Int, offset: Int) -> Bool { @owners[offset / chunk_size] == id }

fn Model.used_chunks(self, id: Int) -> Int {
  var count = 0
  for chunk, owner in @owners {
    count += Int(owner == id and not @sizes_in[chunk].is_empty())
  }

  count
}

// The first chunk and the length of each of an owner's runs of chunks with no live block.
fn Model.spare_runs(self, id: Int) -> List<(Int, Int)> {
  var runs = List<(Int, Int)>()
  for chunk, owner in @owners {
    if owner != id or not @sizes_in[chunk].is_empty() { continue }
    if runs.last() is some((start, length)) and start + length == chunk {
      runs[runs.size - 1].1 += 1
    } else {
      runs.push((chunk, 1))
    }
  }

  runs
}

fn Model.spare_chunks(self, id: Int) -> Int { @spare_runs(id).sum(run => run.1) }

fn Model.best_fit(self, id: Int, length: Int) -> Int? {
  fitting = @spare_runs(id).filter(run => run.1 >= length)
  (try fitting.min_by(run => (run.1, run.0))).0
}

fn Model.allocate(edit self, id: Int, requested: Int) -> Answer {
  if requested > @owners.size * chunk_size { return :refused(:too_large) }
  size = rounded(requested)
  chunk = @choose_chunk(id, size) else {
    @tasks[id].round.refused_sizes.push(size)
    return :refused(:out_of_chunks)
  }

  var offset = chunk * chunk_size
  while @live.has(offset) { offset += size }
  @live[offset] = size
  @blocks_made += 1
  if @holds_bytes {
    @contents[offset] = Contents { serial: @blocks_made, bytes: List.filled(size, 0) }
  }

  for covered in chunks_of(offset, size) { @sizes_in[covered].push(size) }

  count = @sizes_in[chunk].size
  if count == 1 { @tasks[id].with_room.push(chunk) }
  if (count + 1) * size > chunk_size { @tasks[id].with_room.retain(other => other != chunk) }
  used = @used_chunks(id)
  @tasks[id].round.uses.push(used)
  :block(offset)
}

fn Model.choose_chunk(edit self, id: Int, size: Int) -> Int? {
  if size > chunk_size { @tasks[id].round.emptied.clear() }
  if @tasks[id].with_room.last_where(chunk => @sizes_in[chunk][0] == size) is some(chunk) {
    return chunk
  }

  @tasks[id].round.emptied.pop() else @best_fit(id, size.ceil_div(chunk_size))
}

fn Model.free(edit self, id: Int, offset: Int) -> Answer {
  if not 0 <= offset < @owners.size * chunk_size { return :bad_free }
  chunk = offset / chunk_size
  if @owners[chunk] != id {
    @tasks[id].round.held_frees.push(offset)
    return :freed
  }

  size = @live.swap_remove(offset) else return :bad_free
  @contents.swap_remove(offset)
  was_large = size > chunk_size or @shrunk.has(offset)
  _ = @shrunk.swap_remove(offset)
  for covered in chunks_of(offset, size) { _ = @sizes_in[covered].pop() }
  is_empty = @sizes_in[chunk].is_empty()
  edit task = @tasks[id]
  if is_empty {
    task.with_room.retain(other => other != chunk)
    if not was_large { task.round.emptied.push(chunk) }
  } else if not task.with_room.has(chunk) {
    task.with_room.push(chunk)
  }

  :freed
}

fn Model.shrink(edit self, id: Int, offset: Int, requested: Int) -> Answer {
  if not @live.has(offset) or not @owns(id, offset) {
    return :bad_shrink(BadShrink { task: id, offset, reason: :no_block })
  }

  var size = @live[offset]
  if requested > size {
    return :bad_shrink(BadShrink { task: id, offset, reason: :larger_than_block })
  }

  for covered in chunks_of(offset, size) { _ = @sizes_in[covered].pop() }
  while size > chunk_size and size - chunk_size >= requested {
    size -= chunk_size
    _ = @shrunk.add(offset)
  }

  for covered in chunks_of(offset, size) { @sizes_in[covered].push(size) }
  @live[offset] = size
  if edit @contents.get(offset) is some(block) { block.bytes.truncate(size) }
  :shrunk(size)
}

// The block that a task sees at an offset, if the access is inside it.
fn Model.reach(self, id: Int, offset: Int, position: Int, length: Int) -> Contents {
  missing = BadAccess { task: id, offset, reason: :no_block }
  if not 0 <= offset < @owners.size * chunk_size or @tasks[id].round.held_frees.has(offset) {
    fail missing
  }

  is_own = @owns(id, offset)
  block = (if is_own { @contents.get(offset) } else { @at_meeting.get(offset) }) else fail missing
  if position < 0 or position + length > block.bytes.size {
    fail BadAccess { task: id, offset, reason: :outside_block }
  }

  block
}

fn Model.read(self, id: Int, offset: Int, position: Int, length: Int) -> Answer {
  block = @reach(id, offset, position, length) catch bad { return :bad_access(bad) }
  :bytes(copy block.bytes[position..position + length])
}

fn Model.write(edit self, id: Int, offset: Int, position: Int, bytes: [u8]) -> Answer {
  block = @reach(id, offset, position, bytes.size) catch bad { return :bad_access(bad) }
  write = ModelWrite { offset, serial: block.serial, position, bytes }
  if @owns(id, offset) { _ = @apply(id, write) } else { @tasks[id].round.held_writes.push(write) }

  :written
}

// Returns a report if the block is gone, or has become too short for the write.
fn Model.apply(edit self, task: Int, write: ModelWrite) -> DroppedWrite? {
  gone = DroppedWrite { task, offset: write.offset }
  edit block = @contents.get(write.offset) else return gone
  if block.serial != write.serial { return gone }

  size = block.bytes.size
  end = write.position + write.bytes.size
  block.bytes.grow_to(max(size, end), 0)
  block.bytes[write.position..end].copy_from(write.bytes)
  block.bytes.truncate(size)
  if end > size { DroppedWrite { ..gone, shrunk_to: size } } else { none }
}

// The functions from here to `count_out` follow NOTES.md, and each names its rule there.

fn Model.meet(edit self) -> (List<BadFree>, List<DroppedWrite>) {
  dropped = @make_held_writes()
  bad = @make_held_frees()

  @pool_spare_chunks()
  @end_rounds()
  @share_out()

  for id in 0..@tasks.size { @tasks[id].round = Round { uses: [@used_chunks(id)] } }
  @meetings += 1
  @at_meeting = @contents
  (bad, dropped)
}

// "Held writes and frees" go by owner, then by the task that made them, and then by call.
fn Model.make_held_writes(edit self) -> List<DroppedWrite> {
  var dropped = List<DroppedWrite>()
  for owner in 0..@tasks.size {
    for task in 0..@tasks.size {
      for write in @tasks[task].round.held_writes.filter(write => @owns(owner, write.offset)) {
        if @apply(task, write) is some(report) { dropped.push(report) }
      }
    }
  }

  dropped
}

fn Model.make_held_frees(edit self) -> List<BadFree> {
  var bad = List<BadFree>()
  for owner in 0..@tasks.size {
    for task in 0..@tasks.size {
      for offset in @tasks[task].round.held_frees.filter(offset => @owns(owner, offset)) {
        if @free(owner, offset) == :bad_free { bad.push(BadFree { task, offset }) }
      }
    }
  }

  bad
}

// "Sharing out chunks" starts from every chunk that holds no live block.
fn Model.pool_spare_chunks(edit self) {
  for chunk in 0..@owners.size {
    if @sizes_in[chunk].is_empty() { @owners[chunk] = nobody }
  }
}

// "Refused blocks": the longest of the round just ended that some spare run would hold.
fn Model.end_rounds(edit self) {
  for id in 0..@tasks.size {
    round = @tasks[id].round
    ended = Round { ..round, refused_block: @longest_fitting(round.refused_sizes) }
    @tasks[id].past.push(ended)
  }
}

fn ModelTask.refused_block(self) -> Int { @past.last()?.refused_block else 0 }

// The length of the longest of these blocks that a run of the pool would hold, or 0.
fn Model.longest_fitting(self, sizes: [Int]) -> Int {
  lengths = sizes.map(size => size.ceil_div(chunk_size))
  lengths.filter(length => @best_fit(nobody, length) is not none).max() else 0
}

fn Model.share_out(edit self) {
  count = @tasks.size
  (set_aside, shares) = @count_shares()
  blocks = List.filled_by(count, id => max(set_aside[id], @earlier_block(id, shares[id])))

  // "Extras" are met from what the shares leave, and join them while the longest run holds them
  // all.
  extras = count_out(@spare_chunks(nobody) - shares.sum(), @tasks.map(task => task.extra()))
  longest_run = @spare_runs(nobody).map(run => run.1).max() else 0
  joined = count_out(longest_run - shares.sum(), extras)

  // "Runs": for a large block, the whole share if it can be.
  for id in @turns() {
    if blocks[id] > 1 and @give_run(id, shares[id] + joined[id]) { continue }
    if blocks[id] > 0 { _ = @give_run(id, blocks[id]) }
  }

  // "The rest": of the shares, then of the extras, and then an even split.
  @give_in_turns(List.filled_by(count, id => shares[id] + joined[id] - @spare_chunks(id)))
  @give_in_turns(List.filled_by(count, id => extras[id] - joined[id]))
  @give_in_turns(List.filled(count, @owners.size))
}

// "Demands": the highest of the last four rounds.
fn ModelTask.demand(self, arena_chunks: Int) -> Int {
  @past.last_items(4).map(round => round.demand(arena_chunks)).max() else 0
}

fn Round.demand(self, arena_chunks: Int) -> Int {
  var chunks = (@uses.max() else 0) - @uses[0]
  chunks += min(@refused_sizes.filter(size => size > chunk_size).sum() / chunk_size, arena_chunks)
  for size in Set.of(@refused_sizes.filter(size => size <= chunk_size)) {
    chunks += @refused_sizes.count(other => other == size).ceil_div(chunk_size / size)
  }

  chunks
}

// "Turns": the first moves on by one at each meeting.
fn Model.turns(self) -> List<Int> {
  List.filled_by(@tasks.size, turn => (@meetings + turn) % @tasks.size)
}

// "Shares": returns the block that's set aside for each task, and its share. It finds them by
// dealing out a copy.
fn Model.count_shares(self) -> (List<Int>, List<Int>) {
  count = @tasks.size
  var rehearsal = copy self, set_aside = List.filled(count, 0)
  for id in @turns() {
    block = @tasks[id].refused_block()
    if block > 0 and rehearsal.give_run(id, block) { set_aside[id] = block }
  }

  rehearsal.give_in_turns(
    List.filled_by(count, id => @tasks[id].demand(@owners.size) - set_aside[id])
  )
  (set_aside, List.filled_by(count, id => rehearsal.spare_chunks(id)))
}

// "Earlier blocks": a large one of the last four rounds, unless another task has a refused block.
fn Model.earlier_block(self, id: Int, share: Int) -> Int {
  length = @longest_fitting(@tasks[id].past.last_items(4).flat_map(round => round.refused_sizes))
  is_alone = @turns().all(other => other == id or @tasks[other].refused_block() == 0)
  if is_alone and 1 < length <= share { length } else { 0 }
}

// "Extras": a refused block within four rounds of another earns more, and four with none lose it
// all.
fn ModelTask.extra(self) -> Int {
  blocks = @past.map(round => round.refused_block)
  var extra = 0
  for at, block in blocks {
    if block > 0 and blocks[..at].last_items(4).sum() > 0 { extra = max(2 * extra, block) }
    if blocks[..at + 1].last_items(4).sum() == 0 { extra = 0 }
  }

  extra
}

// Counts out shares as cards are dealt, one at a time to each task that wants more.
fn count_out(available: Int, wanted: [Int]) -> List<Int> {
  var shares = List.filled(wanted.size, 0)
  for _ in 0..available {
    for id, want in wanted {
      if shares[id] < want and shares.sum() < available { shares[id] += 1 }
    }
  }

  shares
}

fn Model.give_in_turns(edit self, wanted: [Int]) {
  var shares = count_out(@spare_chunks(nobody), wanted)
  for id in 0..shares.size {
    for length in reverse 1..=shares[id] {
      while length <= shares[id] and @give_run(id, length) { shares[id] -= length }
    }
  }
}

fn Model.give_run(edit self, id: Int, length: Int) -> Bool {
  start = @best_fit(nobody, length) else return false
  for chunk in start..start + length { @owners[chunk] = id }
  true
}

fn Model.make_call(edit self, id: Int, call: Call) -> Answer {
  match call {
    :allocate(size) => @allocate(id, size)
    :free(offset) => @free(id, offset)
    :shrink(offset, size) => @shrink(id, offset, size)
    :read(offset, position, length) => @read(id, offset, position, length)
    :write(offset, position, bytes) => @write(id, offset, position, bytes)
  }
}

fn expect_agreement(program: Program) {
  var allocator = program.new_allocator()
  var model = Model.new(program.chunk_count, program.task_count)
  model.holds_bytes = program.holds_bytes
  for round in program.rounds {
    for Turn { id, call } in round {
      expect make_call(edit allocator, id, call) == model.make_call(id, call)
    }

    expect_same_bytes(edit allocator, model)
    meeting = meet(edit allocator)
    expect (meeting.bad_frees, meeting.dropped_writes) == model.meet()
    expect_same_bytes(edit allocator, model)
    for chunk, owner in model.owners { expect allocator.owner_of(chunk * chunk_size) == owner }
    for offset, size in model.live {
      expect allocator.task(model.owners[offset / chunk_size]).size_at(offset) == size
    }
  }
}

// Every task tries to read the whole of each block that's live, or was at the last meeting.
fn expect_same_bytes(edit allocator: Allocator, model: Model) {
  for blocks in [model.contents, model.at_meeting] {
    for offset, block in blocks {
      for id in 0..model.tasks.size {
        size = block.bytes.size
        expect make_call(edit allocator, id, :read(offset, 0, size))
          == model.read(id, offset, 0, size)
      }
    }
  }
}

test "the allocator agrees with the plain one on short programs" (
  seed: Int,
  chunks: ChunkCount,
  tasks: TaskCount,
) {
  program = each_short_program(seed, chunks, tasks, has_bugs: true, per_kind: 20)
  expect_agreement(program)
}

test "the allocator agrees with the plain one on long programs" {
  set_time_limit(120s)
  expect_agreement(each_long_program(has_bugs: true, per_kind: 12))
}

test "the allocator agrees with the plain one on reads and writes in short programs" (
  seed: Int,
  chunks: ChunkCount,
  tasks: TaskCount,
) {
  set_time_limit(120s)
  program = each_short_program(seed, chunks, tasks, has_bugs: true, per_kind: 2)
  expect_agreement(with_accesses(program, seed))
}

test "the allocator agrees with the plain one on reads and writes in full slabs of tiny blocks" {
  set_time_limit(120s)
  seed = each(1, 3)
  expect_agreement(with_accesses(dense_program(seed, has_bugs: true), seed))
}
