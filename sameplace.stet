// A threaded allocator whose offsets never depend on thread timing, so that a memory bug shows up
// at the same place on every run.

pub module

part fingerprint, proofs/sameplace

import parallel

import ./failures
import ./runs { Run, Runs, covers }
import ./sharing { Need }
import ./sizes
import ./task as tasks { HeldFree, Owners, has_free_of, is_owner }
import ./view { Changes, HeldWrite, Snapshot }

// The arena is divided into chunks of this many bytes, and each chunk belongs to one task.
pub const chunk_size = sizes.chunk_size

pub type Task = tasks.Task
pub type Refusal = failures.Refusal
pub type BadFree = failures.BadFree
pub type BadShrink = failures.BadShrink
pub type ShrinkRefusal = failures.ShrinkRefusal
pub type BadAccess = failures.BadAccess
pub type AccessRefusal = failures.AccessRefusal
pub type DroppedWrite = failures.DroppedWrite

// Chunks and tasks are numbered in 32 bits.
pub type Count = Int where 1 <= it <= 0xffff_ffff

// Some frees of other tasks' blocks matched no live block. The meeting was completed without them.
pub data BadFrees { frees: List<BadFree>, fingerprint: Fingerprint } where not frees.is_empty()

BadFrees is Shown {
  fn text(self) -> Text { @frees.map(free => "{free}").join("; ") }
}

// Some writes to other tasks' blocks were dropped, in whole or in part. The meeting was completed
// without what was dropped. It fails with this in place of `BadFrees`, so any bad frees are here
// too.
pub data DroppedWrites {
  writes: List<DroppedWrite>,
  frees: List<BadFree>,
  fingerprint: Fingerprint,
} where not writes.is_empty()

DroppedWrites is Shown {
  fn text(self) -> Text {
    (@writes.map(write => "{write}") + @frees.map(free => "{free}")).join("; ")
  }
}

// Hands out offsets into an arena. The caller owns that, as a buffer or a file, unless the
// allocator was made to hold its bytes.
pub unique type Allocator {
  tasks: List<Task>,
  owners: Owners,
  snapshot: Frozen<Snapshot>? = none,  // It has one if it holds the arena's bytes.
  pub readonly meeting_count: Size = 0,
}

// Each task has exactly the chunks that the table says are its own, and gives each one use. It's
// not a claim on the type, since a caller could break it by swapping two tasks.
pub spec fn Allocator.is_valid(self) -> Bool {
  every id, task in @tasks {
    task.id == id
      and task.is_valid()
      and task.has_table(@owners)
      and every chunk: Int { task.holds(chunk) == is_owner(@owners.value, chunk, id) }
  } and every owner in @owners.value { owner < @tasks.size }
}

internal spec fn Allocator.all_tasks(self) -> [Task] { @tasks }

internal spec fn Allocator.differs_only_in_tasks(self, other: Allocator) -> Bool {
  @tasks.size == other.tasks.size
    and identical(@owners, other.owners)
    and identical(@snapshot, other.snapshot)
    and @meeting_count == other.meeting_count
}

pub spec fn Allocator.chunk_count(self) -> Int { @owners.value.size }

// Whether a task has freed this offset of another's since the last meeting.
pub spec fn Allocator.is_held(self, offset: Int) -> Bool {
  any task in @tasks { task.has_held_free(offset) }
}

// The size of the task's live block that starts at `offset`, if it has one.
pub spec fn Allocator.block_at(self, id: Int, offset: Int) -> Int? {
  if 0 <= id < @tasks.size { @tasks[id].block_at(offset) } else { none }
}

pub spec fn Allocator.is_in_block(self, id: Int, offset: Int, byte: Int) -> Bool {
  @block_at(id, offset) is some(size) and offset <= byte < offset + size
}

// Makes an allocator for `chunk_count * chunk_size` bytes, and divides them evenly among the tasks.
// With `holds_bytes`, tasks can read and write their blocks.
pub fn Allocator.new(
  chunk_count: Count,
  task_count: Count,
  holds_bytes: Bool = false,
) -> Allocator {
  claim result.is_valid()
    and result.task_count() == task_count
    and result.chunk_count() == chunk_count
  claim every offset: Int {
    not result.is_held(offset) and every id in 0..task_count { result.block_at(id, offset) is none }
  }

  claim if holds_bytes { result.has_true_views() }

  var allocator = Allocator {
    tasks: List.filled_by(task_count, id => Task.new(id)),
    owners: Frozen.of(List.filled(chunk_count, u32(0))),
  }

  var pool = Runs.new()
  pool.add(Run { start: 0, end: chunk_count })
  allocator.distribute(pool, List.filled(task_count, Need {}))
  if holds_bytes { allocator.begin_views(Snapshot.new()) }
  allocator
}

pub fn Allocator.task_count(self) -> Int { @tasks.size }

// Returns a task, to make calls as it from the current thread. It only works in this allocator, so
// don't swap it with another's.
pub fn Allocator.task(self, id: Int) -> edit Task {
  require 0 <= id < @task_count()

  @tasks[id]
}

// Returns the id of the task whose chunk has this offset, or none if it's outside the arena.
pub fn Allocator.owner_of(self, offset: Int) -> Int? {
  Int(try @owners.value.get(offset >> sizes.chunk_bits))
}

// Calls `work` once for each task, on as many threads as there are cores, with that task's own item
// of `states`. If any of the calls fail, this fails as the task with the lowest id did.
pub fn Allocator.run<State: Any, E: Owned>(
  edit self,
  edit states: [State],
  work: pure fn(edit Task, edit State) fails E,
) fails E {
  require states.size == @task_count()

  // A failure mustn't leave the parallel loop, as timing would then decide which other tasks ran.
  var failures = List<E?>.filled_by(states.size, _ => none)
  edit all = @tasks[..]
  parallel.each_index(all.size, id => {
    work(edit all[id], edit states[id]) catch e { failures[id] = e }
  })

  for failure in take failures {
    if take failure is some(e) { fail e }
  }
}

// Ends a round. Held writes are made, the blocks that tasks have freed for each other go back to
// their owners, and then the chunks that hold no live block are shared out again, by each task's
// recent demand.
pub fn Allocator.meet(edit self) -> Fingerprint fails BadFrees | DroppedWrites {
  claim @task_count() == (old self).task_count() and @chunk_count() == (old self).chunk_count()
  claim every offset: Int { not @is_held(offset) }

  // It frees the blocks whose frees were held, and forgets no other.
  claim if (old self).is_valid() { @is_valid() and @has_unheld_blocks_of(old self) }

  // So every byte of a block that's still live stays in a chunk of the same task.
  claim every id: Int {
    every offset: Int {
      every byte: Int {
        if (old self).is_valid() and (old self).is_in_block(id, offset, byte) {
          (old self).is_held(offset) or @owner_of(byte) == id
        }
      }
    }
  } by {
    block_is_in_own_chunks(self, id, offset, byte)
  }

  // No chunk is lost: each one either holds a live block or is spare.
  claim if (old self).is_valid() { @has_no_idle_chunk() }

  // Every task then sees the live blocks, and no others.
  claim if (old self).has_true_views() { @has_true_views() }
  claim every reader in 0..@task_count() {
    every offset: Int {
      if (old self).has_true_views() and @has_offset(offset) {
        @seen_at(reader, offset) == @live_at(offset)
      }
    }
  }

  // It sees each of their bytes as the owner did, unless a write to that byte was held.
  claim if (old self).has_true_views() { @shows_unwritten_bytes_of(old self) }

  writes = @deliver_held_writes()
  prove every offset: Int { @is_held(offset) == (old self).is_held(offset) }
  frees = @return_held_frees()
  spec settled = self
  prove if (old self).is_valid() { settled.has_unheld_blocks_of(old self) }
  prove if (old self).has_true_views() { settled.has_unwritten_bytes_of(old self) }

  @begin_next_round()
  fingerprint = @take_fingerprint()
  prove @has_same_blocks_as(settled)
  prove if (old self).has_true_views() { @shows_all_of(settled) }
  proof meeting_keeps_bytes(old self, settled, self)

  @meeting_count += 1
  if not writes.is_empty() { fail DroppedWrites { writes, frees, fingerprint } }
  if not frees.is_empty() { fail BadFrees { frees, fingerprint } }
  fingerprint
}

// Each owner gets the writes to its blocks in the same order as it gets the frees.
fn Allocator.deliver_held_writes(edit self) -> List<DroppedWrite> {
  claim @allocates_like(old self) and @has_same_blocks_as(old self)
  claim if (old self).has_true_views() { @has_true_views() and @has_unwritten_bytes_of(old self) }

  if @snapshot is none { return [] }

  var inboxes = List.filled(@tasks.size, List<HeldWrite>())
  for at, edit task in @tasks {
    invariant every later in at..@tasks.size { identical(@tasks[later], (old @tasks)[later]) }
    invariant every done in 0..at { @tasks[done].has_posted_writes((old @tasks)[done]) }
    invariant every id, inbox in inboxes {
      every write in inbox {
        any writer in old @tasks { writer.has_write_for(id, write) }
      }
    }

    task.post_held_writes(edit inboxes)
  }

  prove every id, inbox in inboxes {
    every write in inbox {
      if (old self).has_true_views() { @tasks[id].can_apply(write) }
    }
  }

  spec posted = self
  var dropped = List.filled(@tasks.size, List<DroppedWrite>())
  edit all = @tasks[..]
  parallel.each_index(all.size, id => { dropped[id] = all[id].apply_held_writes(inboxes[id]) })
  prove every inbox in inboxes {
    every write in inbox {
      any writer in old @tasks { writer.has_held_write(write) }
    }
  }

  // A byte of a block only changes if a write in its owner's inbox covers it.
  prove every id, task in old @tasks {
    every offset: Int {
      every address: Int {
        if (old self).has_true_views()
            and task.is_in_block(offset, address)
            and @tasks[id].byte_at(address) != task.byte_at(address) {
          task.has_kept(offset) and any write in inboxes[id] { write.covers(offset, address) }
        }
      }
    }
  } by {
    prove posted.tasks[id].has_posted_writes(task)
    prove @tasks[id].has_applied_writes(posted.tasks[id], inboxes[id])
  }

  dropped.flatten()
}

// Each owner gets its blocks back in a fixed order: by the id of the task that freed them, and then
// in the order of that task's calls.
fn Allocator.return_held_frees(edit self) -> List<BadFree> {
  claim @tasks.size == old @tasks.size and identical(@owners, old @owners)
  claim if (old self).is_valid() { @is_valid() and @has_unheld_blocks_of(old self) }
  claim every offset: Int { not @is_held(offset) }
  claim if (old self).has_noted_changes() { @has_noted_changes() and @has_same_bytes_as(old self) }

  inboxes = @post_held_frees()
  spec posted = self
  var bad = List.filled(@tasks.size, List<BadFree>())
  edit all = @tasks[..]
  parallel.each_index(all.size, id => { bad[id] = all[id].apply_held_frees(inboxes[id]) })

  prove every task in posted.tasks {
    every offset: Int {
      if posted.is_valid() and task.block_at(offset) is not none { task.holds(offset / chunk_size) }
    }
  }

  bad.flatten()
}

fn Allocator.post_held_frees(edit self) -> List<List<HeldFree>> {
  claim @has_same_blocks_as(old self)
    and identical(@owners, old @owners)
    and result.size == @tasks.size
  claim every id, task in @tasks { task.has_posted_frees((old @tasks)[id]) }
  claim every offset: Int { not @is_held(offset) }
  claim if (old self).is_valid() {
    @is_valid() and every id, inbox in result {
      every offset: Int {
        has_free_of(inbox, offset)
          == ((old self).is_held(offset) and is_owner(@owners.value, offset / chunk_size, id))
      }
    }
  }

  var inboxes = List.filled(@tasks.size, List<HeldFree>())
  for at, edit task in @tasks {
    invariant if (old self).is_valid() {
      every id, inbox in inboxes {
        every offset: Int {
          has_free_of(inbox, offset)
            == ((any done in 0..at { (old @tasks)[done].has_held_free(offset) })
              and is_owner(@owners.value, offset / chunk_size, id))
        }
      }
    }

    task.post_held_frees(edit inboxes)
  }

  inboxes
}

// Shares out the spare chunks, and shows every task the blocks and bytes as they are now.
fn Allocator.begin_next_round(edit self) {
  claim @has_same_blocks_as(old self)
    and @has_same_held_frees_as(old self)
    and @chunk_count() == (old self).chunk_count()
  claim if (old self).is_valid() { @is_valid() and @has_no_idle_chunk() }
  claim if (old self).has_noted_changes() { @has_true_views() and @shows_all_of(old self) }

  var snapshot = @end_views()
  (pool, needs) = @end_rounds()
  if edit snapshot is some(latest) {
    proof live_bytes_are_not_spare(self, pool)
    latest.discard(spare: pool)
    prove if (old self).has_noted_changes() { (old self).has_bytes_of(latest) }
  }

  @distribute(pool, needs)
  if take snapshot is some(latest) {
    prove every offset: Int {
      if (old self).is_valid() { @live_at(offset) == (old self).live_at(offset) }
    } by {
      same_blocks_are_live(self, old self, offset)
    }

    @begin_views(latest)
  }
}

// Takes the snapshot back, and brings it up to date with each task's changes.
fn Allocator.end_views(edit self) -> Snapshot? {
  claim @allocates_like(old self)
  claim if (old self).has_noted_changes() {
    result is some(merged) and (old self).has_blocks_of(merged) and (old self).has_bytes_of(merged)
  }

  shared = try @snapshot.take()
  var by_task = List<Changes>()
  for at, edit task in @tasks {
    invariant every later in at..@tasks.size { identical(@tasks[later], (old @tasks)[later]) }
    invariant by_task.size == at and every done in 0..at {
      @tasks[done].allocates_like((old @tasks)[done])
        and (old @tasks)[done].has_given(by_task[done])
    }

    by_task.push(task.end_view())
  }

  var snapshot = shared.into_owned()
  spec before = snapshot
  for at, changes in take by_task {
    // The chunks of the tasks so far are up to date, and no others have changed.
    invariant every id, task in old @tasks {
      if (old self).has_noted_changes() {
        if id < at { task.agrees_with(snapshot) } else { task.sees_no_change(before, snapshot) }
      }
    }

    snapshot.merge(changes)
  }

  proof agreeing_snapshot_has_all(old self, snapshot)
  snapshot
}

fn Allocator.begin_views(edit self, take snapshot: Snapshot) {
  claim @allocates_like(old self)
  claim @shows(snapshot)
  claim if (old self).is_valid() and (old self).has_blocks_of(snapshot) { @has_true_views() }

  shared = Frozen.of(snapshot)
  for edit task in @tasks { task.begin_view(shared) }
  @snapshot = shared
}

// Takes every chunk that holds no live block, and returns those and what each task needs.
fn Allocator.end_rounds(edit self) -> (Runs, List<Need>) {
  claim @has_same_blocks_as(old self)
    and @has_same_held_frees_as(old self)
    and identical(@owners, old @owners)
    and result.1.size == @tasks.size
  claim if (old self).is_valid() { @is_ready_for(result.0) and @has_no_idle_chunk() }

  var pool = Runs.new()
  for at, edit task in @tasks {
    // The pool has the chunks that the tasks so far have given up, and no others.
    invariant if (old self).is_valid() {
      every chunk: Int {
        pool.has(chunk)
          == (@owners.value.get(chunk) is some(id) and id < at and not @tasks[id].holds(chunk))
      }
    }

    task.end_round(edit pool)
  }

  var needs = List<Need>()
  for edit task in @tasks {
    task.record_demand(pool)
    needs.push(task.need(pool))
  }

  (pool, needs)
}

fn Allocator.distribute(edit self, take pool: Runs, needs: [Need]) {
  proved require needs.size == @tasks.size
  claim @has_same_blocks_as(old self)
    and @has_same_held_frees_as(old self)
    and @chunk_count() == (old self).chunk_count()
  claim if (old self).is_ready_for(pool) { @is_valid() }
  claim if (old self).has_no_idle_chunk() { @has_no_idle_chunk() }

  supplies = sharing.deal(pool, needs, first_in_turn: @meeting_count % @tasks.size)
  @owners.edit_value(owners => note_owners(edit owners, supplies))

  for id, edit task in @tasks {
    invariant every later in id..@tasks.size { identical(@tasks[later], (old @tasks)[later]) }

    // Each task gets its own supply, which carries the claims of `deal` over to its spare chunks.
    invariant every done in 0..id {
      @tasks[done].has_begun((old @tasks)[done], supplies[done], @owners)
    }

    task.begin_round(supplies[id], @owners)
  }
}

fn note_owners(edit owners: [u32], supplies: [List<Run>]) {
  claim every chunk in 0..owners.size {
    if sharing.is_supplied(supplies, chunk) {
      owners[chunk] < supplies.size and covers(supplies[owners[chunk]], chunk)
    } else {
      owners[chunk] == (old owners)[chunk]
    }
  }

  for id, supply in supplies {
    spec before = owners
    for at, run in supply {
      invariant every chunk in 0..owners.size {
        owners[chunk] == if covers(supply[..at], chunk) { id } else { Int(before[chunk]) }
      }

      owners[run.start..run.end].fill(u32(id))
    }
  }
}

fn Allocator.take_fingerprint(edit self) -> Fingerprint {
  claim @has_same_blocks_as(old self)
    and @has_same_held_frees_as(old self)
    and identical(@owners, old @owners)
  claim if (old self).is_valid() { @is_valid() }
  claim if (old self).has_no_idle_chunk() { @has_no_idle_chunk() }

  claim every id, task in @tasks { task.has_same_view_as((old @tasks)[id]) }
  claim if (old self).has_true_views() { @has_true_views() }

  var layout: u64 = 0, calls = List<u64>()
  for edit task in @tasks {
    layout = task.hash_layout(layout)
    calls.push(task.take_calls_hash())
  }

  Fingerprint { meeting: @meeting_count, layout, calls }
}
