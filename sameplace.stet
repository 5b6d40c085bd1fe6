// A threaded allocator whose offsets never depend on thread timing, so that a memory bug shows up
// at the same place on every run.

pub module

part fingerprint, proofs/sameplace

import parallel

import ./runs { Run, Runs, covers }
import ./sharing { Need }
import ./sizes
import ./task as tasks { HeldFree, Owners, is_in, is_owner }
import ./view { Changes, HeldWrite, Snapshot }

// The arena is divided into chunks of this many bytes, and each chunk belongs to one task.
pub const chunk_size = sizes.chunk_size

pub type Task = tasks.Task
pub type Refusal = tasks.Refusal
pub type BadFree = tasks.BadFree
pub type BadAccess = tasks.BadAccess
pub type AccessRefusal = tasks.AccessRefusal
pub type DroppedWrite = tasks.DroppedWrite

// Chunks and tasks are numbered in 32 bits.
pub type Count = Int where 1 <= it <= 0xffff_ffff

// Some frees of other tasks' blocks matched no live block. The meeting was completed without them.
pub data BadFrees { frees: List<BadFree>, fingerprint: Fingerprint } where not frees.is_empty()

BadFrees is Shown {
  fn text(self) -> Text { @frees.map(free => "{free}").join("; ") }
}

// Some writes to other tasks' blocks were dropped. The meeting was completed without them. It fails
// with this in place of `BadFrees`, so any bad frees are here too.
pub data DroppedWrites {
  writes: List<DroppedWrite>,
  frees: List<BadFree>,
  fingerprint: Fingerprint,
} where not writes.is_empty()

DroppedWrites is Shown {
  fn text(self) -> Text {
    (@writes.map(write => "{write}") + @frees.map(free => "{free}")).join("; ")
  }
}

// Hands out offsets into an arena. The caller owns that, as a buffer or a file, unless the
// allocator was made to hold its bytes.
pub unique type Allocator {
  tasks: List<Task>,
  owners: Owners,
  snapshot: Frozen<Snapshot>?,  // It has one if it holds the arena's bytes.
  pub readonly meeting_count: Size = 0,
}

// Each task has exactly the chunks that the table says are its own, and gives each one use. It's
// not a claim on the type, since a caller could break it by swapping two tasks.
pub spec fn Allocator.is_valid(self) -> Bool {
  every id, task in @tasks {
    task.id == id
      and task.is_valid()
      and task.has_table(@owners)
      and every chunk: Int { task.holds(chunk) == is_owner(@owners.value, chunk, id) }
  } and every owner in @owners.value { owner < @tasks.size }
}

internal spec fn Allocator.all_tasks(self) -> [Task] { @tasks }

internal spec fn Allocator.differs_only_in_tasks(self, other: Allocator) -> Bool {
  @tasks.size == other.tasks.size
    and identical(@owners, other.owners)
    and identical(@snapshot, other.snapshot)
    and @meeting_count == other.meeting_count
}

pub spec fn Allocator.chunk_count(self) -> Int { @owners.value.size }

// Whether a task has freed this offset of another's since the last meeting.
pub spec fn Allocator.is_held(self, offset: Int) -> Bool {
  any task in @tasks { task.has_held(offset) }
}

// The size of the task's live block that starts at `offset`, if it has one.
pub spec fn Allocator.block_at(self, id: Int, offset: Int) -> Int? {
  if 0 <= id < @tasks.size { @tasks[id].block_at(offset) } else { none }
}

pub spec fn Allocator.is_in_block(self, id: Int, offset: Int, byte: Int) -> Bool {
  @block_at(id, offset) is some(size) and offset <= byte < offset + size
}

// Makes an allocator for `chunk_count * chunk_size` bytes, and divides them evenly among the tasks.
// With `holds_bytes`, tasks can read and write their blocks.
pub fn Allocator.new(
  chunk_count: Count,
  task_count: Count,
  holds_bytes: Bool = false,
) -> Allocator {
  claim result.is_valid()
    and result.task_count() == task_count
    and result.chunk_count() == chunk_count
  claim every offset: Int {
    not result.is_held(offset) and every id in 0..task_count { result.block_at(id, offset) is none }
  }

  var allocator = Allocator {
    tasks: List.filled_by(task_count, id => Task.new(id)),
    owners: Frozen.of(List.filled(chunk_count, u32(0))),
    snapshot: if holds_bytes { Frozen.of(Snapshot.new()) } else { none },
  }

  var pool = Runs.new()
  pool.add(Run { start: 0, end: chunk_count })
  allocator.distribute(pool, List.filled(task_count, Need {}))
  allocator.begin_views()
  allocator
}

pub fn Allocator.task_count(self) -> Int { @tasks.size }

// Returns a task, to make calls as it from the current thread. It only works in this allocator, so
// don't swap it with another's.
pub fn Allocator.task(self, id: Int) -> edit Task {
  require 0 <= id < @task_count()

  @tasks[id]
}

// Returns the id of the task whose chunk has this offset, or none if it's outside the arena.
pub fn Allocator.owner_of(self, offset: Int) -> Int? {
  Int(try @owners.value.get(offset >> sizes.chunk_bits))
}

// Calls `work` once for each task, on as many threads as there are cores, with that task's own item
// of `states`. If any of the calls fail, this fails as the task with the lowest id did.
pub fn Allocator.run<State: Any, E: Owned>(
  edit self,
  edit states: [State],
  work: pure fn(edit Task, edit State) fails E,
) fails E {
  require states.size == @task_count()

  // A failure mustn't leave the parallel loop, as timing would then decide which other tasks ran.
  var failures = List<E?>.filled_by(states.size, _ => none)
  edit all = @tasks[..]
  parallel.each_index(all.size, id => {
    work(edit all[id], edit states[id]) catch e { failures[id] = e }
  })

  for failure in take failures {
    if take failure is some(e) { fail e }
  }
}

// Ends a round. Held writes are made, the blocks that tasks have freed for each other go back to
// their owners, and then the chunks that hold no live block are shared out again, by each task's
// recent demand.
pub fn Allocator.meet(edit self) -> Fingerprint fails BadFrees | DroppedWrites {
  claim @task_count() == (old self).task_count() and @chunk_count() == (old self).chunk_count()
  claim every offset: Int { not @is_held(offset) }

  // It frees the blocks whose frees were held, and forgets no other.
  claim if (old self).is_valid() { @is_valid() and @has_unheld_blocks_of(old self) }

  // So every byte of a block that's still live stays in a chunk of the same task.
  claim every id: Int {
    every offset: Int {
      every byte: Int {
        if (old self).is_valid() and (old self).is_in_block(id, offset, byte) {
          (old self).is_held(offset) or @owner_of(byte) == id
        }
      }
    }
  } by {
    block_is_in_own_chunks(self, id, offset, byte)
  }

  // No chunk is lost: each one either holds a live block or is spare.
  claim if (old self).is_valid() { @has_no_idle_chunk() }

  writes = @deliver_held_writes()
  frees = @return_held_frees()

  (pool, needs) = @end_rounds()
  @update_snapshot(pool)
  @distribute(pool, needs)

  fingerprint = @take_fingerprint()
  @meeting_count += 1
  if not writes.is_empty() { fail DroppedWrites { writes, frees, fingerprint } }
  if not frees.is_empty() { fail BadFrees { frees, fingerprint } }
  fingerprint
}

// Each owner gets the writes to its blocks in the same order as it gets the frees.
fn Allocator.deliver_held_writes(edit self) -> List<DroppedWrite> {
  claim @allocates_like(old self)

  if @snapshot is none { return [] }

  var inboxes = List.filled(@tasks.size, List<HeldWrite>())
  for edit task in @tasks { task.post_held_writes(edit inboxes) }

  var dropped = List.filled(@tasks.size, List<DroppedWrite>())
  edit all = @tasks[..]
  parallel.each_index(all.size, id => { dropped[id] = all[id].apply_held_writes(inboxes[id]) })
  dropped.flatten()
}

// Each owner gets its blocks back in a fixed order: by the id of the task that freed them, and then
// in the order of that task's calls.
fn Allocator.return_held_frees(edit self) -> List<BadFree> {
  claim @tasks.size == old @tasks.size and identical(@owners, old @owners)
  claim if (old self).is_valid() { @is_valid() and @has_unheld_blocks_of(old self) }
  claim every offset: Int { not @is_held(offset) }

  inboxes = @post_held_frees()
  spec posted = self
  var bad = List.filled(@tasks.size, List<BadFree>())
  edit all = @tasks[..]
  parallel.each_index(all.size, id => { bad[id] = all[id].apply_held_frees(inboxes[id]) })

  prove every task in posted.tasks {
    every offset: Int {
      if posted.is_valid() and task.block_at(offset) is not none { task.holds(offset / chunk_size) }
    }
  }

  bad.flatten()
}

fn Allocator.post_held_frees(edit self) -> List<List<HeldFree>> {
  claim @has_same_blocks_as(old self)
    and identical(@owners, old @owners)
    and result.size == @tasks.size
  claim every offset: Int { not @is_held(offset) }
  claim if (old self).is_valid() {
    @is_valid() and every id, inbox in result {
      every offset: Int {
        is_in(inbox, offset)
          == ((old self).is_held(offset) and is_owner(@owners.value, offset / chunk_size, id))
      }
    }
  }

  var inboxes = List.filled(@tasks.size, List<HeldFree>())
  for at, edit task in @tasks {
    invariant if (old self).is_valid() {
      every id, inbox in inboxes {
        every offset: Int {
          is_in(inbox, offset)
            == ((any done in 0..at { (old @tasks)[done].has_held(offset) })
              and is_owner(@owners.value, offset / chunk_size, id))
        }
      }
    }

    task.post_held_frees(edit inboxes)
  }

  inboxes
}

// Takes every chunk that holds no live block, and returns those and what each task needs.
fn Allocator.end_rounds(edit self) -> (Runs, List<Need>) {
  claim @has_same_blocks_as(old self)
    and @has_same_held_as(old self)
    and identical(@owners, old @owners)
    and result.1.size == @tasks.size
  claim if (old self).is_valid() { @is_ready_for(result.0) and @has_no_idle_chunk() }

  var pool = Runs.new()
  for at, edit task in @tasks {
    // The pool has the chunks that the tasks so far have given up, and no others.
    invariant if (old self).is_valid() {
      every chunk: Int {
        pool.has(chunk)
          == (@owners.value.get(chunk) is some(id) and id < at and not @tasks[id].holds(chunk))
      }
    }

    task.end_round(edit pool)
  }

  needs = @tasks.map(task => task.need(pool))
  (pool, needs)
}

fn Allocator.update_snapshot(edit self, spare: Runs) {
  claim @allocates_like(old self)

  edit snapshot = @snapshot else return
  var changes = List<Changes>()
  for edit task in @tasks { changes.push(task.end_view()) }
  snapshot.edit_value(latest => latest.update(replace(edit changes, []), spare))
  @begin_views()
}

fn Allocator.begin_views(edit self) {
  claim @allocates_like(old self)

  snapshot = @snapshot else return
  for edit task in @tasks { task.begin_view(snapshot) }
}

fn Allocator.distribute(edit self, take pool: Runs, needs: [Need]) {
  proved require needs.size == @tasks.size
  claim @has_same_blocks_as(old self)
    and @has_same_held_as(old self)
    and @chunk_count() == (old self).chunk_count()
  claim if (old self).is_ready_for(pool) { @is_valid() }
  claim if (old self).has_no_idle_chunk() { @has_no_idle_chunk() }

  supplies = sharing.deal(pool, needs, first_in_turn: @meeting_count % @tasks.size)
  @owners.edit_value(owners => note_owners(edit owners, supplies))

  for id, edit task in @tasks {
    // Each task gets its own supply, which carries the claims of `deal` over to its spare chunks.
    invariant every later in id..@tasks.size { identical(@tasks[later], (old @tasks)[later]) }
    invariant every done in 0..id {
      @tasks[done].has_begun((old @tasks)[done], supplies[done], @owners)
    }

    task.begin_round(supplies[id], @owners)
  }
}

fn note_owners(edit owners: [u32], supplies: [List<Run>]) {
  claim every chunk in 0..owners.size {
    if sharing.is_supplied(supplies, chunk) {
      owners[chunk] < supplies.size and covers(supplies[owners[chunk]], chunk)
    } else {
      owners[chunk] == (old owners)[chunk]
    }
  }

  for id, supply in supplies {
    spec before = owners
    for at, run in supply {
      invariant every chunk in 0..owners.size {
        owners[chunk] == if covers(supply[..at], chunk) { id } else { Int(before[chunk]) }
      }

      owners[run.start..run.end].fill(u32(id))
    }
  }
}

fn Allocator.take_fingerprint(edit self) -> Fingerprint {
  claim @has_same_blocks_as(old self)
    and @has_same_held_as(old self)
    and identical(@owners, old @owners)
  claim if (old self).is_valid() { @is_valid() }
  claim if (old self).has_no_idle_chunk() { @has_no_idle_chunk() }

  var layout: u64 = 0, calls = List<u64>()
  for edit task in @tasks {
    layout = task.hash_layout(layout)
    calls.push(task.take_calls_hash())
  }

  Fingerprint { meeting: @meeting_count, layout, calls }
}
