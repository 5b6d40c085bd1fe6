// A threaded allocator whose offsets depend only on each task's own calls, so that a memory bug
// shows up at the same place under any thread timing.

pub module

part fingerprint

import parallel

import ./runs { Run, Runs }
import ./sharing { Need }
import ./sizes
import ./task as tasks { HeldFree, Owners }

// The arena is divided into chunks of this many bytes, and each chunk belongs to one task.
pub const chunk_size = sizes.chunk_size

pub type Task = tasks.Task
pub type Refusal = tasks.Refusal
pub type BadFree = tasks.BadFree

// Chunks and tasks are numbered in 32 bits.
pub type Count = Int where 1 <= it <= 0xffff_ffff

// Some frees of other tasks' blocks matched no live block. The meeting was completed without them.
pub data BadFrees { frees: List<BadFree>, fingerprint: Fingerprint } where not frees.is_empty()

BadFrees is Shown {
  fn text(self) -> Text { @frees.map(free => "{free}").join("; ") }
}

// Hands out offsets into an arena that the caller owns, such as a buffer or a file.
pub unique type Allocator {
  tasks: List<Task>,
  owners: Owners,
  pub readonly meeting_count: Size = 0,
}

// Makes an allocator for `chunk_count * chunk_size` bytes, and divides them evenly among the tasks.
pub fn Allocator.new(chunk_count: Count, task_count: Count) -> Allocator {
  var allocator = Allocator {
    tasks: List.filled_by(task_count, id => Task.new(id)),
    owners: Frozen.of(List.filled(chunk_count, u32(0))),
  }

  var pool = Runs.new()
  pool.add(Run { start: 0, end: chunk_count })
  allocator.distribute(pool, List.filled(task_count, Need {}))
  allocator
}

pub fn Allocator.task_count(self) -> Int { @tasks.size }

// Returns a task, to make calls as it from the current thread. It only works in this allocator, so
// don't swap it with another's.
pub fn Allocator.task(self, id: Int) -> edit Task {
  require 0 <= id < @task_count()

  @tasks[id]
}

// Returns the id of the task whose chunk has this offset, or none if it's outside the arena.
pub fn Allocator.owner_of(self, offset: Int) -> Int? {
  Int(try @owners.value.get(offset >> sizes.chunk_bits))
}

// Calls `work` once for each task, on as many threads as there are cores, with that task's own item
// of `states`. If any of the calls fail, this fails as the task with the lowest id did.
pub fn Allocator.run<State: Any, E: Owned>(
  edit self,
  edit states: [State],
  work: pure fn(edit Task, edit State) fails E,
) fails E {
  require states.size == @task_count()

  // A failure mustn't leave the parallel loop, as timing would then decide which other tasks ran.
  var failures = List<E?>.filled_by(states.size, _ => none)
  edit all = @tasks[..]
  parallel.each_index(all.size, id => {
    work(edit all[id], edit states[id]) catch e { failures[id] = e }
  })

  for failure in take failures {
    if take failure is some(e) { fail e }
  }
}

// Ends a round. The blocks that tasks have freed for each other go back to their owners, and then
// the chunks that hold no live block are shared out again, by each task's recent demand.
pub fn Allocator.meet(edit self) -> Fingerprint fails BadFrees {
  // A chunk that changes hands holds no live block.
  tested claim every chunk, owner in old @owners.value {
    @owners.value[chunk] == owner or not @tasks[owner].has_live_block_in(chunk)
  }

  frees = @return_held_frees()

  var pool = Runs.new(), needs = List<Need>()
  for edit task in @tasks { needs.push(task.end_round(edit pool)) }
  @distribute(pool, needs)

  fingerprint = @take_fingerprint()
  @meeting_count += 1
  if not frees.is_empty() { fail BadFrees { frees, fingerprint } }
  fingerprint
}

// Each owner gets its blocks back in a fixed order: by the id of the task that freed them, and then
// in the order of that task's calls.
fn Allocator.return_held_frees(edit self) -> List<BadFree> {
  var inboxes = List.filled(@tasks.size, List<HeldFree>())
  for edit task in @tasks { task.post_held_frees(edit inboxes) }

  var bad = List.filled(@tasks.size, List<BadFree>())
  edit all = @tasks[..]
  parallel.each_index(all.size, id => { bad[id] = all[id].apply_held_frees(inboxes[id]) })
  bad.flatten()
}

fn Allocator.distribute(edit self, take pool: Runs, needs: [Need]) {
  supplies = sharing.deal(pool, needs, first_in_turn: @meeting_count % @tasks.size)
  @owners.edit_value(owners => {
    for id, supply in supplies {
      for run in supply { owners[run.start..run.end].fill(u32(id)) }
    }
  })

  for id, edit task in @tasks { task.begin_round(supplies[id], @owners) }
}

fn Allocator.take_fingerprint(edit self) -> Fingerprint {
  var layout: u64 = 0, calls = List<u64>()
  for edit task in @tasks {
    layout = task.hash_layout(layout)
    calls.push(task.take_calls_hash())
  }

  Fingerprint { meeting: @meeting_count, layout, calls }
}
