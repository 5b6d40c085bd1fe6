// A threaded allocator whose offsets depend only on each task's own calls, so that a memory bug
// shows up at the same place under any thread timing.

pub module

import parallel

import ./runs { Run }
import ./sizes
import ./task as tasks { HeldFree, Owners }

// The arena is divided into chunks of this many bytes, and each chunk belongs to one task.
pub const chunk_size = sizes.chunk_size

pub type Task = tasks.Task
pub type Refusal = tasks.Refusal
pub type BadFree = tasks.BadFree

// Chunks and tasks are numbered in 32 bits.
pub type Count = Int where 1 <= it <= 0xffff_ffff

// Some frees of other tasks' blocks matched no live block. The meeting was completed without them.
pub data BadFrees { frees: List<BadFree> } where not frees.is_empty()

BadFrees is Shown {
  fn text(self) -> Text { @frees.map(free => "{free}").join("; ") }
}

// Hands out offsets into an arena that the caller owns, such as a buffer or a file.
pub unique type Allocator { tasks: List<Task>, owners: Owners }

// Makes an allocator for `chunk_count * chunk_size` bytes, and divides them evenly among the tasks.
pub fn Allocator.new(chunk_count: Count, task_count: Count) -> Allocator {
  var owner_list = List<u32>(), supplies = List<Run>()
  for id in 0..task_count {
    start = owner_list.size
    owner_list.grow_by(chunk_count / task_count + Int(id < chunk_count % task_count), u32(id))
    supplies.push(Run { start, end: owner_list.size })
  }

  owners = Frozen.of(owner_list)
  var all = List.filled_by(task_count, id => Task.new(id, owners))
  for id, supply in supplies {
    if supply.length() > 0 { all[id].receive(supply) }
  }

  Allocator { tasks: all, owners }
}

pub fn Allocator.task_count(self) -> Int { @tasks.size }

// Returns a task, to make calls as it from the current thread.
pub fn Allocator.task(self, id: Int) -> edit Task {
  require 0 <= id < @task_count()

  @tasks[id]
}

// Returns the id of the task whose chunk has this offset, or none if it's outside the arena.
pub fn Allocator.owner_of(self, offset: Int) -> Int? {
  Int(try @owners.value.get(offset >> sizes.chunk_bits))
}

// Ends a round, by giving the blocks that tasks have freed for each other back to their owners.
pub fn Allocator.meet(edit self) fails BadFrees {
  frees = @return_held_frees()
  if not frees.is_empty() { fail BadFrees { frees } }
}

// Each owner gets its blocks back in a fixed order: by the id of the task that freed them, and then
// in the order of that task's calls.
fn Allocator.return_held_frees(edit self) -> List<BadFree> {
  var inboxes = List.filled(@tasks.size, List<HeldFree>())
  for edit task in @tasks { task.post_held_frees(edit inboxes) }

  var bad = List.filled(@tasks.size, List<BadFree>())
  edit all = @tasks[..]
  parallel.each_index(all.size, id => { bad[id] = all[id].apply_held_frees(inboxes[id]) })
  bad.flatten()
}
