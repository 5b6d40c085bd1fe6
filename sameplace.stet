// A threaded allocator whose offsets depend only on each task's own calls, so that a memory bug
// shows up at the same place under any thread timing.

pub module

import ./runs { Run }
import ./sizes
import ./task as tasks

// The arena is divided into chunks of this many bytes, and each chunk belongs to one task.
pub const chunk_size = sizes.chunk_size

pub type Task = tasks.Task
pub type Refusal = tasks.Refusal
pub type BadFree = tasks.BadFree

// Chunks and tasks are numbered in 32 bits.
pub type Count = Int where 1 <= it <= 0xffff_ffff

// Hands out offsets into an arena that the caller owns, such as a buffer or a file.
pub unique type Allocator { tasks: List<Task> }

// Makes an allocator for `chunk_count * chunk_size` bytes, and divides them evenly among the tasks.
pub fn Allocator.new(chunk_count: Count, task_count: Count) -> Allocator {
  var all = List.filled_by(task_count, id => Task.new(id, chunk_count * chunk_size))
  var start = 0
  for id, edit task in all {
    end = start + chunk_count / task_count + Int(id < chunk_count % task_count)
    if start < end { task.receive(Run { start, end }) }
    start = end
  }

  Allocator { tasks: all }
}

pub fn Allocator.task_count(self) -> Int { @tasks.size }

// Returns a task, to make calls as it from the current thread.
pub fn Allocator.task(self, id: Int) -> edit Task {
  require 0 <= id < @task_count()

  @tasks[id]
}
