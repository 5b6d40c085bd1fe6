// A threaded allocator whose offsets depend only on each task's own calls, so that a memory bug
// shows up at the same place under any thread timing.

pub module

import ./sizes

// The arena is divided into chunks of this many bytes, and each chunk belongs to one task.
pub const chunk_size = sizes.chunk_size
