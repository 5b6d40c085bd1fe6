# sameplace

A threaded allocator whose offsets depend only on each task's own calls, so a memory bug comes back
at the same place under any thread timing.

It hands out offsets into an arena that you own, such as a buffer or a file, and never touches the
bytes. The arena is cut into chunks of 64 KiB, and work goes in rounds:

- **In a round,** each task allocates from its own chunks, with no lock. If it frees another task's
  block, that free is held.
- **At the meeting** that ends the round, held frees are applied in a fixed order, and the chunks
  with no live block are shared out by each task's recent demand. You get a fingerprint.

## Using it

Add this folder to your program with `stet add DIR local/sameplace`.

```stet
import local/sameplace { Allocator }

fn main() {
  var allocator = Allocator.new(chunk_count: 16, task_count: 2)

  // Each task gets its own item of this list. The tasks run on separate threads.
  var blocks = [0, 0]
  allocator.run(edit blocks, (edit task, edit block) => { block = task.allocate(100) })
  Console.print("{blocks}")  // [0, 524288], every time
  Console.print("{allocator.meet()}")

  // Each frees the other's block, which takes effect at the next meeting.
  blocks.reverse()
  allocator.run(edit blocks, (edit task, edit block) => task.free(block))
  Console.print("{allocator.meet()}")
}
```

Each meeting prints as one line, so a diff of two runs' logs shows the first meeting at which they
differ, and the task that caused it.

| Call | What it does |
|-|-|
| `Allocator.new(chunk_count, task_count)` | Divides `chunk_count * chunk_size` bytes evenly among the tasks. |
| `allocator.run(edit states, work)` | Calls `work` for every task, in parallel. All run, even if some fail. `work` can't do I/O. |
| `allocator.task(id)` | Returns one task, to call from the current thread. |
| `allocator.meet()` | Ends the round, and returns a `Fingerprint`. If a held free matched no live block, it finishes the meeting and then fails with `BadFrees`, which has the fingerprint. |
| `task.allocate(size)` | Returns an offset. It fails with `:out_of_chunks` if this task has no room, so meet and try again, or with `:too_large` if the whole arena is too small. |
| `task.free(offset)` | Frees any task's block. It fails with `BadFree` if the offset is outside the arena, or is in this task's chunks and isn't a live block's start. |
| `first_difference(a, b)` | Compares two lists of fingerprints, and returns the meeting and the tasks. |
| `task.size_at(offset)`, `task.used_chunks()`, `task.spare_chunks()`, `allocator.owner_of(offset)` | Show the layout. |

An offset is a multiple of 16, and of any power of two up to 64 KiB that divides a nonzero size. So
to align a block, round its size up. NOTES.md has the rules for sizes and sharing.

demo/main.stet traces a double free to its task and meeting:

    stet build demo/main.stet -o tmp/demo && tmp/demo

## What's proved

- Two calls by different tasks give the same offsets and refusals, and leave the same state,
  whichever comes first (proved.stet).
- Freeing an offset in another task's chunk succeeds, adds it to the held frees, and changes none of
  the caller's blocks or spare chunks.
- The shares that are worked out from demands add up to no more than there is, and meet every demand
  if there's enough. If not, nothing is left over, and a task that goes short is at most one chunk
  behind any other. Measuring demand, serving refused blocks first and handing over the chunks are
  only tested.
- A request of up to one chunk gets the smallest size class that holds it, and a class's slots fit
  in a chunk.
- `first_difference` finds a difference exactly when the lists differ, and its meeting is the first.

## What's only tested

These are checked on generated programs, both directly and against a slow, plain allocator:

- Live blocks never overlap, and no memory is lost.
- A block that another task frees isn't reused before the next meeting.
- A meeting never takes a chunk that holds a live block.

test/threads.stet checks that whole runs, meetings included, come out the same on real threads with
different counts and timings. Examples check that fingerprints notice a difference and name the
right task. They're 64-bit hashes, so two different runs could match by chance.

## Speed

    stet build bench/main.stet -o tmp/bench && tmp/bench

On a virtual machine with four cores, where timings vary by about a third:

| Work | 1 task | 4 tasks at once |
|-|-|-|
| A call, in batches of 48-byte blocks | 10 ns | 12 ns |
| A call, with random sizes up to 1 KiB | 16 ns | 20 ns |
| A call, with random sizes up to 1 MiB | 180 ns | 210 ns |

A meeting of four tasks takes about 4 µs for each GiB of arena, and 8 ns for each held free.
Bookkeeping takes 4 bytes for each chunk, about 640 more for one that holds small blocks, and about
5 KB for each task. It's on the program's ordinary heap, which a call uses when a table has to grow.
