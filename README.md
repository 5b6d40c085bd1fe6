# sameplace

A threaded allocator whose offsets never depend on thread timing, so a memory bug comes back at the
same place on every run.

If every task makes the same calls between the same meetings, each gets the same offsets and
refusals. Within a round, a task's answers depend only on its own calls and on what the last meeting
left it. Meetings share out chunks by demand, so a change to one task's calls can move the other
tasks' blocks in later rounds.

It hands out offsets into an arena that you own, such as a buffer or a file, and never touches the
bytes. The arena is cut into chunks of 64 KiB, and work goes in rounds:

- **In a round,** each task allocates from its own chunks, with no lock. If it frees another task's
  block, that free is held.
- **At the meeting** that ends the round, held frees are applied in a fixed order, and the chunks
  with no live block are shared out by each task's recent demand. You get a fingerprint.

## Using it

Add this folder to your program with `stet add DIR local/sameplace`.

```stet
import local/sameplace { Allocator }

fn main() {
  var allocator = Allocator.new(chunk_count: 16, task_count: 2)

  // Each task gets its own item of this list. The tasks run on separate threads.
  var blocks = [0, 0]
  allocator.run(edit blocks, (edit task, edit block) => { block = task.allocate(100) })
  Console.print("{blocks}")  // [0, 524288], every time
  Console.print("{allocator.meet()}")

  // Each frees the other's block, which takes effect at the next meeting.
  blocks.reverse()
  allocator.run(edit blocks, (edit task, edit block) => task.free(block))
  Console.print("{allocator.meet()}")
}
```

Each meeting prints as one line, so a diff of two runs' logs shows the first meeting at which they
differ, and the task that caused it.

| Call | What it does |
|-|-|
| `Allocator.new(chunk_count, task_count)` | Divides `chunk_count * chunk_size` bytes evenly among the tasks. |
| `allocator.run(edit states, work)` | Calls `work` for every task, in parallel. All run, even if some fail. `work` can't do I/O, or write to anything but its task and its item. |
| `allocator.task(id)` | Returns one task, to call from the current thread. Never swap it with another. |
| `allocator.meet()` | Ends the round, and returns a `Fingerprint`. If a held free matched no live block, it finishes the meeting and then fails with `BadFrees`, which has the fingerprint. |
| `task.allocate(size)` | Returns an offset. It fails with `:out_of_chunks` if this task has no room, so meet and try again, or with `:too_large` if the whole arena is too small. |
| `task.free(offset)` | Frees any task's block. It fails with `BadFree` if the offset is outside the arena, or is in this task's chunks and isn't a live block's start. |
| `first_difference(a, b)` | Compares two lists of fingerprints, and returns the first meeting at which they differ, and the tasks. |
| `task.size_at(offset)`, `task.used_chunks()`, `task.spare_chunks()`, `allocator.owner_of(offset)` | Show the layout. |

An offset is a multiple of 16, and of any power of two up to 64 KiB that divides a nonzero size. So
to align a block, round its size up. NOTES.md has the rules for sizes and sharing.

Meeting and trying again may never work if the tasks together need more than is spare, since each
then gets only a part. And have `work` fail where it finds a bug, and not panic: if two tasks panic
in one round, timing decides which is reported.

demo/main.stet traces a double free to its task and meeting:

    stet build demo/main.stet -o tmp/demo && tmp/demo

## What's proved

These hold for every program, including one with bad frees. A stale free still frees whichever block
is at its offset now, which is then no longer live. `stet prove --list-claims` lists the claims, and
those about several calls are in proved.stet.

- **Timing changes nothing.** Any two schedules of a round in which each task makes the same calls
  give the same offsets and refusals, the same fingerprint and bad frees at the meeting, and the
  same state for the next round. `run` gives those too, even if some tasks end by failing.
- **Live blocks never overlap.** Each is as large as was asked, and lies inside the arena, in its
  own task's chunks. A call adds or removes one block at most, and a refused one changes none.
- **A block that another task frees isn't reused before the next meeting,** unless its owner frees
  it too, which is a double free.
- **A meeting never takes a chunk that holds a live block.** It frees exactly the blocks whose frees
  were held, and every other block keeps its task, offset and size.
- **No chunk is lost.** After a meeting, each chunk belongs to one task, and either holds a live
  block or is spare.
- **A request is only refused for lack of room:** if it's larger than the arena, or the task has no
  run of spare chunks that would hold it. Freeing a live block always succeeds.
- **Each task is dealt the least that rule 6 in NOTES.md promises,** and the task whose turn it is
  gets the run that it promises. Leaving refused blocks aside, a task that goes short has a share at
  most one chunk less than any other's. Recording demands and refusals, and whose turn it is, are
  only tested.
- A request of up to one chunk gets the smallest size class that holds it, and a class's slots fit
  in a chunk.
- `first_difference` finds a difference exactly when the lists differ, and names a meeting from the
  first place where they do.

The proofs stop here:

- They're about calls that return, and don't rule out a panic. The allocator's few checks of its own
  tables, such as that no chunk is spare twice, still run.
- They don't cover a caller who swaps two tasks, or moves one to another allocator.
- They take a parallel loop to give the results of a plain one, which is the compiler's promise. The
  one about `run` is for work that makes a given list of calls.

## What's only tested

Generated programs check these, directly or against a slow, plain allocator. Some are short and
crowded, some fill slabs of tiny blocks and reuse the holes, and some have over 1,024 slabs.

- Which offset a block gets, and that a slab's holes are used before a request is refused.
- Measuring demand and taking turns, and so rule 6 as a user sees it (tests/supply.tests). That
  includes that jobs of several blocks all get done, if an empty arena holds them side by side.
- The order of held frees, which of them a meeting reports as bad, and the counts from `used_chunks`
  and `spare_chunks`.
- That one changed call shows in the next fingerprint and names its task, and that two layouts have
  the same hash just if they're the same. They're quick 64-bit hashes, so two different runs could
  match by chance, and it's easy to pick two wild frees that hash like two others.

Examples check alignment, and that a task gives back its tables' memory when its chunks move on.
test/threads.stet checks that whole runs, with bad frees and failing tasks, come out the same on real
threads with different counts and timings, and that `run` fails as the lowest task did.
test/large.stet runs arenas of up to 1 TiB, and up to 16,384 tasks.

## Speed

    stet build bench/main.stet -o tmp/bench && tmp/bench

On a virtual machine with four cores, where timings vary by about a third:

| Work | 1 task | 4 tasks at once |
|-|-|-|
| A call, in batches of 48-byte blocks | 10 ns | 12 ns |
| A call, with random sizes up to 1 KiB | 16 ns | 20 ns |
| A call, with random sizes up to 1 MiB | 180 ns | 210 ns |

A meeting of four tasks takes about 4 µs for each GiB of arena, and 8 ns for each held free.
Bookkeeping takes 4 bytes for each chunk, about 640 more for one that holds small blocks, about 32
for each large block, and about 5 KB for each task. It's on the program's ordinary heap, which a call
uses when a table has to grow.
