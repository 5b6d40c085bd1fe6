# sameplace

A threaded allocator whose offsets never depend on thread timing, so a memory bug comes back at the
same place on every run.

If every task makes the same calls between the same meetings, each gets the same offsets, refusals
and bytes. Within a round, a task's answers depend only on its own calls and on what the last meeting
left it. Meetings share out chunks by demand, so a change to one task's calls can move the other
tasks' blocks in later rounds.

It hands out offsets into an arena that you own, such as a buffer or a file. Or it can hold the
arena's bytes too, so that tasks can read and write their blocks. The arena is cut into chunks of
64 KiB, and work goes in rounds:

- **In a round,** each task allocates from its own chunks, with no lock. If it frees another task's
  block or writes to it, that's held.
- **At the meeting** that ends the round, held writes and then held frees are applied in a fixed
  order, and the chunks with no live block are shared out by each task's recent demand. You get a
  fingerprint.

## Using it

Add this folder to your program with `stet add DIR local/sameplace`. Your first `stet release` takes
about half a minute longer, since it proves the claims of this package that it relies on.

```stet
import local/sameplace { Allocator }

fn main() {
  var allocator = Allocator.new(chunk_count: 16, task_count: 2, holds_bytes: true)

  // Each task gets its own item of this list. The tasks run on separate threads.
  var blocks = [0, 0]
  allocator.run(edit blocks, (edit task, edit block) => {
    block = task.allocate(100)
    task.write(block, 0, "from {task.id}")
  })

  Console.print("{blocks}")  // [0, 524288], every time
  Console.print("{allocator.meet()}")

  // Each reads the other's block, and frees it. The free takes effect at the next meeting.
  var messages: List<Text> = ["", ""]
  allocator.run(edit messages, (edit task, edit message) => {
    block = blocks[1 - task.id]
    message = task.read(block, 0, 6).utf8_lossy()
    task.free(block)
  })

  Console.print(messages.join(", "))  // from 1, from 0
  Console.print("{allocator.meet()}")
}
```

Each meeting prints as one line, so a diff of two runs' logs shows the first meeting at which they
differ, and the task that caused it.

| Call | What it does |
|-|-|
| `Allocator.new(chunk_count, task_count, holds_bytes = false)` | Divides `chunk_count * chunk_size` bytes evenly among the tasks. Only with `holds_bytes` can they be read and written. |
| `allocator.run(edit states, work)` | Calls `work` for every task, in parallel. All run, even if some fail. `work` can't do I/O, or write to anything but its task and its item. |
| `allocator.task(id)` | Returns one task, to call from the current thread. Never swap it with another. |
| `allocator.meet()` | Ends the round, and returns a `Fingerprint`. If a held free matched no live block, it finishes the meeting and then fails with `BadFrees`, which has the fingerprint. If a held write was dropped or cut short, it fails with `DroppedWrites` instead, which has the writes, any bad frees and the fingerprint. |
| `task.allocate(size)` | Returns an offset. It fails with `:out_of_chunks` if this task has no room, so meet and try again, or with `:too_large` if the whole arena is too small. |
| `task.free(offset)` | Frees any task's block. It fails with `BadFree` if the offset is outside the arena, or is in this task's chunks and isn't a live block's start. |
| `task.shrink(offset, size)` | Shrinks one of this task's own blocks where it is, and returns its new usable size. It keeps the whole chunks that `size` needs, at least one, and the rest are spare at once. So a block of up to a chunk stays as it is. It fails with `BadShrink`, whose reason is `:no_block` or `:larger_than_block`. |
| `task.read(offset, position, length)`, `task.write(offset, position, bytes)` | Read or write inside the block that starts at `offset`. They fail with `BadAccess`, whose reason is `:no_block`, `:outside_block`, or without the option `:no_bytes`. |
| `first_difference(a, b)` | Compares two lists of fingerprints, and returns the first meeting at which they differ, and the tasks, or none if they're the same. That prints as `runs differ at meeting 2: tasks 0 3`, or if it names no task, `runs differ at meeting 2`. |
| `task.size_at(offset)`, `task.used_chunks()`, `task.spare_chunks()`, `allocator.owner_of(offset)` | Show the layout. |

An offset is a multiple of 16, and of any power of two up to 64 KiB that divides a nonzero size. So
to align a block, round its size up. NOTES.md has the rules for sizes and sharing.

demo/main.stet passes messages around a ring, and traces a double free to its task and meeting:

    stet build demo/main.stet -o tmp/demo && tmp/demo

### What a task sees

- **Its own blocks** start as zeros, and show its writes at once.
- **Another task's blocks** are as the last meeting left them, in size and bytes, so a message can be
  read in the round after it's written. One that this task has freed is gone for it at once.
- **Its writes to those** are seen by nobody until the meeting. That makes them over the owner's, by
  the writer's id and then in the order of its calls. It drops a write if the owner has freed the
  block. If the owner has shrunk it, just the part past the new end is dropped, and that
  `DroppedWrite` has the new size in `shrunk_to`.

### When a task is refused

To retry a job, stop at its first refusal, free all of its blocks, and start again after the meeting.
A meeting first meets each task's demand, which is the most that it grew by and was refused in any
one of the last four rounds. Besides that:

- **A task that's refused a block has a run for it in each of the next four rounds,** as long as some
  spare run would hold the block, the spare chunks cover all the demands, and no other task was
  refused in the last four rounds. If others were, it may have to wait for its turn.
- **A task that's refused again and again gets an extra, which doubles each time.** A round in which
  it's refused, within four rounds of the last such, raises its extra to twice what it was, or to the
  refused block's length if that's more. Four rounds with no refusal end it. The extra comes only
  from chunks that no task's demand claims, and a request that no spare run would hold earns none.
  So if no block is live at the meetings and the other tasks are idle, retrying finishes any job that
  a lone task could do in that arena, within 40 meetings.

### Limits

- Meeting and trying again may never work if the tasks together need more than is spare. Shares stay
  fair, so each gets only a part.
- Where several tasks are busy, the 40 meetings aren't promised. There's no extra if the demands
  claim every spare chunk, and a demand can be more than its job ever holds at once. What they leave
  is shared evenly among the extras, even that of a job that can never be done. So a job that frees
  blocks as it goes may never finish, though it would fit beside the others.
- Extras come before the even split of what's left. So while one task keeps being refused, an idle
  one may have no spare chunks, and be refused in its first busy round.
- A block that's larger than a chunk may be refused forever if live blocks split up the spare chunks,
  or if its task lets a round go by before it asks again while other tasks are refused too.
- Only four rounds are remembered. A task that asks in every fifth round, or less often, has lost its
  demand, its run and its extra by then, and gets just its part of the even split. So it may be
  refused forever, with room for all. One that asks in every second, third or fourth round may still
  be refused every other time, since a block that it got earns no run.
- A held free frees whichever block is at its offset at the meeting. If the owner has freed the
  block too and reused the offset, the new block is freed, and nothing is reported.
- Swapping two tasks isn't caught. It can give one offset twice, or a panic at a later meeting.
- If two tasks panic in one round, timing decides which is reported. So have `work` fail where it
  finds a bug.

## What's proved

These hold for every program, even one with bad frees. But a second free of an offset frees whichever
block is there by then, and the rules no longer protect that block. `stet prove --list-claims` lists
the claims, and those about several calls are in proved.stet.

- **Timing changes nothing.** Any two schedules of a round in which each task makes the same calls
  give the same offsets, refusals and bytes read, the same fingerprint, bad frees and dropped writes
  at the meeting, and the same state for the next round. `run` gives those too, even if some tasks
  end by failing.
- **Live blocks never overlap.** Each is at least as large as was last asked, and lies inside the
  arena, in its own task's chunks. A call adds, shrinks or removes one block at most, and a refused
  one changes none.
- **A block that another task frees isn't reused before the next meeting,** unless its owner frees
  it too, which is a double free. If its owner shrinks it, only the chunks that it gives up can be
  reused.
- **A meeting never takes a chunk that holds a live block.** It frees exactly the blocks whose frees
  were held, and every other block keeps its task, offset and size.
- **No chunk is lost.** After a meeting, each chunk belongs to one task, and either holds a live
  block or is spare.
- **A request is only refused for lack of room:** if it's larger than the arena, or the task has no
  run of spare chunks that would hold it. Freeing a live block always succeeds.
- **Shrinking never moves a block, and is never refused for lack of room,** but only for its two
  reasons. A large block keeps the fewest chunks that hold the size, and at least one.
- **Every chunk that a block gives up is spare at once,** and a request for that many bytes, as the
  task's next call, succeeds.
- **Spare chunks are shared out fairly** (rule 6 in NOTES.md). If there are enough for all, each task
  gets its demand. If not, room is set aside for refused blocks. Of the rest, each task gets at least
  its demand or an even part, whichever is less, and one that goes short is at most a chunk behind
  any other. The task whose turn it is gets room for its refused block, if that fits anywhere.
  If there's enough for all, so does a task that's the only one refused lately, whoever's turn it is.
  All of that holds whatever the extras are. If there's enough for all, a task also gets its extra or
  an even part of what the demands leave, whichever is less, and while it's short of its extra, no
  other gets more than its own demand and extra.
  Just the calculation is proved. It's only tested that a meeting works from each task's real demand,
  extra and refusals, remembers them for four rounds, and gives every task a turn.
- **Only a write to a block changes its bytes.** A new block holds zeros, and making one changes no
  other byte. Shrinking or freeing one changes none. An owner's write changes just the bytes that it
  gives. A refused write changes none, and a held one changes none before the meeting.
- **After a meeting, every task sees the live blocks, and no others.** It sees the bytes that each
  block's owner left there, except where another task wrote to that block. What such a write leaves
  is only tested.
- **An access succeeds just if it's inside a block that its task sees,** and a read returns the bytes
  that the task sees there. An access changes no block, chunk, demand or held free.
- **A request of up to one chunk gets the smallest size class that holds it.** Finding that class is
  proved. It's only tested that `allocate` gives no more than that.
- **`first_difference` finds a difference just if the two lists differ,** and names the first meeting
  at which they do.

The proofs stop here:

- They're about calls that return, and don't rule out a panic. The allocator's few checks of its own
  tables, such as that no chunk is spare twice, still run.
- They don't cover a caller who swaps two tasks, or moves one to another allocator.
- They take a parallel loop to give the results of a plain one, which is the compiler's promise. The
  one about `run` is for work that makes a given list of calls.

## What's only tested

Generated programs check these, directly or against a slow, plain allocator. Some are short and
crowded, some shrink their blocks, some fill slabs of tiny blocks and reuse the holes, and some have
over 1,024 slabs.

- Which offset a block gets, that a new large block has no more chunks than it needs, and that a
  slab's holes are used before a request is refused.
- Measuring demand and taking turns, and so rule 6 as a user sees it (tests/supply.tests). That
  includes that retried jobs all get done if an empty arena holds them side by side, and each keeps
  its blocks until its end.
- How an extra grows and ends, and so the 40 meetings (tests/retrying.tests), and that the extras
  never leave a task's demand with a shorter run.
- That held writes are made, and in which order; which of them a meeting reports as dropped or cut
  short; and which reason a refused access gives.
- That a whole run has the same offsets, refusals and bad frees with the option and its accesses as
  without, and with no accesses the same fingerprints.
- The order of held frees, which of them a meeting reports as bad, and the counts from `used_chunks`
  and `spare_chunks`.
- That one changed call shows in the next fingerprint and names its task, and that two layouts have
  the same hash just if they're the same. They're quick 64-bit hashes, so two different runs could
  match by chance, and it's easy to pick two wild frees that hash like two others.

Examples check alignment, that a task gives back its tables' memory when its chunks move on, and that
bytes take memory only as described below. test/threads.stet checks that whole runs, with bad frees,
shrinks, reads, writes and failing tasks, come out the same on real threads with different counts and
timings, and that `run` fails as the lowest task did. test/large.stet runs arenas of up to 1 TiB, with
and without their bytes, and up to 16,384 tasks. test/release.sh adds the package to a new project,
releases the example above and two other programs there, and checks that its results can be printed.

## Speed

    stet build bench/main.stet -o tmp/bench && tmp/bench

On a virtual machine with four cores, where timings vary by about a third:

| Work | 1 task | 4 tasks at once |
|-|-|-|
| A call, in batches of 48-byte blocks | 10 ns | 12 ns |
| A call, with random sizes up to 1 KiB | 16 ns | 20 ns |
| A call, with random sizes up to 1 MiB | 180 ns | 210 ns |

A shrink that gives up chunks takes about as long as a call in the last row, or less.

A meeting of four tasks takes about 4 µs for each GiB of arena, and 8 ns for each held free.
Bookkeeping takes 4 bytes for each chunk, about 640 more for one that holds small blocks, about 32
for each large block, and about 5 KB for each task. It's on the program's ordinary heap, which a call
uses when a table has to grow.

### What an access costs

With `holds_bytes`, and four tasks at once:

| Access | 48 bytes | 4 KiB |
|-|-|-|
| A read of any task's block | 60 ns | 0.2 µs |
| A write to the task's own block | 50 ns | 1.1 µs |
| A write to another's | 50 ns, and 150 ns at the meeting | 1.2 µs, and 0.8 µs at the meeting |

An access takes no lock. A read returns a new list, and most of a long write's time goes to hashing
its bytes for the fingerprint. The option adds about 10 ns to allocating or freeing, and allocating
in a chunk that has been written to also clears the block.

- **A chunk takes 64 KiB once it's written to,** and nothing for its bytes until then. The meeting at
  which it holds no live block gives that back to the program's heap, which may keep it for reuse.
- **A round's first change to such a chunk copies it,** because other tasks still see the old bytes.
  That takes about 20 µs, and another 64 KiB until the meeting. Writing to the chunk or allocating in
  it is a change, but reading, shrinking and freeing aren't.
- **A held write** keeps a copy of its bytes until the meeting.
- **A meeting** takes about 0.5 µs more for each changed chunk, and 1 µs for each task. It doesn't
  visit the other chunks. Inside `tasks.isolated` or a server's request it copies the tables that
  list them, but still not their bytes.
- Bookkeeping takes about 600 more bytes for a chunk that holds small blocks.
