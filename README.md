# sameplace

This package is an allocator for parallel programs, and the offsets that it returns never depend on
thread timing. A memory bug therefore comes back at the same place on every run. When two runs do
differ, it tells you where they first parted, and in which task.

It hands out offsets into an arena that you own, such as a buffer or a file. It can also hold the
arena's bytes for you, so that tasks can read and write their blocks. The arena is cut into *chunks*
of 64 KiB, and each chunk belongs to one of your *tasks*. A chunk is *spare* if it holds no live
block.

Your program works in *rounds*, and ends each one with a *meeting*.

- **In a round,** each task allocates from its own chunks, with no lock. If it frees another task's
  block or writes to it, that free or write is *held* until the meeting.
- **At the meeting,** the held writes and then the held frees are made in a fixed order, and the
  spare chunks are shared out by what each task has needed lately. You get a *fingerprint*, which is
  a short summary of each task's calls and of where the blocks are.

If every task makes the same calls between the same meetings, each gets the same offsets, refusals
and bytes. Within a round, a task's answers depend only on its own calls and on what the last
meeting left it. A change to one task's calls can still move the other tasks' blocks in later
rounds.

## Using it

Add this folder to your program with `stet add DIR local/sameplace`. Your first `stet release` takes
about half a minute longer, since it proves the claims of this package that it relies on.

In this program, two tasks each write a message, and then read and free the other's.

```stet
import local/sameplace { Allocator }

fn main() {
  var allocator = Allocator.new(chunk_count: 16, task_count: 2, holds_bytes: true)

  // Each task gets its own item of this list. The tasks run on separate threads.
  var blocks = [0, 0]
  allocator.run(edit blocks, (edit task, edit block) => {
    block = task.allocate(100)
    task.write(block, 0, "from {task.id}")
  })

  Console.print("{blocks}")
  Console.print("{allocator.meet()}")

  // Each reads the other's block, and frees it. The free takes effect at the next meeting.
  var messages: List<Text> = ["", ""]
  allocator.run(edit messages, (edit task, edit message) => {
    block = blocks[1 - task.id]
    message = task.read(block, 0, 6).utf8_lossy()
    task.free(block)
  })

  Console.print(messages.join(", "))
  Console.print("{allocator.meet()}")
}
```

It prints this on every run, and on any number of cores:

```text
[0, 524288]
meeting 0: layout 39e7a1327965077e, calls 2f9ceb6c0196d0d9 4f731b372c2b428d
from 1, from 0
meeting 1: layout 3957ce3cd1061a1f, calls ad3c0f3b7954e044 b85e05c8d858e8d9
```

### Comparing two runs

Keep the fingerprint of each meeting, and give two runs' lists to `first_difference`. Here the
second run has a bug, which makes task 1 ask for one more byte in round 2.

```stet
import local/sameplace { Allocator, Fingerprint, first_difference }

fn run_rounds(has_bug: Bool) -> List<Fingerprint> {
  var allocator = Allocator.new(chunk_count: 16, task_count: 3)
  var blocks = [0, 0, 0], fingerprints = List<Fingerprint>()
  for round in 0..4 {
    allocator.run(edit blocks, (edit task, edit block) => {
      size = if has_bug and round == 2 and task.id == 1 { 101 } else { 100 }
      block = task.allocate(size)
    })

    fingerprints.push(allocator.meet())
  }

  fingerprints
}

fn main() {
  match first_difference(run_rounds(has_bug: false), run_rounds(has_bug: true)) {
    some(difference) => Console.print("{difference}")
    none => Console.print("the runs are the same")
  }
}
```

Meetings and tasks are numbered from 0, so it prints:

```text
runs differ at meeting 2: tasks 1
```

To compare runs in separate processes, print each fingerprint, as the first program does, and `diff`
the two logs. The first line that differs is the meeting. That line has one `calls` hash for each
task, in order, so those that differ are the tasks to look at.

demo/main.stet is a larger example, which traces a double free to its task and meeting:

    stet build demo/main.stet -o tmp/demo && tmp/demo

### The calls

| Call | What it does |
|-|-|
| `Allocator.new(chunk_count, task_count, holds_bytes = false)` | It divides `chunk_count * chunk_size` bytes evenly among the tasks. They can only be read and written with `holds_bytes`. |
| `allocator.run(edit states, work)` | It calls `work` for every task, in parallel. All of them run, even if some fail. `work` can't do I/O, or write to anything but its task and its item. |
| `allocator.task(id)` | It returns one task, for you to call from the current thread. Never swap it with another. |
| `allocator.meet()` | It ends the round, and returns a `Fingerprint`. If a held free matched no live block, it finishes the meeting and then fails with `BadFrees`, which has the fingerprint. If a held write was dropped or cut short, it fails with `DroppedWrites` instead, which has the writes, any bad frees and the fingerprint. |
| `task.allocate(size)` | It returns an offset. It fails with `:out_of_chunks` if this task has no room, so meet and try again, or with `:too_large` if the whole arena is too small. |
| `task.free(offset)` | It frees any task's block. It fails with `BadFree` if the offset is outside the arena, or is in this task's chunks and isn't a live block's start. |
| `task.shrink(offset, size)` | It shrinks one of this task's own blocks where it is, and returns the new usable size. The block keeps the first whole chunks that `size` needs, at least one, and the rest are spare at once. So a block of up to a chunk stays as it is. It fails with `BadShrink`, whose reason is `:no_block` if none of the task's own live blocks starts there, or `:larger_than_block`. |
| `task.read(offset, position, length)`, `task.write(offset, position, bytes)` | They read or write inside the block that starts at `offset`. They fail with `BadAccess`, whose reason is `:no_block` if the task sees no block there, `:outside_block`, or without `holds_bytes`, `:no_bytes`. |
| `first_difference(a, b)` | It compares two lists of fingerprints, and returns the first meeting at which they differ and the tasks, or none if they're the same. If it names no task, as when one run ended early, that prints as `runs differ at meeting 2`. |
| `task.size_at(offset)`, `task.used_chunks()`, `task.spare_chunks()`, `allocator.owner_of(offset)` | They show where the blocks and chunks are. |

An offset is a multiple of 16, and of any power of two up to 64 KiB that divides a nonzero size. So
to align a block, round its size up. NOTES.md has the exact rules for sizes and for sharing out
chunks.

### What a task sees

- **Its own blocks** start as zeros, and show its writes at once.
- **Another task's blocks** are as the last meeting left them, in size and bytes, so a message can
  be read in the round after it's written. One that this task has freed is gone for it at once.
- **Its writes to those** are seen by nobody until the meeting. The meeting makes them over the
  owner's, by the writer's id and then in the order of its calls. It drops a write if the owner has
  freed the block. If the owner has shrunk it, just the part past the new end is dropped, and that
  `DroppedWrite` has the new size in `shrunk_to`.

### When a task is refused

A task is refused when its own chunks have no room, even if other tasks have plenty. To retry a job,
stop at its first refusal, free all of its blocks, and start again after the meeting. These words
describe how a meeting shares out the spare chunks:

- A *run* of chunks is a row of neighboring ones. A block that's larger than a chunk needs one.
- A task's *demand* is the chunks that it grew by plus those that it was refused, in the busiest of
  the last four rounds. A meeting gives every task its demand, if there are enough spare chunks for
  that.
- Its *refused block* is the longest that it was just refused and that some spare run would hold. A
  meeting first *sets aside* room for these, which means that it counts those chunks as taken before
  it looks at the demands. The task that goes first has the *turn*, which passes on at each meeting.
- Its *extra* is more chunks, on top of its demand, that it earns by being refused again and again.
  The extra doubles with each further refusal, and four rounds with none end it. It comes only from
  chunks that no task's demand claims.

Whatever is left after the demands and the extras is split evenly. That gives you two promises:

- **A task that's refused a block has a run for it in each of the next four rounds,** as long as
  some spare run would hold the block, the spare chunks cover all the demands, and no other task was
  refused in the last four rounds. If others were, it may have to wait for its turn.
- **Retrying finishes any job that a lone task could do in that arena, within 40 meetings,** if no
  block is live at the meetings and the other tasks are idle.

### Limits

- Meeting and trying again may never work if the tasks together need more than is spare. Shares stay
  fair, so each gets only a part.
- Where several tasks are busy, the 40 meetings aren't promised. There's no extra if the demands
  claim every spare chunk, and a demand can be more than its job ever holds at once. What they leave
  is shared evenly among the extras, even that of a job that can never be done. So a job that frees
  blocks as it goes may never finish, though it would fit beside the others.
- Extras come before the even split of what's left. So while one task keeps being refused, an idle
  one may have no spare chunks, and be refused in its first busy round.
- A block that's larger than a chunk may be refused forever if live blocks split up the spare
  chunks, or if its task lets a round go by before it asks again while other tasks are refused too.
- Only four rounds are remembered. A task that asks in every fifth round, or less often, has lost
  its demand, its run and its extra by then, and gets just its part of the even split. So it may be
  refused forever, with room for all. One that asks in every second, third or fourth round may still
  be refused every other time, since a block that it got earns no run.
- A held free frees whichever block is at its offset at the meeting. If the owner has freed the
  block too and reused the offset, the new block is freed, and nothing is reported.
- Swapping two tasks isn't caught. It can give one offset twice, or a panic at a later meeting.
- If two tasks panic in one round, timing decides which is reported. So have `work` fail where it
  finds a bug.

## What's proved

These hold for every program, even one with bad frees. But a second free of an offset frees
whichever block is there by then, and the rules no longer protect that block. `stet prove
--list-claims` lists the claims, and those about several calls are in proved.stet.

- **Timing changes nothing.** Any two schedules of a round in which each task makes the same calls
  give the same offsets, refusals and bytes read, the same fingerprint, bad frees and dropped writes
  at the meeting, and the same state for the next round. `run` gives those too, even if some tasks
  end by failing.
- **Live blocks never overlap.** Each is at least as large as was last asked, and lies inside the
  arena, in its own task's chunks. A call adds, shrinks or removes one block at most, and a refused
  one changes none.
- **A block that another task frees isn't reused before the next meeting,** unless its owner frees
  it too, which is a double free. If its owner shrinks it, only the chunks that it gives up can be
  reused.
- **A meeting never takes a chunk that holds a live block.** It frees exactly the blocks whose frees
  were held, and every other block keeps its task, offset and size.
- **No chunk is lost.** After a meeting, each chunk belongs to one task, and either holds a live
  block or is spare.
- **A request is only refused for lack of room:** if it's larger than the arena, or the task has no
  run of spare chunks that would hold it. Freeing a live block always succeeds.
- **Shrinking never moves a block, and is never refused for lack of room,** but only for its two
  reasons. A large block keeps the fewest chunks that hold the size, and at least one.
- **Every chunk that a block gives up is spare at once,** and a request for that many bytes, as the
  task's next call, succeeds.
- **Only a write to a block changes its bytes.** A new block holds zeros, and making one changes no
  other byte. Shrinking or freeing one changes none. An owner's write changes just the bytes that it
  gives. A refused write changes none, and a held one changes none before the meeting.
- **After a meeting, every task sees the live blocks, and no others.** It sees the bytes that each
  block's owner left there, except where another task wrote to that block. What such a write leaves
  is only tested.
- **An access succeeds just if it's inside a block that its task sees,** and a read returns the
  bytes that the task sees there. An access changes no block, chunk, demand or held free.
- **A request of up to one chunk gets the smallest size class that holds it.** Finding that class is
  proved. It's only tested that `allocate` gives no more than that.
- **`first_difference` finds a difference just if the two lists differ,** and names the first
  meeting at which they do.

### Sharing out chunks

These are the proved parts of rule 6 in NOTES.md. Just the calculation is proved. It's only tested
that a meeting works from each task's real demand, extra and refusals, remembers them for four
rounds, and gives every task a turn. The first two always hold, whatever the extras are:

- **The task whose turn it is gets a run for its refused block.**
- **No task is starved by a greedy one.** Take the refused blocks from the spare chunks, and divide
  the rest by the number of tasks, rounding down. Each task gets at least that *even part*, or its
  demand if that's less. When those shares are counted, one that's short of its demand is at most
  one chunk behind any other, apart from the blocks that were set aside.

The others hold if there are enough spare chunks for all the demands:

- **Each task gets its demand.**
- **A task that's the only one refused lately gets a run for its block,** whoever's turn it is. This
  is proved for a block that's larger than a chunk, and that some spare run would hold.
- **Each task also gets its extra,** or if that's less, the chunks that the demands leave divided by
  the number of tasks. While one is short of its extra, no other gets more than its demand and
  extra.

### Where the proofs stop

- The proofs are about calls that return, and don't rule out a panic. The allocator's few checks of
  its own tables, such as that no chunk is spare twice, still run.
- They don't cover a caller who swaps two tasks, or moves one to another allocator.
- They take a parallel loop to give the results of a plain one, which is the compiler's promise. The
  one about `run` is for work that makes a given list of calls.

## What's only tested

Generated programs check the following, directly or against a slow, plain allocator. Some are short
and crowded, some shrink their blocks, and some have quiet rounds. Others fill chunks with tiny
blocks and reuse the holes, or give a task small blocks in over 1,024 chunks.

- Each block gets the expected offset, and a new large block has no more chunks than it needs. The
  holes among small blocks are used before a request is refused.
- Demand is measured and turns are taken as NOTES.md says, so rule 6 holds as a user sees it
  (tests/supply.tests). Retried jobs all get done if an empty arena holds them side by side, and
  each keeps its blocks until its end.
- An extra grows and ends as described, so 40 meetings are enough (tests/retrying.tests). The extras
  never leave a task's demand with a shorter run.
- Held writes are made in the right order, and a meeting reports just those that it dropped or cut
  short. A refused access gives the right reason.
- A whole run has the same offsets, refusals and bad frees with `holds_bytes` and its accesses as
  without. With no accesses, it also has the same fingerprints.
- Held frees are made in the right order, and a meeting reports just the bad ones. `used_chunks` and
  `spare_chunks` count correctly.
- One changed call shows in the next fingerprint and names its task, and two layouts have the same
  hash just if they're the same. They're quick 64-bit hashes, so two different runs could match by
  chance, and it's easy to pick two wild frees that hash like two others.

Examples check alignment, that a task gives back its tables' memory when its chunks move on, and
that bytes take memory only as described below. test/threads.stet checks that whole runs, with bad
frees, shrinks, reads, writes and failing tasks, come out the same on real threads with different
counts and timings, and that `run` fails as the lowest task did. test/large.stet runs arenas of up
to 1 TiB, with and without their bytes, and up to 16,384 tasks. test/release.sh adds the package to
a new project, releases both examples above and two other programs there, and checks that the
examples print what's shown and that the package's results can be printed.

## Speed

This command runs the benchmark:

    stet build bench/main.stet -o tmp/bench && tmp/bench

These times are from a virtual machine with four cores, where they vary by about a third.

| Work | 1 task | 4 tasks at once |
|-|-|-|
| A call, in batches of 48-byte blocks | 10 ns | 12 ns |
| A call, with random sizes up to 1 KiB | 16 ns | 20 ns |
| A call, with random sizes up to 1 MiB | 180 ns | 210 ns |

A shrink that gives up chunks takes about as long as a call in the last row, or less.

A meeting of four tasks takes about 4 µs for each GiB of arena, and 8 ns for each held free, if the
spare chunks are in a few long runs. **Its time also grows with the number of spare runs.** With
every other chunk spare, an idle meeting takes about 1 ms for 1 GiB, and 88 ms for 64 GiB.

Bookkeeping takes 4 bytes for each chunk, about 640 more for one that holds small blocks, about 32
for each large block, and about 5 KB for each task. It's on the program's ordinary heap, which a
call uses when a table has to grow.

### What an access costs

These times are with `holds_bytes`, and four tasks at once.

| Access | 48 bytes | 4 KiB |
|-|-|-|
| A read of any task's block | 60 ns | 0.2 µs |
| A write to the task's own block | 50 ns | 1.1 µs |
| A write to another's | 50 ns, and 150 ns at the meeting | 1.2 µs, and 0.8 µs at the meeting |

An access takes no lock. A read returns a new list, and most of a long write's time goes to hashing
its bytes for the fingerprint. Holding bytes adds about 10 ns to allocating or freeing, and
allocating in a chunk that has been written to also clears the block.

- **A chunk takes 64 KiB once it's written to,** and nothing for its bytes until then. The meeting
  at which it holds no live block gives that back to the program's heap, which may keep it for
  reuse.
- **A round's first change to such a chunk copies it,** because other tasks still see the old bytes.
  That takes about 20 µs, and another 64 KiB until the meeting. Writing to the chunk or allocating
  in it is a change, but reading, shrinking and freeing aren't.
- **Allocating over chunks that were written to before the last meeting, and freed since,** takes
  time for each chunk, on every call. That's about 0.7 ms for 1 GiB, against 1 µs or less once a
  meeting has passed.
- **A held write** keeps a copy of its bytes until the meeting.
- **A meeting** takes about 0.5 µs more for each changed chunk, and 1 µs for each task. It doesn't
  visit the other chunks. Inside `tasks.isolated` or a server's request it copies the tables that
  list them, but still not their bytes.
- Bookkeeping takes about 600 more bytes for a chunk that holds small blocks.
