# Notes

## Open questions
- **Should tasks that don't fit side by side take turns?** Two tasks that each need 6 chunks at once,
  in several blocks, get 5 each of an arena of 10. If both free what they got and try again, neither
  ever finishes. Giving the task whose turn it is its whole demand would end that, but would let a
  greedy task empty a modest one's supply on its turn. Today shares stay fair (rule 6).
- **May one task's calls move another's blocks?** SPEC.md opens by saying that offsets depend only on
  each task's own calls, but it also asks that chunks be shared out by demand. So the first holds
  within a round. After a meeting, a task's offsets also depend on the other tasks' earlier rounds.
- **Should the package own the memory too?** SPEC.md speaks only of offsets, so it hands out offsets
  into a space that the caller owns, such as a buffer or a file, and never touches the bytes.
  But the tasks in `run` can't write to one shared buffer, so they can't fill their blocks there.
  That would take an arena that the package owns, and lends to each task.
- **Should a caller be able to swap two allocators' tasks?** `task` and `run` lend a whole `Task`, so
  `swap` compiles. Two tasks can then get the same offset with no warning, and a later meeting may
  panic. Ruling it out means never lending a `Task`, which changes how every caller makes its calls.
- **What if a block's owner frees it in the same round as another task does?** That's a double free.
  The owner's offsets may depend only on its own calls, so it can't know of the other free, and may
  reuse the block. The meeting then frees whatever is live at that offset, or reports that nothing
  is. In the first case nothing is reported, and the new block's offset is handed out again. Either
  happens the same way on every run.

## Rules that must always hold
1. If each of my tasks makes the same calls in each round, I get the same offsets and the same
   refusals, whatever the timing or the number of threads.
2. No two of my live blocks overlap, and each is inside the arena and as large as I asked.
3. A block that another task frees isn't reused before the next meeting.
4. A meeting never takes away a chunk that holds a live block.
5. No memory is lost: once I've freed everything and met, every chunk is spare again.
6. A task that needs more gets more at the next meeting, if there's any to spare. Its "refused
   block" is the largest that it was just refused and that some spare run would hold.
   - If the spare chunks cover all the demands, each task gets at least its own.
   - If not, it gets at least its demand or an even part, whichever is less. That's a part of the
     spare chunks less each task's refused block, rounded down, so it may be none.
   - The task whose turn it is gets a run for its refused block. So a task that keeps asking for a
     block that would fit waits at most a meeting for each task, if it takes no other chunks first.
   - If that block is larger than a chunk, and the spare chunks cover all the demands, that task gets
     its whole demand in one run, if there's one that long.
7. Two runs that did the same have the same fingerprints, and two that didn't differ at the first
   meeting after they parted.

## Other rules
- Sizes are rounded up to a multiple of 16 up to 128 bytes, then to one of four steps in each
  doubling up to 32 KiB, and then to whole chunks. A size of 0 gets 16 bytes.
- A block that's larger than a chunk needs neighboring chunks, so it can be refused although the
  task has enough scattered ones. Blocks are never moved.
- A round's demand is how far the task's used chunks rose, plus the chunks that its refused requests
  would have filled. Each retry counts again, and a `:too_large` request doesn't count. A meeting
  goes by the highest demand of the last four rounds.
- A meeting first counts out each task's refused block, while there's a run left for it.
  Which task goes first moves on by one at each meeting. Then it meets demands, the smallest in full
  if it can't meet all. That makes a task's share, and what's left is split evenly.
- A task that was refused a block larger than a chunk gets its whole share in one run if it can. That
  may take the run that a later task's block needed, and that task then waits for its own turn.
- Each owner gets its held frees by the id of the task that made them, and then in the order of that
  task's calls. `BadFrees` lists the bad ones by owner, and then in that order.
- A stale free of an offset that has been handed out again frees the new block, as in C.
- A fingerprint's `calls` cover one round, and differ even if the layout comes out the same, as when
  a block is allocated and freed again.
- There are from 1 to 2^32 - 1 chunks, and likewise tasks. A count outside that range, a size outside
  0 to 2^56, an unknown task id or the wrong number of states is the caller's bug, and panics.
