# Notes

## Open questions
None.

## Rules that must always hold
1. If each of my tasks makes the same calls in each round, every call gets the same answer, whatever
   the timing or the number of threads. That covers offsets, refusals and the bytes that are read.
2. No two of my live blocks overlap, and each is inside the arena and as large as I last asked.
3. A block that another task frees isn't reused before the next meeting. Chunks that its owner gives
   up by shrinking it are no longer part of it.
4. No block ever moves, and a meeting never takes away a chunk that holds a live block.
5. No memory is lost: once I've freed everything and met, every chunk is spare again.
6. A task that needs more gets more at the next meeting, if there's any to spare, however often
   another is refused. "Sharing out chunks", below, says what a demand, a refused block and a turn
   are.
   - If the spare chunks cover all the demands, each task gets at least its own.
   - If not, it gets at least its demand or an even part, whichever is less. That's a part of the
     spare chunks less each task's refused block, rounded down, so it may be none.
   - The task whose turn it is gets a run for its refused block. So a task that keeps asking for a
     block that would fit waits at most a meeting for each task, if it takes no other chunks first.
   - If that block is larger than a chunk, and the spare chunks cover all the demands, that task
     gets its whole demand in one run, if there's one that long.
   - After a task is refused a block, it has a run for it in each of the next four rounds, as long
     as some spare run would hold the block, the spare chunks cover all the demands, and no other
     task was refused in the last four rounds.
   - If no block is live at the meetings and my other tasks are idle, retrying finishes any job that
     a lone task could do in that arena, within 40 meetings.
7. Two runs that did the same have the same fingerprints, and two that didn't differ at the first
   meeting after they parted.
8. A byte of my block is zero or the last thing written there. In a round, my own writes come first,
   and then other tasks', by their ids and the order of their calls. No write to another block,
   earlier ones at the same offset included, and no sharing out of chunks ever changes it. Nor do
   bytes or accesses ever change an offset, a refused allocation or a bad free.
9. Shrinking is never refused for lack of room, and every chunk that my block gives up can be
   allocated again straight away.
10. A program that imports the package can be released.

## Other rules

### Calls
- Sizes are rounded up to a multiple of 16 up to 128 bytes, then to one of four steps in each
  doubling up to 32 KiB, and then to whole chunks. A size of 0 gets 16 bytes.
- A block that has shrunk to one chunk is still freed as a large one, so its chunk isn't first in
  line for the next small block.
- An access has to be within its block's usable size, and an empty one may be at any position from 0
  to that size. A read of a negative length is outside the block.
- A refused access or shrink changes no block or byte. If there's no block at its offset, it gives
  that reason, whatever its position or size.
- There are from 1 to 2^32 - 1 chunks, and likewise tasks. A count outside that range, a size
  outside 0 to 2^56, an unknown task id or the wrong number of states is the caller's bug, and
  panics.

### Held writes and frees
- A meeting makes all the held writes before any held free, so a write to a block that another task
  frees isn't dropped.
- Each owner gets its held writes, and likewise its held frees, by the id of the task that made
  them, and then in the order of that task's calls. Those that went wrong are reported by owner, and
  then in that order.
- A held write is reported, even an empty one, if it ends past the size that the owner has shrunk
  its block to, or if the owner has freed the block. A new block at that offset doesn't get the
  write.

### Sharing out chunks
A meeting takes every chunk that holds no live block, and shares those out in these steps.

- **Demands.** A round's demand is how far the task's used chunks rose at their highest, plus the
  chunks that its refused requests would have filled. Each retry counts again, though the requests
  that are larger than a chunk add at most the whole arena. A `:too_large` one doesn't count. A
  meeting goes by the highest demand of the last four rounds.
- **Refused blocks.** A task's refused block is the longest that it was refused in the round just
  ended, of those that some spare run would hold.
- **Turns.** The first meeting is task 0's turn, and that moves on by one at each meeting. The other
  tasks follow in order, and task 0 follows the last.
- **Shares.** Each task's refused block is set aside, in turn, while there's a run left for it. Then
  the rest of each demand is met, the smallest in full if not all can be. Those two make its share.
- **Earlier blocks.** A task needs one run for the block that was set aside. If a longer block that
  it was refused in the last four rounds is larger than a chunk, it needs one for that instead.
  That's the longest that some spare run would hold, and only counts if the task's share is that
  large and no other task has a refused block.
- **Extras.** If a task has a refused block, and had one in any of the four rounds before, its extra
  becomes twice what it was, or that block's length if that's more. Four rounds with no refused
  block end it. Extras are met as demands are, from what the shares leave. They join the shares, so
  as to be in one run with them, for as long as the longest spare run would hold every share.
- **Runs.** The tasks that need a run get theirs, in turn. For a block that's larger than a chunk,
  that's the whole share if some run would hold it. That may take the run that a later task's block
  needed, and that task then waits for its own turn.
- **The rest.** Each task then gets the rest of its share, and after all of those, the rest of its
  extra. What's left is split evenly.

### Fingerprints
- A task's `calls` hash covers each of its calls in one round that allocates, frees, shrinks, reads
  or writes, refused or not, with all of its arguments. So it differs even if the layout comes out
  the same, as when a block is allocated and freed again.
- The `layout` hash covers each task's live blocks and spare chunks, but not bytes.
