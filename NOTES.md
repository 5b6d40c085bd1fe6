# Notes

## Open questions
None.

## Rules that must always hold
1. If each of my tasks makes the same calls in each round, I get the same offsets and the same
   refusals, every read gives the same bytes and every access the same answer, whatever the timing
   or the number of threads.
2. No two of my live blocks overlap, and each is inside the arena and as large as I last asked.
3. A block that another task frees isn't reused before the next meeting. Chunks that its owner gives
   up by shrinking it are no longer part of it.
4. A meeting never takes away a chunk that holds a live block.
5. No memory is lost: once I've freed everything and met, every chunk is spare again.
6. A task that needs more gets more at the next meeting, if there's any to spare. Its "refused
   block" is the largest that it was just refused and that some spare run would hold.
   - If the spare chunks cover all the demands, each task gets at least its own.
   - If not, it gets at least its demand or an even part, whichever is less. That's a part of the
     spare chunks less each task's refused block, rounded down, so it may be none.
   - The task whose turn it is gets a run for its refused block. So a task that keeps asking for a
     block that would fit waits at most a meeting for each task, if it takes no other chunks first.
   - If that block is larger than a chunk, and the spare chunks cover all the demands, that task gets
     its whole demand in one run, if there's one that long.
   - It gets all of that however often another task is refused.
   - After a task is refused a block, it has a run for it in each of the next four rounds, as long as
     some spare run would hold the block, the spare chunks cover all the demands, and no other task
     was refused in the last four rounds.
7. Two runs that did the same have the same fingerprints, and two that didn't differ at the first
   meeting after they parted.
8. A byte of my block is zero or the last thing written there. In a round, my own writes come first,
   and then other tasks', by their ids and the order of their calls. No write to another block,
   earlier ones at the same offset included, and no sharing out of chunks ever changes it.
9. Neither holding bytes nor any access changes an offset, a refused allocation or a bad free.
10. Shrinking never moves my block, and is never refused for lack of room.
11. Every chunk that my block gives up can be allocated again straight away.
12. A program that imports the package can be released.
13. If no block is live at the meetings and my other tasks are idle, retrying finishes any job that a
    lone task could do in that arena, within 40 meetings.

## Other rules
- Sizes are rounded up to a multiple of 16 up to 128 bytes, then to one of four steps in each
  doubling up to 32 KiB, and then to whole chunks. A size of 0 gets 16 bytes.
- A block that's larger than a chunk needs neighboring chunks, so it can be refused although the
  task has enough scattered ones. Blocks are never moved.
- A round's demand is how far the task's used chunks rose, plus the chunks that its refused requests
  would have filled. Each retry counts again, and a `:too_large` request doesn't count. A meeting
  goes by the highest demand of the last four rounds.
- A meeting first counts out each task's refused block, while there's a run left for it.
  Which task goes first moves on by one at each meeting. Then it meets demands, the smallest in full
  if it can't meet all. That makes a task's share. Extras are then met in the same way, and what's
  left is split evenly.
- Extras are added to the shares, so as to be in one run with them, for as long as the longest spare
  run would hold every share. The rest of each is handed out after all the shares.
- A task that was refused a block larger than a chunk gets its whole share in one run if it can. That
  may take the run that a later task's block needed, and that task then waits for its own turn.
- The same goes for the longest such block of the last four rounds that some spare run would hold, if
  the task's share is that large and no other task has a refused block from the round just ended.
- Each owner gets its held frees by the id of the task that made them, and then in the order of that
  task's calls. `BadFrees` lists the bad ones by owner, and then in that order.
- A stale free of an offset that has been handed out again frees the new block, as in C.
- A fingerprint's `calls` cover one round, and differ even if the layout comes out the same, as when
  a block is allocated and freed again.
- There are from 1 to 2^32 - 1 chunks, and likewise tasks. A count outside that range, a size outside
  0 to 2^56, an unknown task id or the wrong number of states is the caller's bug, and panics.

### Bytes
- Held writes are made before any held free, so a write to a block that another task frees isn't
  dropped.
- A held write is dropped if the owner freed the block in that round, even if a new block has its
  offset. The meeting finishes, and then reports each one, even an empty one, in the order of bad
  frees, along with any bad frees and the fingerprint.
- An access is refused, and writes nothing, if no block that the task can see starts at the offset,
  or else if it isn't within the block's usable size. An empty one may be at any position from 0 to
  that size. A read of a negative length is refused as outside the block.
- Every access, refused or not, is in its task's `calls` hash, with its offset, position, length and
  any bytes to write. The `layout` hash doesn't cover bytes.

### Shrinking
- A block that's larger than a chunk keeps as many of its first chunks as the size needs, and at
  least one. The rest are its task's spare chunks at once. Any other block stays as it is.
- A shrink is refused, and changes no block, if none of the task's own live blocks starts at the
  offset, or else if the size is more than the block's usable size.
- Other tasks see the old size and bytes until the next meeting, when their writes and frees reach
  the block. A held write that ends past the new size is made only up to there. It's reported among
  the dropped writes, even if it's empty.
- A round's demand counts a block at its full size, even if it's then shrunk.
- A block that has shrunk to one chunk is still freed as a large one, so its chunk isn't first in
  line for the next small block.
- Every shrink, refused or not, is in its task's `calls` hash, with its offset and size.
