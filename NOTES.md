# Notes

## Open questions
- **Should the package own the memory too?** SPEC.md speaks only of offsets, so it hands out offsets
  into a space that the caller owns, such as a buffer or a file, and never touches the bytes.
- **What if a block's owner frees it in the same round as another task does?** That's a double free.
  The owner's offsets may depend only on its own calls, so it can't know of the other free, and may
  reuse the block. The meeting then frees whatever is live at that offset, or reports that nothing
  is. Either happens the same way on every run.

## Rules that must always hold
1. If each of my tasks makes the same calls, I get the same offsets and the same refusals, whatever
   the timing or the number of threads.
2. No two of my live blocks overlap, and each is inside the arena and as large as I asked.
3. A block that another task frees isn't reused before the next meeting.
4. A meeting never takes away a chunk that holds a live block.
5. No memory is lost: once I've freed everything and met, every chunk is spare again.
6. A task that needs more gets more at the next meeting, if there's any to spare.
7. Two runs that did the same have the same fingerprints, and two that didn't differ at the first
   meeting after they parted.
