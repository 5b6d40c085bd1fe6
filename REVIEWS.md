# Reviews

## 2027-01-09, at bb10240 (after shrinking was added)

No bug found.

### What I tried
All of it went through a separate program that imports the package.

- 9,000 random programs, 1.3 million calls in all, against a model written from the tickets and
  NOTES.md. They mixed allocations, frees, shrinks, reads and writes, at the edges of blocks and
  chunks, and with stale and extreme offsets. Each answer, report and share kept the rules. Each
  program gave the same answers and fingerprints again under `run`, and the same offsets without
  `holds_bytes`.
- 24,000 sets of jobs that fit side by side, with and without shrinks. All got done, except as in
  point 2.
- The largest arena, of 2^32 - 1 chunks: a 128 TiB block was shrunk under a held write, and its tail
  was reused. Also 100,000 tasks, a million dropped writes at one meeting, and half a million shrinks
  of one block.
- README.md's example, the demo, and each limit that README.md names.

### For the owner to decide
Each of these keeps the rules in NOTES.md, but could hurt a user. I saw each one.

1. **A task that asks in every other round can be refused forever, with room for all.** With 16
   chunks and 2 tasks, task 0 asks for all 16 and meets. It makes five blocks of 2 chunks, shrinks
   each to one, and meets five times. That leaves 11 spare, 7 of them in a run. Then in every round
   it allocates and frees four blocks of one chunk. Task 1 asks for a block of 6 chunks in every
   other round, as a program with a writing round and a reading round would. All 50 tries were
   refused. If it asks in every round, and frees the block, half succeed. Rule 6 promises a bounded
   wait to a task that "keeps asking". Should that cover this one?
2. **A job that keeps its blocks while it waits can be refused forever.** With 8 chunks and 2 tasks,
   task 1 allocates 2 chunks, which land in the middle, and then asks for 5. It was still refused
   after 100 meetings, with 6 spare. This stopped 60 of 6,000 sets of such jobs. README.md said that
   jobs that fit side by side all get done, and now says that they must free their blocks first.
3. **A held write across a shrunk block's new end is made in part.** This is NOTES.md's open
   question. Task 0 shrinks a block to 65,536 bytes while task 1 writes "abcd" at 65,534. The block
   gets "ab", and the meeting reports it, so a reader can see half a message.
4. **Meetings are far slower than README.md's 4 µs for each GiB if the spare chunks are scattered,**
   as shrinking leaves them. Fill the arena with blocks of 2 chunks, and shrink each to one. An idle
   meeting then takes 0.7 ms for 1 GiB, and 69 ms for 64 GiB.
5. **Allocating for the worst case is slow over bytes that were freed in the same round.** Write to
   each chunk of a 1 GiB block, meet, and free it. Then allocate 1 GiB, write 5 bytes, shrink and
   free, 10,000 times. That takes 4.9 s, against 13 ms with a meeting after the first free. With
   64 MiB it takes 0.4 s.
6. **Two different runs can have the same fingerprint.** Freeing -1 twice hashes like freeing -2 and
   then -3465433733608182588. I had to compute that pair.
7. **Timing picks which of two panics is reported.** In 40 runs it was one task's 22 times, and the
   other's 18.

The owner has already accepted these three, which still behave as README.md says:
- If a block's owner and another task both free it, and the owner reuses the offset, the meeting
  frees the new block and reports nothing.
- Two jobs that each need 6 of 10 chunks never finish.
- Swapping two allocators' tasks gave offset 65,536 twice, and the next meeting didn't notice.

### What's called proved
In a scratch copy, `stet prove` still passed with each of these slips, so README.md now says that
only tests cover these parts:
- `allocate` gives a small block too large a size class, or a large block a chunk too many.
- A meeting ignores every task's demand, or gives each task another's.
