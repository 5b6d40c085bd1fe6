# Reviews

## 2027-01-09, at 9ad49c4 (a second review, of what the one below left out)

Two bugs found.

### Bug 1: a program that imports the package can't be released
**Input.** Make a project with `stet new app tool`, and add this folder with
`stet add DIR local/sameplace`. Put README.md's example in src/main.stet, and run `stet release`.

**Right answer.** A release in out/. SPEC.md asks for "a package that other programs import", and
these are README.md's own steps. The starter releases without the package.

**What happened.** No release is built:

    deps/local.sameplace/slabs.stet:50: not proved: `Slabs.close_emptied` couldn't be proved to
    preserve it. The search reached its limit where the function ends at line 228, …
    release: FAILED: the claim at deps/local.sameplace/slabs.stet:50 isn't proved.

- It's the same with `--fresh` or `--no-tests`, in a project with no claims of its own, and with a
  main that only allocates one block. The package as it was before shrinking (b25437f) fails too.
- The caller's `stet prove --thorough` fails as well. Its `stet build`, `stet test` and
  `stet prove deps` pass.
- The gate doesn't show it. In the package's own folder, `stet prove --thorough` passes, even with
  `--fresh` and no proofs/found/, and so do `stet release` and `stet release demo/main.stet`. So
  nothing suggests that the claim is false, and the toolchain may share the fault.

### Bug 2: a job that frees a block as it goes can be refused forever in an empty arena
**Input.** With 32 chunks and 2 tasks, one task grows a buffer by doubling, and the other does
nothing. It allocates 1, 2, 4, 8 and 16 chunks, and frees each block once it has the next. If it's
refused, it frees what it holds, and starts again after a meeting.

**Right answer.** The job gets done. A lone task does it in an arena of 31 chunks. README.md says
that jobs of several blocks all get done "if an empty arena holds them side by side, and a refused
job frees its blocks and starts again after the meeting". Its Limits don't excuse this: no block is
live at any meeting, and the task asks in every round. Rule 6's four detailed points may all hold,
but its first sentence doesn't: the task needs more, an idle task has some to spare, and it never
gets enough.

**What happened.** It failed with `:out_of_chunks` in all of 1,000 rounds, whichever task ran it.

- The arena needn't be tight. With 1 GiB (16,384 chunks) and 64 tasks, of which 63 are idle, a buffer
  that doubles from 64 KiB never reaches 64 MiB. That takes an eighth of the arena. Task 63 was still
  refused after 10,000 meetings, and every other id after 1,000.
- A job that worked can stop working for good. With 26 chunks and 2 tasks, in every round task 0
  allocates 2, 2, 7 and 2 chunks. Task 1 allocates 2 and 2, frees the first, and allocates 4 and 5.
  Both free everything before each meeting. Both succeed in the first round, and task 1 is then
  refused in each of the next 9,999.
- Of 20,000 random sets of 2 to 4 such jobs that fit side by side, 765 had one that wasn't done in
  40 rounds. Of 20,000 sets whose jobs free nothing until the end, none had.

### For the owner to decide
**With many tasks, a job that stops at its first refusal may need thousands of meetings.** In an
empty arena of 16,384 chunks, one task needs 12,000 blocks of one chunk, and the rest are idle. It
took 4 meetings with 4 tasks, 83 with 64, and 1,242 with 1,000. With 16,384 tasks, 4,000 blocks took
3,999 meetings and 49 s. That keeps rule 6, but README.md's Limits don't warn of it.

### What else I tried, and found sound
- That a program that never shrinks is unchanged, against b25437f. 2,000 random programs, with 1.2
  million calls and 24,000 meetings, gave the same answers, reports and fingerprints. The benchmark
  took the same time, within its noise, and the same peak memory.
- 100,000 rounds of passing, shrinking and freeing messages on threads. Every message arrived, and
  the program held 27 MB at the end, against 20 MB after 1,000 rounds.
- Shorter runs of that inside `tasks.isolated` with a memory limit, in `tasks.map`, and in six
  allocators at once inside another's `run`. All gave the same fingerprints as a plain run.

I didn't go through what README.md calls proved again, as the issue said to skip that.

## 2027-01-09, at bb10240 (after shrinking was added)

No bug found.

### What I tried
All of it went through a separate program that imports the package.

- 9,000 random programs, 1.3 million calls in all, against a model written from the tickets and
  NOTES.md. They mixed allocations, frees, shrinks, reads and writes, at the edges of blocks and
  chunks, and with stale and extreme offsets. Each answer, report and share kept the rules. Each
  program gave the same answers and fingerprints again under `run`, and the same offsets without
  `holds_bytes`.
- 24,000 sets of jobs that fit side by side, with and without shrinks. All got done, except as in
  point 2.
- The largest arena, of 2^32 - 1 chunks: a 128 TiB block was shrunk under a held write, and its tail
  was reused. Also 100,000 tasks, a million dropped writes at one meeting, and half a million shrinks
  of one block.
- README.md's example, the demo, and each limit that README.md names.

### For the owner to decide
Each of these keeps the rules in NOTES.md, but could hurt a user. I saw each one.

1. **A task that asks in every other round can be refused forever, with room for all.** With 16
   chunks and 2 tasks, task 0 asks for all 16 and meets. It makes five blocks of 2 chunks, shrinks
   each to one, and meets five times. That leaves 11 spare, 7 of them in a run. Then in every round
   it allocates and frees four blocks of one chunk. Task 1 asks for a block of 6 chunks in every
   other round, as a program with a writing round and a reading round would. All 50 tries were
   refused. If it asks in every round, and frees the block, half succeed. Rule 6 promises a bounded
   wait to a task that "keeps asking". Should that cover this one?
2. **A job that keeps its blocks while it waits can be refused forever.** With 8 chunks and 2 tasks,
   task 1 allocates 2 chunks, which land in the middle, and then asks for 5. It was still refused
   after 100 meetings, with 6 spare. This stopped 60 of 6,000 sets of such jobs. README.md said that
   jobs that fit side by side all get done, and now says that they must free their blocks first.
3. **A held write across a shrunk block's new end is made in part.** This is NOTES.md's open
   question. Task 0 shrinks a block to 65,536 bytes while task 1 writes "abcd" at 65,534. The block
   gets "ab", and the meeting reports it, so a reader can see half a message.
4. **Meetings are far slower than README.md's 4 µs for each GiB if the spare chunks are scattered,**
   as shrinking leaves them. Fill the arena with blocks of 2 chunks, and shrink each to one. An idle
   meeting then takes 0.7 ms for 1 GiB, and 69 ms for 64 GiB.
5. **Allocating for the worst case is slow over bytes that were freed in the same round.** Write to
   each chunk of a 1 GiB block, meet, and free it. Then allocate 1 GiB, write 5 bytes, shrink and
   free, 10,000 times. That takes 4.9 s, against 13 ms with a meeting after the first free. With
   64 MiB it takes 0.4 s.
6. **Two different runs can have the same fingerprint.** Freeing -1 twice hashes like freeing -2 and
   then -3465433733608182588. I had to compute that pair.
7. **Timing picks which of two panics is reported.** In 40 runs it was one task's 22 times, and the
   other's 18.

The owner has already accepted these three, which still behave as README.md says:
- If a block's owner and another task both free it, and the owner reuses the offset, the meeting
  frees the new block and reports nothing.
- Two jobs that each need 6 of 10 chunks never finish.
- Swapping two allocators' tasks gave offset 65,536 twice, and the next meeting didn't notice.

### What's called proved
In a scratch copy, `stet prove` still passed with each of these slips, so README.md now says that
only tests cover these parts:
- `allocate` gives a small block too large a size class, or a large block a chunk too many.
- A meeting ignores every task's demand, or gives each task another's.
