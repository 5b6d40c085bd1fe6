# sameplace

A threaded allocator whose offsets depend only on each task's own calls. SPEC.md describes it.
