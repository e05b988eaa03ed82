# Notes

## Open questions
None.

## Rules that must always hold
1. Every task runs exactly once, whether it's popped, stolen or run on the spot, and whatever the
   backlog's size.
2. Waiting on a batch returns only when all of its tasks and their children have finished.
3. Workers that rob each other never deadlock, and a batch whose tasks end always returns.
4. A deque never holds more than its capacity, and a thief takes half of what's waiting in it.
5. No thread rests while tasks are waiting that it could steal.
6. The scheduler allocates nothing after startup, however many pieces a sweep has. So the backlog
   never grows.
7. The forces match a single-threaded run exactly, bit for bit.
8. A pool runs one batch at a time, and a task can't start a batch or wait for one. A sweep is a
   batch, and each of its pieces is a task.
9. With two or more workers, first tasks wait in the backlog, and don't run on the spot while it has
   room. A list that's no longer than the backlog is wholly within every worker's reach, so a long
   task doesn't keep the rest of it from the other threads. For a longer list, the calling thread
   fills the backlog, spawns a deque's worth of tasks itself, and only then looks for room again.
10. While the backlog has room, no job whose task is at most 40,000 bytes, and whose local data is
    at most 100,000, runs out of stack in an ordinary build. That's so whatever its shape, the
    capacity or the number of workers. Once the backlog has filled, the stack may set the limit.
11. A sweep's total and results are the same, bit for bit, on every run, whatever the workers,
    capacity or backlog. Within a piece, shares are combined from left to right. A run of pieces is
    cut in two, with half of them, rounded down, in the earlier part, which goes on the left.
12. Each item of a sweep is worked out exactly once, and the sweep returns only when all have been,
    with each result in its item's place. The list is neither copied nor resized.
13. A list of another length, a negative count or a piece size under 1 is refused before any item
    runs.
14. With two or more workers, a long item holds up only the rest of its own piece.
15. A picked piece size gives at least 16 pieces for each worker, or else a piece for each item, and
    never more than 10,000 pieces. It depends on the count alone, since rule 11 holds for it too.
16. A sweep with a picked size runs just as if it had been given that size. Every sweep says which
    size it used, and with no items the picked one is 1.
17. Programs that give a piece size compile unchanged, and keep their answers and their speed. The
    one exception is `Swept`'s field for the size: a pattern that lists the other two needs `..`,
    and comparing or printing a whole `Swept` takes in the size.
18. A sweep whose share is at most 1 MB works in an ordinary build, with any count, piece size and
    pool. The stack that it takes doesn't depend on those.

## Other rules that a user would notice
- Startup ends when the driver begins, which waits until every thread is ready, unless a cancel or a
  deadline comes first.
- First tasks that don't fit in the deques or the backlog go to the calling thread's deque, and so
  run on the spot while it's full. A pool of one worker puts no first tasks in its backlog, and only
  uses it deep in a chain.
- A pool of one worker always runs its deque's newest task first, so its order is the same on every
  run. In a larger pool the order isn't promised.
- Deep in a chain, while the backlog is full, a call of `spawn` may run other waiting tasks before
  the child, even first tasks. They're counted as popped.
- A task from the backlog is counted as popped or stolen, once it has reached a deque.
- A report counts a task as stolen only if the thief ran it at once. The rest of the loot is counted
  as moved, and each of those tasks is then popped or stolen again.
- A sweep's pieces don't wait in the deques or the backlog, so neither size affects it, and its
  report counts none as run inline.
- A sweep that's wrong in several ways is refused for its count, then its piece size, and then its
  list. A piece size under 1 is refused even with no items. A refusal leaves the list as it was.
- A sweep of no items that was given a size says that it used that size.
- The demo exits with 1 if `--verify` finds a difference, and with 2 for a bad argument. Running out
  of memory isn't one, and exits with 102. Its timings leave out the verifying and the energy, and
  count moving the stars as part of the forces. Its table's counts of tasks are only for the forces.
