# Notes

## Open questions
None.

## Rules that must always hold
1. Every task runs exactly once, whether it's popped, stolen or run on the spot, and whatever the
   backlog's size. So does each item of a sweep. A batch whose tasks end always returns, and only
   when all of them and their children have finished. Workers that rob each other never deadlock.
2. A pool runs one batch at a time, and a task can't start a batch or wait for one. A sweep is a
   batch, and each of its pieces is a task.
3. A deque never holds more than its capacity, and a thief takes half of what's waiting in it.
4. No thread rests while tasks are waiting that it could steal. So with two or more workers, a long
   item holds up only the rest of its own piece, and a long task holds up none of a list that's no
   longer than the backlog. First tasks don't run on the spot while that has room.
5. The scheduler allocates nothing after startup, however many pieces a sweep has. So the backlog
   never grows.
6. In an ordinary build, no job within these limits runs out of stack, whatever the pool:
   - A batch of any shape, whose task is at most 40,000 bytes and whose local data is at most
     100,000, while the backlog has room. Once that has filled, the stack may set the limit.
   - A sweep whose share is at most 1 MB. The stack that it takes doesn't depend on the count or the
     piece size.
7. A sweep's total and results are the same, bit for bit, on every run, whatever the workers,
   capacity or backlog. Within a piece, shares are combined from left to right. A run of pieces is
   cut in two, with half of them, rounded down, in the earlier part, which goes on the left. Each
   result ends up in its item's place, and the list is neither copied nor resized.
8. A sweep is refused before any item runs, with its list as it was, for the first of these that
   applies: a negative count, a piece size under 1 (even with no items), a list of another length.
9. A picked piece size depends on the count alone, and the sweep runs just as if it had been given
   that size. It makes at least 16 pieces for each worker, or else a piece for each item, and never
   more than 10,000. With no items it's 1. Every sweep, even of no items, says which size it used.
10. The demo's forces match a single-threaded run exactly, bit for bit.

## Other rules that a user would notice
- Startup ends when the driver begins, which waits until every thread is ready, unless a cancel or a
  deadline comes first.
- A batch's first tasks are dealt evenly among the deques, and the rest go to the backlog. If that
  fills, the calling thread spawns a deque's worth of them itself, which run on the spot while its
  deque is full, and only then looks for room again. A pool of one worker puts no first tasks in its
  backlog, and only uses it deep in a chain.
- A pool of one worker always runs its deque's newest task first, so its order is the same on every
  run. In a larger pool the order isn't promised.
- Deep in a chain, while the backlog is full, a call of `spawn` may run other waiting tasks before
  the child, even first tasks. They're counted as popped.
- A report counts a task as stolen only if the thief ran it at once. The rest of the loot is counted
  as moved, and each of those tasks is then popped or stolen again. So is a task from the backlog,
  once it has reached a deque. A sweep's report counts none as run inline.
- The demo exits with 1 if `--verify` finds a difference, and with 2 for a bad argument. Running out
  of memory isn't one, and exits with 102. Its timings leave out the verifying and the energy, and
  count moving the stars as part of the forces. Its table's counts of tasks are only for the forces.
