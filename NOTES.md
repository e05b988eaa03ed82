# Notes

## Open questions
- **What is a batch?** The spec doesn't say whether several can be under way at once. Here a pool
  runs one at a time. A task can add children to its batch, but can't start a batch or wait for one.
- **Must a batch's first tasks run on the spot if the deques can't hold them?** The spec says that
  of a task that finds its deque full. Here they aren't given a deque until one has room, and wait
  in a backlog of a fixed size, since a long one would otherwise leave every other thread idle.
  That can still happen in a list that overflows the backlog too, since only the calling thread can
  reach the rest. The alternative is an option for the backlog's size.
- **May a long chain of tasks run out of stack?** A task that finds its deque full runs on the spot,
  and nothing may be allocated, so some chains have to nest. Here a worker makes room where it can,
  and otherwise the program stops with `Depth`, before the batch is done. README.md says which
  chains those are. The alternative is a backlog that grows when it has to, which breaks rule 6.

## Rules that must always hold
1. Every task runs exactly once, whether it's popped, stolen or run on the spot.
2. Waiting on a batch returns only when all of its tasks and their children have finished.
3. Workers that rob each other never deadlock, and a batch whose tasks end always returns.
4. A deque never holds more than its capacity, and a thief takes half of what's waiting in it.
5. No thread rests while tasks are waiting that it could steal.
6. The scheduler allocates nothing after startup.
7. The forces match a single-threaded run exactly, bit for bit.

## Other rules that a user would notice
- Startup ends when the driver begins, which waits until every thread is ready, unless a cancel or a
  deadline comes first.
- First tasks that don't fit in the deques or the backlog go to the calling thread's deque, and so
  run on the spot while it's full. A pool of one worker has no backlog.
- A pool of one worker always runs its newest task first, so its order is the same on every run. In
  a larger pool the order isn't promised.
- Deep in a chain, a call of `spawn` may run other waiting tasks before the child. They're counted
  as popped.
- A task from the backlog is counted as popped or stolen, once it has reached a deque.
- A cancel or a deadline never cuts a batch short. The helper threads stop once they're idle, and
  the calling thread runs any later batches alone, so a driver should test `tasks.is_canceled()`.
- A report counts a task as stolen only if the thief ran it at once. The rest of the loot is counted
  as moved, and each of those tasks is then popped or stolen again.
- The demo exits with 1 if `--verify` finds a difference, and with 2 for a bad argument. Its timings
  leave out the verifying, and count moving the stars as part of the forces.
