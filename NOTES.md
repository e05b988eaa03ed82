# Notes

## Open questions
- **Should a list that's longer than the backlog top it up before each task?** First tasks aren't to
  run on the spot while the backlog has room, but a longer list is to work as it always has. Here
  the second wins: the calling thread fills the backlog, spawns a deque's worth of tasks itself, and
  only then looks for room again. Looking before each task made lists of near-empty tasks take
  twice as long, and a long task would still hold up whatever didn't fit.

## Rules that must always hold
1. Every task runs exactly once, whether it's popped, stolen or run on the spot, and whatever the
   backlog's size.
2. Waiting on a batch returns only when all of its tasks and their children have finished.
3. Workers that rob each other never deadlock, and a batch whose tasks end always returns.
4. A deque never holds more than its capacity, and a thief takes half of what's waiting in it.
5. No thread rests while tasks are waiting that it could steal.
6. The scheduler allocates nothing after startup, so the backlog never grows.
7. The forces match a single-threaded run exactly, bit for bit.
8. A pool runs one batch at a time, and a task can't start a batch or wait for one.
9. With two or more workers, first tasks wait in the backlog, and don't run on the spot while it has
   room. A list that's no longer than the backlog is wholly within every worker's reach, so a long
   task doesn't keep the rest of it from the other threads. For a longer list, room is only looked
   for as the open question says.
10. While the backlog has room, no chain of small tasks runs out of stack, whatever its shape, the
    capacity or the number of workers. Once it's full, the stack may set the limit.

## Other rules that a user would notice
- Startup ends when the driver begins, which waits until every thread is ready, unless a cancel or a
  deadline comes first.
- First tasks that don't fit in the deques or the backlog go to the calling thread's deque, and so
  run on the spot while it's full. A pool of one worker puts no first tasks in its backlog, and only
  uses it deep in a chain.
- A pool of one worker always runs its deque's newest task first, so its order is the same on every
  run. In a larger pool the order isn't promised.
- Deep in a chain, while the backlog is full, a call of `spawn` may run other waiting tasks before
  the child, even first tasks. They're counted as popped.
- A task from the backlog is counted as popped or stolen, once it has reached a deque.
- A cancel or a deadline never cuts a batch short. The helper threads stop once they're idle, and
  the calling thread runs any later batches alone, so a driver should test `tasks.is_canceled()`.
- A report counts a task as stolen only if the thief ran it at once. The rest of the loot is counted
  as moved, and each of those tasks is then popped or stolen again.
- The demo exits with 1 if `--verify` finds a difference, and with 2 for a bad argument. Running out
  of memory isn't one, and exits with 102. Its timings leave out the verifying, and count moving the
  stars as part of the forces.
