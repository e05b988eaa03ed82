# Notes

## Open questions
- **What is a batch?** The spec doesn't say whether several can be under way at once. Here a pool
  runs one at a time. A task can add children to its batch, but can't start a batch or wait for one.

## Rules that must always hold
1. Every task runs exactly once, whether it's popped, stolen or run on the spot.
2. Waiting on a batch returns only when all of its tasks and their children have finished.
3. Workers that rob each other never deadlock, and a batch whose tasks end always returns.
4. A deque never holds more than its capacity, and a thief takes half of what's waiting in it.
5. No thread rests while tasks are waiting that it could steal.
6. The scheduler allocates nothing after startup.
7. The forces match a single-threaded run exactly, bit for bit.
