// What a batch's tasks have in common: the data that they all read, and the code that runs one.
pub trait Job: Copy + Owned {
  // Describes one task, such as a range of stars. It's plain, so a deque can hold it in place.
  type Task: Plain

  // Runs one task on the thread whose number is `worker`. It hands over its results through a
  // locked port, and adds children to the batch with `spawn`.
  //
  // Careful: if the deque is full, the child runs inside the call of `spawn`, on the same stack.
  // So keep a task within 40,000 bytes, and the local data of this call within 100,000.
  // Deep in a chain, while the backlog is full, other waiting tasks may run there too.
  // allow(may-not-terminate): that nests at most a few times as deep as the job's generations.
  concurrent nonblocking run(self, worker: Int, task: Self.Task, spawn: fn(Self.Task))
}

// A job that can also be swept, which works out each of a range of items and totals their shares.
pub trait SweepJob: Job {
  type Result: Plain
  type Share: Plain

  // Works out one item on the thread whose number is `worker`.
  concurrent nonblocking work_out(self, worker: Int, item: Int) -> (Self.Result, Self.Share)

  // This needn't be associative or commutative, since the order of combining is fixed.
  concurrent nonblocking combine(self, earlier: Self.Share, later: Self.Share) -> Self.Share
}
