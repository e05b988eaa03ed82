// The one thing that all workers share: which batch is under way, and how many are working on it.
//
// Tasks aren't counted here, since a shared count would be touched twice for each of them. Instead
// a worker joins the batch before it takes any task, and leaves only when its hands and its deque
// are empty. Nobody else adds to that deque, so when the last worker leaves, no task remains.

// What happened in a batch. Each task is counted in exactly one of the first three fields.
pub data Report {
  popped: Int = 0,  // tasks that a worker took from its own deque
  stolen: Int = 0,  // tasks that a thief ran straight from its loot, which is one for each theft
  run_inline: Int = 0,  // tasks that found their deque full
  moved: Int = 0,  // the rest of the loot, which went to the thief's deque to wait again
}

pub fn Report.tasks_run(self) -> Int { @popped + @stolen + @run_inline }

pub fn Report.add(edit self, other: Report) {
  @popped += other.popped
  @stolen += other.stolen
  @run_inline += other.run_inline
  @moved += other.moved
}

pub port Board<Job: Copy + Owned> {
  // Begins a batch, which the caller has then joined.
  open(take job: Frozen<Job>)

  // Joins the batch and returns its job, or returns none if no batch is under way.
  join() -> Frozen<Job>?

  // Leaves the batch, and returns true if that finished it.
  leave(report: Report) -> Bool

  // The report on the latest batch, which is complete once that has finished.
  report() -> Report

  // A number that changes whenever a resting worker should look again, or none once the pool is
  // closed. A worker reads it before it looks for tasks, so it can't miss what comes afterward.
  news() -> u64?

  announce_tasks()
  close()
}

pub locked type LockedBoard<Job: Copy + Owned> {
  job: Frozen<Job>? = none,
  joined: Size = 0,
  total: Report = Report {},
  edition: u64 = 0,
  is_closed: Bool = false,
}
  claim (@job is none) == (@joined == 0)

pub fn LockedBoard.new() -> LockedBoard<Job> { LockedBoard {} }

pub LockedBoard<Job> is Board<Job> {
  fn open(edit self, take job: Frozen<Job>) {
    claim @joined == 1 and @edition != old @edition

    if @joined > 0 { panic("a batch began before the last one had finished") }
    @job = job
    @joined = 1
    @total = Report {}
    @edition +%= 1
  }

  fn join(edit self) -> Frozen<Job>? {
    claim (result is none) == (old @joined == 0)
    claim @joined == if result is none { 0 } else { old @joined + 1 }

    if @job is not none { @joined += 1 }
    @job
  }

  fn leave(edit self, report: Report) -> Bool {
    claim @joined == old @joined - 1 and result == (@joined == 0)
    claim if result { @edition != old @edition }

    @total.add(report)
    @joined -= 1
    if @joined > 0 { return false }
    @job = none
    @edition +%= 1
    true
  }

  fn report(self) -> Report { @total }

  fn news(self) -> u64? {
    if @is_closed { none } else { @edition }
  }

  fn announce_tasks(edit self) {
    claim @joined == old @joined and @edition != old @edition

    @edition +%= 1
  }

  fn close(edit self) {
    claim @joined == old @joined

    @is_closed = true
  }
}
