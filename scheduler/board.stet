// The one thing that all workers share: which batch is under way, and how many are working on it.
//
// Tasks aren't counted here, since a shared count would be touched twice for each of them. Instead
// a worker joins the batch before it takes any task, and leaves only when its hands and its deque
// are empty. Nobody else adds to that deque once the batch has begun, and the leader finds every
// deque empty before it leaves. Whoever stocks the backlog finds that empty before leaving too. So
// when the last worker leaves, no task remains. models/finishing.stet proves that.

// What happened in a batch. Each task is counted in exactly one of the first three fields.
pub data Report {
  popped: Int = 0,  // tasks that a worker took from its own deque
  stolen: Int = 0,  // tasks that a thief ran straight from its loot, which is one for each theft
  run_inline: Int = 0,  // tasks that found their deque full
  moved: Int = 0,  // the rest of the loot, which went to the thief's deque to wait again
}

pub fn Report.tasks_run(self) -> Int { @popped + @stolen + @run_inline }

spec fn Report.is_sum_of(self, a: Report, b: Report) -> Bool {
  @popped == a.popped + b.popped
    and @stolen == a.stolen + b.stolen
    and @run_inline == a.run_inline + b.run_inline
    and @moved == a.moved + b.moved
}

pub fn Report.add(edit self, other: Report) {
  @popped += other.popped
  @stolen += other.stolen
  @run_inline += other.run_inline
  @moved += other.moved
}

pub type Joining<Job: Copy + Owned> =
  | joined(Frozen<Job>)
  | finished(Report)  // No batch is under way, and this is the report on the latest.
  | closed            // There will be no more batches.

pub port Board<Job: Copy + Owned> {
  // Begins a batch, which the caller has then joined.
  open(take job: Frozen<Job>)

  // Joins the batch, if one is under way.
  join() -> Joining<Job>

  // Leaves the batch, and returns the whole batch's report if that finished it.
  leave(report: Report) -> Report?

  close()
}

pub locked type LockedBoard<Job: Copy + Owned> {
  job: Frozen<Job>? = none,
  pub readonly joined: Size = 0,
  total: Report = Report {},
  pub readonly is_closed: Bool = false,
}
  claim (@job is none) == (@joined == 0)
  claim every method except [close] { @is_closed == old @is_closed }

pub fn LockedBoard.new() -> LockedBoard<Job> {
  claim result.joined == 0 and not result.is_closed

  LockedBoard {}
}

pub LockedBoard<Job> is Board<Job> {
  internal fn open(edit self, take job: Frozen<Job>) {
    claim old @joined == 0 and @joined == 1
    claim identical(@job, some(job)) and @total == Report {}

    if @joined > 0 { panic("a batch began before the last one had finished") }
    @job = job
    @joined = 1
    @total = Report {}
  }

  internal fn join(edit self) -> Joining<Job> {
    claim (result is :joined(_)) == (old @joined > 0)
    claim (result is :closed) == (old @joined == 0 and @is_closed)
    claim if result is :joined(given) { identical(some(given), @job) }
    claim if result is :finished(report) { report == @total }
    claim identical(@job, old @job) and @total == old @total
    claim @joined == if result is :joined(_) { old @joined + 1 } else { 0 }

    job = @job else return if @is_closed { :closed } else { :finished(@total) }
    @joined += 1
    :joined(job)
  }

  internal fn leave(edit self, report: Report) -> Report? {
    claim @joined == old @joined - 1 and (result is not none) == (@joined == 0)
    claim @total.is_sum_of(old @total, report)
    claim if result is some(total) { total == @total } else { identical(@job, old @job) }

    @total.add(report)
    @joined -= 1
    if @joined > 0 { return none }
    @job = none
    @total
  }

  internal fn close(edit self) {
    claim identical(self, LockedBoard { ..old self, is_closed: true })

    @is_closed = true
  }
}
