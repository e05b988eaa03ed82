// Leading a batch, which worker 0 does, and helping with it, which the others do.

part of worker

// Runs a batch, and returns once all of its tasks and their children have finished. Each time that
// a worker joins a batch, it also calls `run_pieces`, to do all that it can of a sweep.
pub fn Worker.lead(
  edit self,
  job: Frozen<J>,
  roots: [J.Task],
  run_pieces: fn(J) -> Report = no_pieces,
) -> Report {
  // The backlog is stocked before the batch opens, or a helper's chain could take the roots' room.
  dealt = @deal(roots)
  stocked = @stock(roots[dealt..])
  Board<J>.open(job)
  @bell.announce(:news)
  var seen = @count_news()
  @hand_out(job.value, roots[dealt + stocked..])

  loop {
    @report.add(run_pieces(job.value))
    @run_all_in_reach(job.value)
    if Board<J>.leave(@take_report()) is some(report) { return report }

    // A cancel ends the rest at once, but mustn't end the batch, so a canceled leader spins.
    if not @rest(seen) {
      while not @has_news(seen) {}
    }

    seen = @count_news()
    match Board<J>.join() {
      :joined(_) => {}
      :finished(report) => return report
      :closed => panic("the pool closed during a batch")
    }
  }
}

pub fn no_pieces<J: Job>(_job: J) -> Report { Report {} }

// Gives each deque an equal run of the roots, so that the workers needn't begin by stealing.
// Returns how many of them fitted.
fn Worker.deal(self, roots: [J.Task]) -> Size {
  // Each deque is offered the roots that come next after those that have been taken.
  claim result == count_dealt<J>() and result <= roots.size
  claim before Deques<J.Task>.deal(owner, share) {
    0 <= owner < @pool_size and is_run_of(share, roots, count_dealt<J>())
  }

  share = roots.size.ceil_div(@pool_size)
  var dealt: Size = 0
  for owner in 0..@pool_size {
    if dealt == roots.size { break }
    dealt += Deques<J.Task>.deal(owner, roots[dealt..].first_items(share))
  }

  dealt
}

// Puts the rest of a long list in the backlog. While that's full, the leader spawns them itself.
fn Worker.hand_out(edit self, job: J, roots: [J.Task]) {
  var done: Size = 0
  while done < roots.size {
    done += @stock(roots[done..])
    own = roots[done..].first_items(@capacity)
    for root in own { @spawn_root(job, root) }
    done += own.size
  }
}

internal fn Worker.spawn_root(edit self, job: J, root: J.Task) {
  @spawn(job, Held { task: root }, 0)
}

// Adds roots to the backlog, and returns how many of them fitted. A worker that's alone has nobody
// to share them with, and keeps the room for its chains.
fn Worker.stock(self, tasks: [J.Task]) -> Size {
  claim if @pool_size > 1 {
    Backlog<J.Task>.stock.calls.size == 1
      and last Backlog<J.Task>.stock returned count
      and count == result
  } else {
    Backlog<J.Task>.stock never called and result == 0
  }

  claim before Backlog<J.Task>.stock(given) { identical(given, tasks) }
  claim after Backlog<J.Task>.stock(_) returned count { count == 0 or Worker.announce_stock called }

  if @pool_size == 1 { return 0 }
  count = Backlog<J.Task>.stock(tasks)
  if count > 0 { @announce_stock() }
  count
}

fn Worker.announce_stock(self) {
  // A worker that it wakes has to see the new count, or it would skip the backlog.
  claim has_announced_news()
  claim before Bell.announce(_, _) { Signal.raise(:stock) returned _ }

  Signal.stock.raise()
  @bell.announce(:news)
}

// Tells the helpers that there will be no more batches.
pub fn Worker.dismiss_helpers(self) {
  claim Board<J>.close called
  claim after Board<J>.close() returned _ { has_announced_news() }

  Board<J>.close()
  @bell.announce(:news)
}

// Helps with each batch, until the pool is closed or the thread is canceled. It has no tasks when
// it rests, so it can stop there without losing any.
pub fn Worker.help(edit self, run_pieces: fn(J) -> Report = no_pieces) {
  loop {
    // This is read before looking for tasks, so that none that come afterward are missed.
    seen = @count_news()

    // The worker lets go of the job before it leaves, so that the driver can then edit the job
    // without a copy.
    has_joined = match Board<J>.join() {
      :joined(job) => {
        @report.add(run_pieces(job.value))
        @run_all_in_reach(job.value)
        true
      }
      :finished(_) => false
      :closed => return
    }

    if has_joined and Board<J>.leave(@take_report()) is not none { @bell.announce(:finish) }
    if not @rest(seen) { return }
  }
}

fn Worker.take_report(edit self) -> Report {
  claim result == old @report and @report == Report {}

  replace(edit @report, Report {})
}

// Whether `part` is the run of `tasks` that begins at `start`.
spec fn is_run_of<Task: Plain>(part: [Task], tasks: [Task], start: Int) -> Bool {
  0 <= start <= tasks.size - part.size
    and every i, task in part { identical(task, tasks[start + i]) }
}

spec fn count_dealt<J: Job>() -> Int { Deques<J.Task>.deal.calls.sum(call => call.result else 0) }
