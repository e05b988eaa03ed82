// Running a task, and spawning its children. A child waits in the deque if there's room, and
// otherwise runs on the spot.
//
// A task's depth is how many generations in a row have run on the spot, counting itself. So it's 0
// for one that has waited anywhere. deep_chains.stet takes over where that would pass the limit.

part of worker

// This is `run` at a depth of 0. It calls the job itself so that it can be inlined, which saves a
// call for each task that has waited in a deque.
internal inline fn Worker.run_outermost(edit self, job: J, take held: Held<J.Task>) {
  Held { task } = take held
  job.run(@index, task, child => @spawn(job, Held { task: child }, 0))
}

internal fn Worker.run(edit self, job: J, take held: Held<J.Task>, depth: Size) {
  Held { task } = take held

  // allow(may-not-terminate): the job's generations and `most_runs_for_room` limit the depth.
  job.run(@index, task, child => @spawn(job, Held { task: child }, depth))
}

// Careful: this is inlined wherever a job spawns, so what it needs is on the stack for every
// generation of a chain. That's why all but the simplest case is left to `place`, in
// deep_chains.stet.
internal inline fn Worker.spawn(edit self, job: J, take held: Held<J.Task>, parent_depth: Size) {
  child = if parent_depth < @tuning.nesting and @is_still_full() {
    held
  } else {
    // allow(may-not-terminate): as in `run`.
    @place(job, held, parent_depth) else return
  }

  @report.run_inline += 1

  // allow(may-not-terminate): as in `run`.
  @run(job, child, parent_depth + 1)
}

// Puts a task in the deque, or gives it back if that's full.
inline fn Worker.offer(edit self, take held: Held<J.Task>) -> Held<J.Task>? {
  claim Deques<J.Task>.push.calls.size <= 1
  claim before Deques<J.Task>.push(owner, task) {
    owner == old @index and identical(task, held.task)
  }

  claim holds(result, if Deques<J.Task>.push returned some(_) { none } else { some(held.task) })

  // It only goes without the lock if it was refused before, and no thief has signaled since.
  claim Deques<J.Task>.push called
    or (old @was_full and last Signal.count(:room) returned count and count == old @seen_room)

  Held { task } = take held
  if not @is_still_full() and @push(task) { none } else { Held { task } }
}

// Only a theft can make room behind the worker's back, so it can tell without the lock.
inline fn Worker.is_still_full(self) -> Bool {
  claim if result {
    @was_full and last Signal.count(:room) returned count and count == @seen_room
  }

  @was_full and Signal.room.count() == @seen_room
}

// Returns false if the deque is full.
fn Worker.push(edit self, task: J.Task) -> Bool {
  claim after Deques<J.Task>.push(_, _) returned some(:awaited) { has_announced_news() }

  // What it remembers is a refusal, and a count from before that.
  claim @was_full == Deques<J.Task>.push returned none
  claim @seen_room == old @seen_room
    or (last Signal.count(:room) returned count and count == @seen_room)
  claim before Signal.count(_) { Deques<J.Task>.push never called }

  if @was_full { @seen_room = Signal.room.count() }
  stored = Deques<J.Task>.push(@index, task)
  @was_full = stored is none
  if stored is some(how) { @bell.wake_thieves(how) }
  not @was_full
}
