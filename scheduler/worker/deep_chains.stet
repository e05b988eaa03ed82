// Keeping a long chain of tasks off the stack.

part of worker

// A task that's run to make room is on top of a chain that it doesn't descend from. Without a limit
// to those, the stack could grow far deeper than the job has generations.
const most_runs_for_room = 8

// Finds a child a place to wait, or runs it by `run_deep`, or else gives it back to be run. `depth`
// is the parent's.
fn Worker.place(edit self, job: J, take held: Held<J.Task>, depth: Size) -> Held<J.Task>? {
  refused = try @offer(held)
  if depth < @tuning.nesting { return refused }

  // Deep in a chain, any child may be the next link, so none of them runs on the spot while the
  // backlog has room.
  child = try @shelve(refused)
  if not @should_make_room(depth + 1) { return child }
  @report.run_inline += 1

  // allow(may-not-terminate): as in `run`.
  @run_deep(job, child, depth + 1)
  none
}

// Moves a task to the backlog, or gives it back if that's full.
fn Worker.shelve(self, take held: Held<J.Task>) -> Held<J.Task>? {
  claim Backlog<J.Task>.stock.calls.size == 1
  claim before Backlog<J.Task>.stock(tasks) { identical(tasks, [held.task]) }
  claim after Backlog<J.Task>.stock(_) returned count { count == 0 or Worker.announce_stock called }
  claim holds(result, if Backlog<J.Task>.stock returned 0 { some(held.task) } else { none })

  Held { task } = take held
  if Backlog<J.Task>.stock([task]) == 0 { return Held { task } }
  @announce_stock()
  none
}

// `run_deep` takes about three times the stack that `run` does. So if a round of turns hasn't
// helped, the worker skips seven before it tries again.
inline fn Worker.should_make_room(self, depth: Size) -> Bool {
  (depth - @tuning.nesting - 1) / @tuning.turns % 8 == 0
}

// Runs a task, and makes room for one of its children.
//
// While the backlog is full, a chain only leaves the stack if its next link finds room in the
// deque, and nothing says which child that is. So each generation tries the next child in turn. If
// room were made for them all, the link would be run to make way for its younger siblings.
inline fn Worker.run_deep(edit self, job: J, take held: Held<J.Task>, depth: Size) {
  Held { task } = take held
  turns = @tuning.turns
  var spawned = 0

  // allow(may-not-terminate): as in `run`.
  job.run(@index, task, child => {
    if spawned % turns == depth % turns { @make_room(job) }
    spawned += 1
    @spawn(job, Held { task: child }, depth)
  })
}

// If the deque is full, this moves its tasks to the backlog, so that a chain's next link can wait
// in the deque while the stack unwinds.
//
// If they don't fit, it runs them and their children, but only until the newer half has gone. Those
// are probably the chain's own side tasks, while the older ones may be other chains.
fn Worker.make_room(edit self, job: J) {
  // A thief may have made room already, and not signaled yet.
  @was_full = false
  if Deques<J.Task>.size(@index) < @capacity { return }

  kept = @count_tasks_to_keep()
  @rooms_being_made += 1
  while take @pop() is some(held) {
    refused = @shelve(held) else continue
    if Deques<J.Task>.size(@index) < kept {
      Held { .. } = take @offer(refused) else break
      panic("a deque had no room for the task that it had just given up")
    }

    @report.popped += 1

    // allow(may-not-terminate): only `most_runs_for_room` calls at a time get here.
    @run(job, refused, 0)
  }

  @rooms_being_made -= 1
}

// How many of a full deque's tasks `make_room` would leave waiting, rather than run them.
fn Worker.count_tasks_to_keep(self) -> Size {
  if @rooms_being_made == 0 { return (@capacity - 1) / 2 }

  // A task that's run for room may be a chain too. It only frees the newest place, which holds one
  // of its own descendants, so that the waiting chains don't pile up on the stack.
  if @rooms_being_made < most_runs_for_room { @capacity - 1 } else { @capacity }
}
