// Keeping a long chain of tasks off the stack.
//
// A chain is made of *links*, each of which spawns the next and perhaps some side tasks. If the
// deque stays full, every link runs on the spot, inside its parent, until the stack runs out. The
// stack only unwinds once a link gets to wait somewhere, and nothing says which child is one.
// So when the deque refuses a child whose depth would be over `Tuning.nesting`:
//
// 1. The child goes to the backlog. While that has room, this is all that happens, and nothing
//    nests any deeper.
// 2. If the backlog is full too, the child has to run on the spot. But the worker then makes room
//    in the deque just before one of that task's own children, in the hope that it's the link. Each
//    generation tries the next child in turn, so a *round* of `Tuning.turns` generations tries them
//    all. If room were made for every child, the link would be run to make way for its younger
//    siblings.
// 3. A round may not help, as when those siblings push the link out of the deque again. The chain
//    then stays on the stack, and the worker only tries again now and then.

part of worker

// A generation that tries for room takes about three times the stack of one that doesn't. So only
// the first of every this many rounds does, and a chain that can't be helped gets much further.
const rounds_per_try = 8

// A task that's run to make room is on top of a chain that it doesn't descend from. Without a limit
// to those, the stack could grow far deeper than the job has generations.
const most_runs_for_room = 8

// Finds a child a place to wait, or runs it by `run_deep`, or else gives it back to be run.
//
// Careful: this is on the stack for each generation that tries for room. Splitting it, even with
// `inline`, made its frame larger.
fn Worker.place(edit self, job: J, take held: Held<J.Task>, parent_depth: Size) -> Held<J.Task>? {
  refused = try @offer(held)
  if parent_depth < @tuning.nesting { return refused }

  child = try @shelve(refused)
  if not @should_make_room(parent_depth + 1) { return child }
  @report.run_inline += 1

  // allow(may-not-terminate): as in `run`.
  @run_deep(job, child, parent_depth + 1)
  none
}

// Moves a task to the backlog, or gives it back if that's full.
fn Worker.shelve(self, take held: Held<J.Task>) -> Held<J.Task>? {
  claim Backlog<J.Task>.stock.calls.size == 1
  claim before Backlog<J.Task>.stock(tasks) { identical(tasks, [held.task]) }
  claim after Backlog<J.Task>.stock(_) returned count { count == 0 or Worker.announce_stock called }
  claim holds(result, if Backlog<J.Task>.stock returned 0 { some(held.task) } else { none })

  Held { task } = take held
  if Backlog<J.Task>.stock([task]) == 0 { return Held { task } }
  @announce_stock()
  none
}

inline fn Worker.should_make_room(self, depth: Size) -> Bool {
  round = (depth - @tuning.nesting - 1) / @tuning.turns
  round % rounds_per_try == 0
}

// This is `run`, but it also makes room for the child whose turn it is.
inline fn Worker.run_deep(edit self, job: J, take held: Held<J.Task>, depth: Size) {
  Held { task } = take held
  turns = @tuning.turns
  var spawned = 0

  // allow(may-not-terminate): as in `run`.
  job.run(@index, task, child => {
    if spawned % turns == depth % turns { @make_room(job) }
    spawned += 1
    @spawn(job, Held { task: child }, depth)
  })
}

// If the deque is full, this moves its tasks to the backlog, so that a chain's next link can wait
// in the deque while the stack unwinds.
//
// If they don't fit, it runs them and their children, but only until the newer half has gone. Those
// are probably the chain's own side tasks, while the older ones may be other chains.
fn Worker.make_room(edit self, job: J) {
  // A thief may have made room already, and not signaled yet.
  @was_full = false
  if Deques<J.Task>.size(@index) < @capacity { return }

  kept = @count_tasks_to_keep()
  @rooms_being_made += 1
  while take @pop() is some(held) {
    refused = @shelve(held) else continue
    if Deques<J.Task>.size(@index) < kept {
      Held { .. } = take @offer(refused) else break
      panic("a deque had no room for the task that it had just given up")
    }

    @report.popped += 1

    // allow(may-not-terminate): only `most_runs_for_room` calls at a time get here.
    @run(job, refused, 0)
  }

  @rooms_being_made -= 1
}

// How many of a full deque's tasks `make_room` would leave waiting, rather than run them.
fn Worker.count_tasks_to_keep(self) -> Size {
  if @rooms_being_made == 0 { return (@capacity - 1) / 2 }

  // A task that's run for room may be a chain too. It only frees the newest place, which holds one
  // of its own descendants, so that the waiting chains don't pile up on the stack.
  if @rooms_being_made < most_runs_for_room { @capacity - 1 } else { @capacity }
}
