// Finding the next task: in the worker's own deque, then in the backlog, and then in the others'.

part of worker

fn Worker.run_all_in_reach(edit self, job: J) {
  while take @find_task() is some(held) { @run_outermost(job, held) }
}

inline fn Worker.find_task(edit self) -> Held<J.Task>? {
  // It only takes others' tasks when it has none of its own, so that its deque has room for them.
  claim before Worker.draw(_) { has_found_deque_empty<J>() }
  claim before Worker.steal(_) {
    has_found_deque_empty<J>() and last Worker.draw returned false
  }

  // It only gives up if it has found the backlog and the other deques empty too.
  claim if result is none {
    has_found_deque_empty<J>() and last Worker.draw returned false and Worker<J>.steal returned none
  }

  loop {
    if take @pop() is some(held) {
      @report.popped += 1
      return held
    }

    if not @draw() { break }
  }

  held = try @steal()
  @report.stolen += 1
  held
}

fn Worker.pop(edit self) -> Held<J.Task>? {
  claim Deques<J.Task>.pop.calls.size + Deques<J.Task>.pop_oldest.calls.size == 1
  claim every Deques<J.Task>.pop(owner) returned task { owner == @index and holds(result, task) }
  claim every Deques<J.Task>.pop_oldest(owner) returned task {
    owner == @index and holds(result, task)
  }

  claim not @was_full

  @was_full = false
  task = if @should_fill() { Deques<J.Task>.pop_oldest(@index) } else { Deques<J.Task>.pop(@index) }
  Held { task: try task }
}

// It only fills its deque on purpose while the backlog is empty, and so has room for a chain. A
// worker that's alone always takes its newest task, as does one that's making room.
fn Worker.should_fill(self) -> Bool {
  @report.popped >= @tuning.pops_before_filling
    and @pool_size > 1
    and @rooms_being_made == 0
    and @has_drained_backlog()
}

fn Worker.has_drained_backlog(self) -> Bool { Signal.stock.count() == @drained_stock }

// Refills this worker's empty deque from the backlog. Returns false if that's empty too.
fn Worker.draw(edit self) -> Bool {
  // It only skips the backlog if nothing has been stocked since it last found that empty.
  claim Backlog<J.Task>.draw called
    or (last Signal.count(:stock) returned count and count == old @drained_stock)
  claim @drained_stock == old @drained_stock
    or (not result
      and Backlog<J.Task>.draw called
      and last Signal.count(:stock) returned count
      and count == @drained_stock)
  claim before Signal.count(signal) { signal == :stock and Backlog<J.Task>.draw never called }

  // Whatever it draws goes to its own deque.
  claim Backlog<J.Task>.draw.calls.size <= 1 and Deques<J.Task>.unload.calls.size == Int(result)
  claim every Backlog<J.Task>.draw(drawn) returned _ { result == (drawn.size > 0) }
  claim before Deques<J.Task>.unload(owner, loot) {
    owner == old @index and any Backlog<J.Task>.draw(drawn) returned _ { identical(drawn, loot) }
  }

  claim after Deques<J.Task>.unload(_, _) returned :awaited { has_announced_news() }

  if @has_drained_backlog() { return false }
  stock = Signal.stock.count()
  Backlog<J.Task>.draw(edit @loot)
  if @loot.size == 0 {
    @drained_stock = stock
    return false
  }

  @bell.wake_thieves(Deques<J.Task>.unload(@index, edit @loot))
  true
}

// Tries each other worker once, from a random start so that thieves spread out. It returns one task
// of the loot and puts the rest in its own deque, which has to be empty. If it put them all there,
// thieves could pass a task back and forth without anyone running it.
fn Worker.steal(edit self) -> Held<J.Task>? {
  // It only gives up once it has tried everyone.
  claim if result is none {
    every other in 0..@pool_size { other == @index or Deques<J.Task>.steal_half(other) called }
  }

  // It stops at the first theft that gets anything. It keeps the newest task, and the rest are
  // moved.
  claim before Deques<J.Task>.steal_half(victim, _) {
    0 <= victim < old @pool_size
      and victim != old @index
      and every Deques<J.Task>.steal_half(_, taken) returned _ { taken.size == 0 }
  }

  claim if result is none {
    Deques<J.Task>.unload never called and @report == old @report
  }

  claim if result is not none {
    any Deques<J.Task>.steal_half(_, taken) returned _ { taken.size > 0 }
  }

  claim every Deques<J.Task>.steal_half(_, taken) returned _ {
    if taken.size > 0 {
      holds(result, taken.item(taken.size - 1))
        and Deques<J.Task>.unload.calls.size == Int(taken.size > 1)
        and @report.moved == old @report.moved + taken.size - 1
    }
  }

  claim before Deques<J.Task>.unload(owner, rest) {
    owner == old @index
      and any Deques<J.Task>.steal_half(_, taken) returned _ {
        rest.size == taken.size - 1 and rest.matches(0, taken, 0, rest.size)
      }
  }

  claim after Deques<J.Task>.unload(_, _) returned :awaited { has_announced_news() }

  // If it got as much as a full deque gives, it tells the victim that there may be room.
  claim after Deques<J.Task>.steal_half(_, taken) returned _ {
    taken.size < @capacity - @capacity / 2 or Signal.raise(:room) called
  }

  start = @victims.below(@pool_size)
  for offset in 0..@pool_size {
    invariant every other in 0..@pool_size {
      if start <= other < start + offset or other < start + offset - @pool_size {
        other == @index or Deques<J.Task>.steal_half(other) called
      }
    }

    victim = (start + offset) % @pool_size
    if victim == @index { continue }
    Deques<J.Task>.steal_half(victim, edit @loot)
    if @loot.size == @loot.capacity() { Signal.room.raise() }
    task = @loot.pop() else continue
    if @loot.size > 0 {
      @report.moved += @loot.size
      @bell.wake_thieves(Deques<J.Task>.unload(@index, edit @loot))
    }

    return Held { task }
  }

  none
}

spec fn has_found_deque_empty<J: Job>() -> Bool {
  Worker<J>.pop returned none and after Worker.draw(_) returned true { Worker<J>.pop returned none }
}
