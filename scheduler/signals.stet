// Counts of events, which a worker can read without a lock to learn that something has changed.
//
// The whole process shares them, and they only rise. So a new count is just a reason to look again
// at the locked state, and an unchanged one means that there's no need to.

import serving

pub type Signal =
  | news    // There may be tasks to take, or the pool may have closed.
  | finish  // A batch has finished.
  | stock   // Tasks have been added to the backlog.
  | room    // A thief may have made room in a full deque.

const counters = serving.Counters.new(Signal.all.size)

fn Signal.id(self) -> Int { counters.id(Int(self)) }

claim every a: Signal, b: Signal { a == b or a.id() != b.id() }

pub inline fn Signal.count(self) -> Int {
  claim ProcessCounters.count(@id()) returned result

  ProcessCounters.count(@id())
}

// Call this after making the change, so that whoever sees the new count will find it.
pub fn Signal.raise(self) {
  // It adds one, which stays after the thread has ended.
  claim ProcessCounters.take(@id(), 1) returned true and ProcessCounters.take.calls.size == 1
  claim after ProcessCounters.take(_, _, _) returned _ { ProcessCounters.keep(@id(), 1) called }
  claim never uses ProcessCounters.give

  id = @id()
  if not ProcessCounters.take(id, 1, Int.max_value()) { panic("the process is out of counters") }
  ProcessCounters.keep(id, 1)
}
