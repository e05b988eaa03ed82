// The one way to wake a pool's threads. Each has a copy of the bell, and waits on it to rest.

import tasks
import ./deques { Stored }
import ./signals { Signal }

pub type Bell {
  notify: tasks.Notify,

  // With this, a bell is passed by its address. Otherwise `Worker.place` keeps a copy while it
  // raises a signal, and its larger frame leaves less of the stack for a deep chain.
  padding: [Int; 4] = [0; 4],
}

pub fn Bell.new() -> Bell { Bell { notify: tasks.Notify.new() } }

pub fn Bell.announce(self, signal: Signal) {
  claim Signal.raise(signal) called
  claim after Signal.raise(_) returned _ { Bell.ring called }

  signal.raise()
  @ring()
}

// A claim can't name `wake_all` itself.
fn Bell.ring(self) { @notify.wake_all() }

// Call this after storing tasks or pieces, in case a thief had looked there in vain.
pub fn Bell.wake_thieves(self, stored: Stored) {
  if stored is :awaited { @announce(:news) }
}

// Returns false if the thread is canceled first.
pub fn Bell.wait_until(self, has_news: fn() -> Bool) -> Bool {
  @notify.wait_until(forever, has_news)
}

pub spec fn has_announced_news() -> Bool { Bell.announce(signal: :news) called }
