// Counts primes. Most numbers are ruled out at once, but a large prime takes many divisions.

import cores
import stealing { Driver, Job, Options, Report }

// Tasks hand over their results through a locked port.
locked port Found = Tally { add, total }

type Tally { count: Int = 0 }
fn Tally.add(edit self, count: Int) { @count += count }
fn Tally.total(self) -> Int { @count }

// A task is any plain value, and a job holds what all of a batch's tasks read.
data Range { start: Int, end: Int }
type Search { grain: Int }

Search is Job {
  Task = Range

  fn run(self, _worker: Int, range: Range, spawn: fn(Range)) {
    if range.end - range.start > @grain {
      middle = (range.start + range.end) / 2
      spawn(Range { start: range.start, end: middle })
      spawn(Range { start: middle, end: range.end })
    } else {
      var count = 0
      for n in range.start..range.end { count += Int(is_prime(n)) }
      Found.add(count)
    }
  }
}

fn is_prime(n: Int) -> Bool {
  for divisor in 2..=n.isqrt() {
    if n % divisor == 0 { return false }
  }

  n >= 2
}

// A driver runs as many batches as it likes, on the same threads.
type CountPrimes { below: Int }

CountPrimes is Driver {
  Job = Search
  Result = Int

  fn drive(self, run_batch: fn(Frozen<Search>, [Range]) -> Report) -> Int {
    _ = run_batch(Frozen.of(Search { grain: 1000 }), [Range { start: 0, end: @below }])
    Found.total()
  }
}

fn main() {
  with Found = Tally {} {
    count = stealing.with_pool(Options { workers: cores.count() }, CountPrimes { below: 100_000 })
    Console.print("{count} primes")
  }
}
