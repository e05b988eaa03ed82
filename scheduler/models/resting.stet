// Shows that a worker doesn't rest while a task waits, nor the leader once its batch has finished.
//
// Each type is one worker's watch on one real deque, backlog or board. Its methods are the steps of
// that worker and of any number of others, in any order. A change and its announcement are separate
// steps, and `unannounced` counts the changes in between. worker/ and conduct.stet claim that
// each of those is announced, and that a worker counts the news, then looks, and only then rests.

import ../backlog { LockedBacklog }
import ../board { LockedBoard, Report }
import ../deques { LockedDeque }
import ../ring { Capacity, Ring }

// What a worker knows, which starts again each time that it counts the news.
pub type Watch { has_looked: Bool = false, has_news: Bool = false, unannounced: Size = 0 }

// Whether the worker could rest now, with nobody on their way to wake it.
pub fn Watch.could_sleep_on(self) -> Bool { @has_looked and not @has_news and @unannounced == 0 }

fn Watch.count_news(edit self) { (@has_looked, @has_news) = (false, false) }

fn Watch.announce(edit self) {
  @unannounced -= 1
  @has_news = true
}

// Another worker's deque.
pub type DequeWatch { deque: LockedDeque<Int>, pub readonly watch: Watch = Watch {} }
  claim if @watch.could_sleep_on() { @deque.tasks.size == 0 and @deque.is_awaited }

pub type DequeStep = count_news | look | announce | push | deal | unload | pop | pop_oldest | steal

pub fn DequeWatch.new(capacity: Capacity) -> DequeWatch {
  DequeWatch { deque: LockedDeque<Int>.new(capacity) }
}

pub fn DequeWatch.step(edit self, step: DequeStep, tasks: [Int], edit loot: Ring<Int>) {
  match step {
    :count_news => @watch.count_news()
    :look => {
      before = loot.size
      @deque.steal_half(0, edit loot)
      if loot.size == before { @watch.has_looked = true }
    }
    :announce => @watch.announce()
    :push => if @deque.push(0, tasks[0]) is some(:awaited) { @watch.unannounced += 1 }
    :unload => if @deque.unload(0, edit loot) is :awaited { @watch.unannounced += 1 }
    :deal => {
      _ = @deque.deal(0, tasks)
      @watch.unannounced += 1
    }
    :pop => _ = @deque.pop(0)
    :pop_oldest => _ = @deque.pop_oldest(0)
    :steal => @deque.steal_half(0, edit loot)
  }
}

// Stocking takes three steps, which store the tasks, raise `Signal.stock` and announce the news.
pub type BacklogWatch {
  backlog: LockedBacklog<Int>,
  pub readonly watch: Watch = Watch {},
  unraised: Size = 0,
  stock: Size = 0,       // the count of `Signal.stock`
  read_stock: Size = 0,  // what the worker last read of it
  drained_stock: Size = 0,
  has_stocked: Bool = false,  // Whether it has raised that itself, since it last found no tasks.
}
  claim if @watch.could_sleep_on() and @unraised == 0 { @backlog.tasks.is_empty() }

  // When it skips the backlog, that has no tasks but those that another worker is still stocking.
  claim if @drained_stock == @stock {
    not @has_stocked and (@backlog.tasks.is_empty() or @unraised > 0)
  }
  claim @drained_stock <= @read_stock <= @stock

pub type BacklogStep = count_news | read | look | announce | stock | raise | raise_own | draw

pub fn BacklogWatch.new(capacity: Size) -> BacklogWatch {
  BacklogWatch { backlog: LockedBacklog<Int>.new(capacity) }
}

pub fn BacklogWatch.step(edit self, step: BacklogStep, tasks: [Int], edit loot: Ring<Int>) {
  require loot.size == 0

  match step {
    :count_news => @watch.count_news()
    :read => if @stock == @drained_stock { @watch.has_looked = true } else { @read_stock = @stock }
    :look => {
      @backlog.draw(edit loot)
      if loot.size == 0 {
        (@drained_stock, @has_stocked, @watch.has_looked) = (@read_stock, false, true)
      }
    }
    :announce => @watch.announce()
    :stock => if @backlog.stock(tasks) > 0 { @unraised += 1 }
    :raise | :raise_own => {
      @unraised -= 1
      @stock += 1
      @watch.unannounced += 1
      if step is :raise_own { @has_stocked = true }
    }
    :draw => @backlog.draw(edit loot)
  }
}

// The leader looks by leaving a batch that others are still in. Nobody rests while they're in one,
// so it never waits for workers who are all waiting too.
pub type FinishWatch { board: LockedBoard<Int>, pub readonly watch: Watch = Watch {} }
  claim if @watch.could_sleep_on() { @board.joined > 0 }

// A helper looks by asking to join, and finding no batch.
pub type OpeningWatch { board: LockedBoard<Int>, pub readonly watch: Watch = Watch {} }
  claim if @watch.could_sleep_on() { @board.joined == 0 and not @board.is_closed }

pub type BoardStep = count_news | look | announce | open | join | leave | close

pub fn FinishWatch.new() -> FinishWatch { FinishWatch { board: LockedBoard<Int>.new() } }

pub fn FinishWatch.step(edit self, step: BoardStep) {
  match step {
    :count_news => @watch.count_news()
    :look => @watch.has_looked = @board.leave(Report {}) is none
    :announce => @watch.announce()
    :open => @board.open(Frozen.of(0))
    :join => _ = @board.join()
    :leave => if @board.leave(Report {}) is not none { @watch.unannounced += 1 }
    :close => @board.close()
  }
}

pub fn OpeningWatch.new() -> OpeningWatch { OpeningWatch { board: LockedBoard<Int>.new() } }

pub fn OpeningWatch.step(edit self, step: BoardStep) {
  match step {
    :count_news => @watch.count_news()
    :look => @watch.has_looked = @board.join() is :finished(_)
    :announce => @watch.announce()
    :open => {
      @board.open(Frozen.of(0))
      @watch.unannounced += 1
    }
    :join => _ = @board.join()
    :leave => _ = @board.leave(Report {})
    :close => {
      @board.close()
      @watch.unannounced += 1
    }
  }
}
