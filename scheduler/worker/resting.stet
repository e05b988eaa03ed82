// Resting while there's nothing to do, and waking the others when there is.

part of worker

// Waits for news, and returns false if the thread is canceled first.
fn Worker.rest(self, seen: Int) -> Bool {
  // A count that was taken any later could hide news that came during the search.
  claim Worker.has_news called
  claim before Worker<J>.has_news(_, given) { given == seen }

  @bell.wait_until(forever, () => @has_news(seen))
}

fn Worker.has_news(self, seen: Int) -> Bool {
  claim last Worker.count_news returned count and result == (count != seen)

  @count_news() != seen
}

// Only the leader needs to hear that a batch has finished.
fn Worker.count_news(self) -> Int {
  claim last Signal.count(:news) returned news
    and if @index == 0 {
      last Signal.count(:finish) returned finishes and result == news +% finishes
    } else {
      result == news
    }

  news = Signal.news.count()
  if @index == 0 { news +% Signal.finish.count() } else { news }
}

fn Worker.announce(self, signal: Signal) {
  claim Signal.raise(signal) called
  claim after Signal.raise(_) returned _ { Worker.ring_bell called }

  signal.raise()
  @ring_bell()
}

// A claim can't name `wake_all` itself.
fn Worker.ring_bell(self) { @bell.wake_all() }

fn Worker.announce_stock(self) {
  // A worker that it wakes has to see the new count, or it would skip the backlog.
  claim Worker<J>.announce(signal: :news) called
  claim before Worker.announce(_, _) { Signal.raise(:stock) returned _ }

  Signal.stock.raise()
  @announce(:news)
}

fn Worker.wake_thieves(self, stored: Stored) {
  if stored is :awaited { @announce(:news) }
}

spec fn has_announced<J: Job>() -> Bool { Worker<J>.announce(signal: :news) called }
