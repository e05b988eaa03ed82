// Resting while there's nothing to do, until the bell brings news.

part of worker

// Waits for news, and returns false if the thread is canceled first.
fn Worker.rest(self, seen: Int) -> Bool {
  // A count that was taken any later could hide news that came during the search.
  claim Worker.has_news called
  claim before Worker<J>.has_news(_, given) { given == seen }

  @bell.wait_until(() => @has_news(seen))
}

fn Worker.has_news(self, seen: Int) -> Bool {
  claim last Worker.count_news returned count and result == (count != seen)

  @count_news() != seen
}

// Only the leader needs to hear that a batch has finished.
fn Worker.count_news(self) -> Int {
  claim last Signal.count(:news) returned news
    and if @index == 0 {
      last Signal.count(:finish) returned finishes and result == news +% finishes
    } else {
      result == news
    }

  news = Signal.news.count()
  if @index == 0 { news +% Signal.finish.count() } else { news }
}
