// How a sweep's items are cut into pieces, and its pieces into the parts that are totaled.

must not panic

// This isn't a Size, since a sweep without a list may have more items than memory could hold.
pub type Count = Int where it >= 0

// A run of items or of pieces, which stops short of `end`.
pub data Span { start: Count = 0, end: Count = 0 } where start <= end

pub fn Span.size(self) -> Count { @end - @start }
pub fn Span.has(self, number: Int) -> Bool { @start <= number < @end }

pub fn Span.halves(self) -> (Span, Span) {
  // Nothing is left out or shared, and the earlier part has half, rounded down.
  claim result.0.start == @start and result.0.end == result.1.start and result.1.end == @end
  claim 0 <= result.1.size() - result.0.size() <= 1

  middle = @start + @size() / 2
  (Span { start: @start, end: middle }, Span { start: middle, end: @end })
}

// Even the longest run is down to single pieces after this many halvings.
pub const most_halvings = 63

// How many halvings it takes to get from all of the pieces to a run that has several.
pub type Level = Size where it < most_halvings

// That's enough to keep the largest pool busy, and few enough to cost little.
const most_picked_pieces = 10_000

// The size decides the order of combining, so it mustn't depend on the pool. A negative count is
// left for the plan to refuse.
pub fn pick_size(count: Int) -> Int {
  // It's the smallest size that makes no more than 10,000 pieces.
  claim result >= 1 and count <= 10_000 * result
  claim result == 1 or count > 10_000 * (result - 1)

  if count <= most_picked_pieces { 1 } else { count.ceil_div(most_picked_pieces) }
}

// Why a sweep wasn't run.
pub type Refusal = negative_count | piece_size_under_one | list_of_another_length

pub type Plan {
  pub readonly count: Count,
  pub readonly piece_size: Count,
  pub readonly keeps_results: Bool,
} where piece_size >= 1

// `places` is the length of the list for the results, if there is one.
pub fn Plan.new(count: Int, piece_size: Int, places: Size? = none) -> Plan fails Refusal {
  claim fails == (count < 0 or piece_size < 1 or (places is some(length) and length != count))
  claim if succeeds { result.count == count and result.piece_size == piece_size }
  claim if succeeds { result.keeps_results == (places is not none) }

  if count < 0 { fail :negative_count }
  if piece_size < 1 { fail :piece_size_under_one }
  if places is some(length) and length != count { fail :list_of_another_length }
  Plan { count, piece_size, keeps_results: places is not none }
}

pub fn Plan.pieces(self) -> Span {
  // There are just enough to hold the items.
  claim result.start == 0
  claim (result.end - 1) * @piece_size < @count <= result.end * @piece_size

  Span { end: @count.ceil_div(@piece_size) }
}

pub fn Plan.items_of(self, piece: Count) -> Span {
  require piece * @piece_size < @count
  claim result.size() >= 1
  claim every item in 0..@count { result.has(item) == (item / @piece_size == piece) }
  claim result.end <= @count

  start = piece * @piece_size
  Span { start, end: start + min(@piece_size, @count - start) }
}
