fn all_items(plan: Plan) -> List<(Int, Int)> {
  List.filled_by(plan.pieces().end, piece => (plan.items_of(piece).start, plan.items_of(piece).end))
}

test "items are cut into pieces in order, and the last may be short" {
  expect all_items(Plan.new(10, 5)) == [(0, 5), (5, 10)]
  expect all_items(Plan.new(10, 3)) == [(0, 3), (3, 6), (6, 9), (9, 10)]
  expect all_items(Plan.new(10, Int.max_value())) == [(0, 10)]
  expect all_items(Plan.new(0, 5)) == []
}

test "the largest count can be cut up too" {
  most = Int.max_value()
  expect Plan.new(most, 1).pieces() == Span { end: most }
  expect all_items(Plan.new(most, most - 1)) == [(0, most - 1), (most - 1, most)]
}

test "a picked size is the smallest that makes at most 10,000 pieces" {
  (count, piece_size, pieces) = each(
    (0, 1, 0),
    (1, 1, 1),
    (10_000, 1, 10_000),
    (10_001, 2, 5001),
    (20_000, 2, 10_000),
    (20_001, 3, 6667),
    (Int.max_value(), 922_337_203_685_478, 10_000),
  )

  expect pick_size(count) == piece_size
  expect Plan.new(count, piece_size).pieces().size() == pieces
}

expect Span { start: 2, end: 7 }.halves() == (Span { start: 2, end: 4 }, Span { start: 4, end: 7 })

expect Plan.new(-1, 5) fails :negative_count
expect Plan.new(0, 0) fails :piece_size_under_one
expect Plan.new(5, Int.min_value()) fails :piece_size_under_one
