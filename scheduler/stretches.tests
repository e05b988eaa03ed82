with Stretches = List.filled_by(2, _ => LockedStretch.new())

test "the owner takes the first piece, and a thief the later half" {
  expect Stretches.assign(0, Span { start: 3, end: 9 }) == :quietly
  expect Stretches.pop(0) == 3 and Stretches.pop(1) is none
  expect Stretches.steal_half(0) == Span { start: 6, end: 9 }
  expect Stretches.pop(0) == 4
  expect Stretches.steal_half(0) == Span { start: 5, end: 6 }
  expect Stretches.pop(0) is none
}

test "the owner learns, just once, that a thief has found nothing" {
  expect Stretches.steal_half(0).size() == 0
  expect Stretches.assign(0, Span { end: 1 }) == :awaited
  expect Stretches.steal_half(0) == Span { end: 1 }
  expect Stretches.assign(0, Span { end: 1 }) == :quietly
}
