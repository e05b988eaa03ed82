// The pieces of a sweep that are waiting, as one stretch for each worker, behind a lock of its own.
//
// A stretch does for pieces what a deque does for tasks. But it's only two numbers, so it's never
// full, and every piece that hasn't begun stays within a thief's reach.

must only panic explicitly

import ./deques { Stored }
import ./pieces { Count, Span }

// A List of LockedStretches provides this, and `owner` picks one of them.
pub port Stretches {
  // Gives the owner a stretch, which it mustn't have already.
  assign(owner: Int, pieces: Span) -> Stored

  // Removes the first piece, so the owner goes through its stretch in order.
  pop(owner: Int) -> Count?

  // Removes the later half of the pieces, rounded up.
  steal_half(owner: Int) -> Span
}

// The mark and the padding are as in a deque.
pub locked type LockedStretch {
  pub readonly pieces: Span = Span {},
  pub readonly is_awaited: Bool = false,
  padding: [u8; 128] = [0; 128],
}

pub fn LockedStretch.new() -> LockedStretch {
  claim result.pieces.size() == 0

  LockedStretch {}
}

pub LockedStretch is Stretches {
  internal fn assign(edit self, _owner: Int, pieces: Span) -> Stored {
    claim never allocates
    claim old @pieces.size() == 0 and @pieces == pieces
    claim (result is :awaited) == old @is_awaited and not @is_awaited

    if @pieces.size() > 0 {
      panic("a worker was given pieces before it had used up its own")
    }

    @pieces = pieces
    if replace(edit @is_awaited, false) { :awaited } else { :quietly }
  }

  internal fn pop(edit self, _owner: Int) -> Count? {
    claim never allocates
    claim result == if old @pieces.size() > 0 { some(old @pieces.start) } else { none }
    claim @pieces.start == old @pieces.start + Int(result is not none)
    claim @pieces.end == old @pieces.end and @is_awaited == old @is_awaited

    if @pieces.size() == 0 { return none }
    @pieces.start += 1
    @pieces.start - 1
  }

  internal fn steal_half(edit self, _owner: Int) -> Span {
    claim never allocates
    claim @pieces.start == old @pieces.start and @pieces.end == result.start
    claim result.end == old @pieces.end and 0 <= result.size() - @pieces.size() <= 1
    claim @is_awaited == (old @is_awaited or old @pieces.size() == 0)

    if @pieces.size() == 0 { @is_awaited = true }
    (kept, loot) = @pieces.halves()
    @pieces = kept
    loot
  }
}
