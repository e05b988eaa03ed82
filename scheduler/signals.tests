import cores

test "a signal counts each raise, even by a thread that has ended, and leaves the others alone" {
  signal = each(Signal.all)
  before = Signal.all.map(other => other.count())
  cores.each(3, _ => signal.raise())
  for i, other in Signal.all { expect other.count() == before[i] + 3 * Int(other == signal) }
}
