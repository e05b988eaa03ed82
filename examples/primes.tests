import system { FakeLog, FakeStdout }

test "it finds the 9,592 primes below 100,000" {
  var stdout = FakeStdout.new()
  with Console = edit stdout, Log = FakeLog.new() { main() }
  expect stdout.out.utf8_lossy() == "9592 primes\n"
}
