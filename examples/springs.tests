import system { FakeLog, FakeStdout }

test "it prints the energies that a plain loop gives in the same order" {
  set_time_limit(120s)
  var stdout = FakeStdout.new()
  with Console = edit stdout, Log = FakeLog.new() { main() }
  expect stdout.out.utf8_lossy() == "0.8143241147434629\n0.806588825221272\n0.7995693029097256\n"
}
