import system { FakeLog, FakeStdout }

test "the demo prints a runtime or a refusal for each load" {
  var stdout = FakeStdout.new()
  code = with Console = edit stdout, Log = FakeLog.new() { main() }
  expect code == 0
  expect stdout.out.utf8_lossy().lines() == [
    "500 W: 41.9 minutes",
    "750 W: 25.1 minutes",
    "  each watt shed buys 0.045 minutes, down to 500 W",
    "1500 W: 9.3 minutes",
    "  each watt shed buys 0.010 minutes, down to 1000 W",
    "2500 W: the load is outside the runtime table, which goes from 500 W to 2000 W",
  ]
}
