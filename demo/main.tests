import system { FakeLog, FakeStdout }

test "the valve follows ok frames, and stays closed after a fault" {
  var stdout = FakeStdout.new()
  code = with Console = edit stdout, Log = FakeLog.new() { main() }
  expect code == 0
  expect stdout.out.utf8_lossy().lines() == [
    "counter 14: ok, 0 missing, valve at 10%",
    "counter 15: ok, 0 missing, valve at 20%",
    "counter 0: ok, 0 missing, valve at 30%",
    "counter 0: repeated, 0 missing, valve at 30%",
    "counter 2: ok, 1 missing, valve at 50%",
    "counter 1: wrong_sequence, 0 missing, valve at 0%",
    "counter 7: lost, 4 missing, valve at 0%",
    "counter 8: ok, 0 missing, valve at 0%",
  ]
}
