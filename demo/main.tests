import system { FakeLog, FakeStdout }

test "the valve follows the frames that are acted on, and is closed while the connection is safe" {
  var stdout = FakeStdout.new()
  code = with Console = edit stdout, Log = FakeLog.new() { main() }
  expect code == 0
  expect stdout.out.utf8_lossy().lines() == [
    "0: counter 14 is ok, 0 missing; safe (start_up), valve at 0%",
    "1: acknowledgement refused; safe (start_up), valve at 0%",
    "2: counter 15 is ok, 0 missing; safe (start_up) and ready, valve at 0%",
    "3: acknowledgement accepted; live, valve at 0%",
    "4: counter 0 is ok, 0 missing; live, valve at 30%",
    "5: counter 0 is repeated, 0 missing; live, valve at 30%",
    "6: counter 2 is ok, 1 missing; live, valve at 50%",
    "16: no frame; live, valve at 50%",
    "17: no frame; safe (timeout), valve at 0%",
    "18: counter 0 is wrong_sequence, 0 missing; safe (timeout, gone back), valve at 0%",
    "19: counter 1 is ok, 0 missing; safe (timeout, gone back), valve at 0%",
    "20: counter 2 is ok, 0 missing; safe (timeout, gone back) and ready, valve at 0%",
    "21: acknowledgement accepted; live, valve at 0%",
    "22: counter 3 is ok, 0 missing; live, valve at 20%",
  ]
}
