// What trips a connection: the time, a frame's verdict or the budget.
import seqguard { Config, Connection, Settings }
import ./script { live_connection, play }

test "silence trips it, and a repeat doesn't break the silence" {
  var connection = live_connection()
  expect play(edit connection, "poll@12") == ": live"
  expect play(edit connection, "13@12 13@20") == "acted repeated: live"
  expect play(edit connection, "14@23") == "ok: timeout"
  expect play(edit connection, "15@24 16@25") == "ok ok: timeout, ready"
  expect play(edit connection, "ack@36") == "refused: timeout"
}

test "a poll or an acknowledgement sees a timeout or a clock fault by itself" {
  (script, answer) = each(
    ("poll@13", ": timeout"),
    ("ack@13", "refused: timeout"),
    ("poll@1", ": clock"),
    ("ack@1", "refused: clock"),
  )

  var connection = live_connection()
  expect play(edit connection, script) == answer
}

// A sender makes a frame every tick from time 3, and a queue hands one over every 10 ticks.
test "the timeout limits only silence, so frames that come ever later are all acted on" {
  var connection = live_connection()
  expect play(edit connection, "13@12 14@22 15@32") == "acted acted acted: live"
  for sent in 3..1000 {
    expect play(edit connection, "{(13 + sent) % 256}@{12 + 10 * sent}") == "acted: live"
  }
}

test "a stuck sender trips it, and moves nothing" {
  var connection = live_connection()
  expect play(edit connection, "12@3") == "repeated: live"
  expect play(edit connection, "12@4") == "wrong_sequence: wrong_sequence"
  expect play(edit connection, "12@5 256@6 13@7")
    == "wrong_sequence wrong_sequence ok: wrong_sequence"
}

test "small gaps add up, until a clean run clears them" {
  var connection = live_connection()
  expect play(edit connection, "15@3 18@4 19@5 20@6") == "acted+2 acted+2 acted acted: live"
  var cleared = copy connection
  expect play(edit connection, "22@7") == "ok+1: budget"
  expect play(edit cleared, "21@7 24@8") == "acted acted+2: live"
}

test "at a budget of 0 any gap trips it, and it still recovers" {
  var connection = Connection(Settings(Config(8, 2, 1), timeout: 10, run: 3, budget: 0))
  expect play(edit connection, "10,11,12@2 ack@2") == "ok ok ok accepted: live"
  expect play(edit connection, "14@3") == "ok+1: budget"
  expect play(edit connection, "15,16,17@4") == "ok ok ok: budget, ready"
  expect play(edit connection, "ack@4 18@5") == "accepted acted: live"
}

test "of two faults at once, the clock is the cause" {
  var connection = live_connection()
  expect play(edit connection, "200@1 201@2 202@3") == "wrong_sequence ok ok: clock, gone back"
  expect play(edit connection, "203@4") == "ok: clock, ready, gone back"
}

test "of a timeout and a bad frame in one call, the timeout is the cause" {
  (frame, answer) =
    each(("100@13", "lost+87: timeout"), ("9@13", "wrong_sequence: timeout, gone back"))

  var connection = live_connection()
  expect play(edit connection, frame) == answer
}
