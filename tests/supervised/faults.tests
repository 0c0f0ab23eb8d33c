// What trips a connection: the time, a frame's verdict or the budget.
import ./script { live_connection, play }

test "silence trips it, and a repeat doesn't break the silence" {
  var connection = live_connection()
  expect play(edit connection, "poll@12") == ": live"
  expect play(edit connection, "13@12 13@20") == "acted repeated: live"
  expect play(edit connection, "14@23") == "ok: timeout"
  expect play(edit connection, "15@24 16@25") == "ok ok: timeout, ready"
  expect play(edit connection, "ack@36") == "refused: timeout"
}

test "a poll or an acknowledgement sees a timeout or a clock fault by itself" {
  (script, answer) = each(
    ("poll@13", ": timeout"),
    ("ack@13", "refused: timeout"),
    ("poll@1", ": clock"),
    ("ack@1", "refused: clock"),
  )

  var connection = live_connection()
  expect play(edit connection, script) == answer
}

// A sender makes a frame every tick from time 3, and a queue hands one over every 10 ticks.
test "the timeout limits only silence, so frames that come ever later are all acted on" {
  var connection = live_connection()
  expect play(edit connection, "13@12 14@22 15@32") == "acted acted acted: live"
  for sent in 3..1000 {
    expect play(edit connection, "{(13 + sent) % 256}@{12 + 10 * sent}") == "acted: live"
  }
}

test "a stuck sender trips it, and moves nothing" {
  var connection = live_connection()
  expect play(edit connection, "12@3") == "repeated: live"
  expect play(edit connection, "12@4") == "wrong_sequence: wrong_sequence"
  expect play(edit connection, "12@5 256@6 13@7")
    == "wrong_sequence wrong_sequence ok: wrong_sequence"
}

test "small gaps add up, until a clean run clears them" {
  var connection = live_connection()
  expect play(edit connection, "15@3 18@4 19@5 20@6") == "acted+2 acted+2 acted acted: live"
  var cleared = copy connection
  expect play(edit connection, "22@7") == "ok+1: budget"
  expect play(edit cleared, "21@7 24@8") == "acted acted+2: live"
}

test "of two faults at once, the clock is the cause" {
  var connection = live_connection()
  expect play(edit connection, "200@1 201@2 202@3") == "wrong_sequence ok ok: clock, gone back"
  expect play(edit connection, "203@4") == "ok: clock, ready, gone back"
}
