// Changing the timeout of a running connection.
import ./script { live_connection, most, new_connection, play, ready_connection }

test "a longer timeout is in force at once" {
  var connection = live_connection()
  expect play(edit connection, "timeout=100@5") == "accepted: live"
  expect connection.settings.timeout == 100
  expect play(edit connection, "poll@102") == ": live"
  expect play(edit connection, "13@102") == "acted: live"
  expect play(edit connection, "poll@203") == ": timeout"
}

test "a shorter timeout is in force at once" {
  var connection = live_connection()
  expect play(edit connection, "timeout=3@3 13@5") == "accepted acted: live"
  expect play(edit connection, "poll@8") == ": live"
  expect play(edit connection, "poll@9") == ": timeout"
}

test "a change doesn't break the silence, even to the same timeout" {
  (timeout, last_live) = each((5, 7), (10, 12), (100, 102))
  var connection = live_connection()
  expect play(edit connection, "timeout={timeout}@6 poll@{last_live}") == "accepted: live"
  expect play(edit connection, "poll@{last_live + 1}") == ": timeout"
}

test "a longer timeout that comes too late is accepted, but doesn't save the connection" {
  var connection = live_connection()
  expect play(edit connection, "timeout=100@13") == "accepted: timeout"
  expect play(edit connection, "13@14 14@60") == "ok ok: timeout"
  expect play(edit connection, "15@160") == "ok: timeout, ready"
  expect play(edit connection, "ack@200 16@260") == "accepted acted: live"
}

test "a change sees a clock fault, and can be to the largest timeout" {
  var connection = live_connection()
  expect play(edit connection, "timeout={most}@1") == "accepted: clock"
  expect play(edit connection, "13@2 14,15@{most}") == "ok ok ok: clock, ready"
  expect play(edit connection, "ack@{most}") == "accepted: live"
}

test "a change to 0 is refused, but still checks the time" {
  var connection = live_connection()
  expect play(edit connection, "timeout=0@4") == "refused: live"
  expect connection.settings.timeout == 10
  expect play(edit connection, "poll@12") == ": live"
  expect play(edit connection, "timeout=0@13") == "refused: timeout"
}

test "a refused change keeps readiness" {
  var connection = ready_connection()
  expect play(edit connection, "timeout=0@6") == "refused: start_up, ready"
  expect connection.settings.timeout == 10
  expect play(edit connection, "ack@6") == "accepted: live"
}

test "a change during start-up keeps the cause, the clean run and readiness" {
  var connection = new_connection()
  expect play(edit connection, "timeout=5@0") == "accepted: start_up"
  expect play(edit connection, "10@30 11@31 timeout=50@31 12@70")
    == "ok ok accepted ok: start_up, ready"
  expect play(edit connection, "timeout=20@71") == "accepted: start_up, ready"
  expect play(edit connection, "ack@72 13@90") == "accepted acted: live"
}

test "the budget's sum, the newest frame and its repeats carry over a change" {
  (frame, answer) = each(("20@6", "ok+1: budget"), ("18@6", "wrong_sequence: wrong_sequence"))
  var connection = live_connection()
  expect play(edit connection, "15@3 18@4 18@4 timeout=20@5")
    == "acted+2 acted+2 repeated accepted: live"
  expect play(edit connection, frame) == answer
}

test "a live connection trips at once if its new timeout has already passed" {
  var just_in_time = live_connection(), connection = live_connection()
  expect play(edit just_in_time, "timeout=3@5") == "accepted: live"
  expect play(edit connection, "timeout=3@6") == "accepted: timeout"
  expect connection.settings.timeout == 3

  // Putting the old timeout back doesn't undo it.
  expect play(edit connection, "timeout=10@6 ack@6 13@7 14@8") == "accepted refused ok ok: timeout"
  expect play(edit connection, "15@9 ack@9 16@9") == "ok accepted acted: live"
}

test "a safe connection starts its clean run again if its new timeout has already passed" {
  (script, answer) = each(
    ("ack@6", "refused: start_up"),
    ("ack@5", "refused: start_up"),
    ("timeout=10@6 ack@6", "accepted refused: start_up"),
    ("13@6 ack@6", "ok refused: start_up"),
    ("ack@6 13@7 14@8", "refused ok ok: start_up"),
    ("ack@6 13@7 14@8 15@9", "refused ok ok ok: start_up, ready"),
  )

  var connection = ready_connection()
  expect play(edit connection, "timeout=3@6") == "accepted: start_up"
  expect play(edit connection, script) == answer
}

test "a safe connection stays ready if its new timeout hasn't quite passed" {
  var connection = ready_connection()
  expect play(edit connection, "timeout=4@6") == "accepted: start_up, ready"
  expect play(edit connection, "ack@6") == "accepted: live"
}
