// How a connection goes live, from start-up or after a fault.
import ./script { live_connection, new_connection, play }

test "start-up takes a clean run and then an acknowledgement" {
  var connection = new_connection()
  expect play(edit connection, "") == ": start_up"
  expect play(edit connection, "10@0 11@1 ack@1 11@2") == "ok ok refused repeated: start_up"
  expect play(edit connection, "12@3") == "ok: start_up, ready"
  expect play(edit connection, "13@4") == "ok: start_up, ready"
  expect play(edit connection, "ack@4 14@5 ack@5") == "accepted acted refused: live"
}

test "before any ok frame, neither a bad frame nor a long wait holds up start-up" {
  var connection = new_connection()
  expect play(edit connection, "256@0") == "wrong_sequence: start_up"
  expect play(edit connection, "timeout=1@500") == "accepted: start_up"
  expect play(edit connection, "10,11,12@1000") == "ok ok ok: start_up, ready"
  expect play(edit connection, "ack@1001") == "accepted: live"
}

test "any gap or fault breaks a clean run while it's safe, and the first cause is kept" {
  (call, answer) = each(
    ("14@20", "ok+1: start_up"),
    ("99@20", "lost+86: start_up"),
    ("5@20", "wrong_sequence: start_up, gone back"),
    ("256@20", "wrong_sequence: start_up"),
    ("poll@19", ": start_up"),
    ("poll@31", ": start_up"),
  )

  var connection = new_connection()
  expect play(edit connection, "10@20 11@20 12@20") == "ok ok ok: start_up, ready"
  expect play(edit connection, call) == answer
}

test "the frame that finds a clock fault counts towards the new run" {
  var connection = live_connection()
  expect play(edit connection, "13@0 14@0 15@1 ack@1") == "ok ok ok accepted: live"
}

test "a batch that finds a timeout or a clock fault counts towards the new run" {
  (now, cause) = each((13, "timeout"), (1, "clock"))
  var connection = live_connection()
  expect play(edit connection, "12,13,14,15@{now}") == "repeated ok ok ok: {cause}, ready"
}

test "a budget that's overspent doesn't stop the recovery, and is whole after it" {
  var connection = live_connection()
  expect play(edit connection, "15@3 18@3 21@3 22@3 23@3") == "acted+2 acted+2 ok+2 ok ok: budget"
  expect play(edit connection, "24@3 ack@3 27@3 30@3") == "ok accepted acted+2 acted+2: live"
}
