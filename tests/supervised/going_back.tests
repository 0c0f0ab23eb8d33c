// A frame that's behind, as after a restart, a replay or a stray counter. The connection follows
// it, and reads as gone back.
import seqguard { Config, Connection, Settings }
import ./script { live_connection, new_connection, play }

test "a frame that's behind becomes the newest, with no repeats counted" {
  var connection = live_connection()
  expect play(edit connection, "12@2 9@2 9@2 9@2 13@2")
    == "repeated wrong_sequence repeated wrong_sequence lost+3: wrong_sequence, gone back"
}

test "the sender is found again after a stray counter" {
  var connection = live_connection()
  expect play(edit connection, "100@3 13@4 14@5 15@6")
    == "lost+87 wrong_sequence ok ok: lost, gone back"
  expect play(edit connection, "16@7") == "ok: lost, ready, gone back"
  expect play(edit connection, "ack@7 17@8") == "accepted acted: live"
}

test "a restart inside a batch stops the acting there" {
  var connection = live_connection()
  expect play(edit connection, "13,14,0,1,2,3@3")
    == "acted acted wrong_sequence ok ok ok: wrong_sequence, ready, gone back"
  expect play(edit connection, "5@4") == "ok+1: wrong_sequence, gone back"
}

test "only a frame that's behind makes it gone back, and no other call clears that" {
  var connection = live_connection()
  expect play(edit connection, "12@3 12@4 256@5 140@6")
    == "repeated wrong_sequence wrong_sequence lost+127: wrong_sequence"
  expect play(edit connection, "13@7") == "wrong_sequence: wrong_sequence, gone back"
  expect play(edit connection, "ack@7") == "refused: wrong_sequence, gone back"
  expect play(edit connection, "timeout=20@8") == "accepted: wrong_sequence, gone back"
  expect play(edit connection, "poll@100") == ": wrong_sequence, gone back"
  expect play(edit connection, "14,15,16@101") == "ok ok ok: wrong_sequence, ready, gone back"
}

test "it can go back inside a batch" {
  var connection = live_connection()
  expect play(edit connection, "13,14,0,1@3")
    == "acted acted wrong_sequence ok: wrong_sequence, gone back"
}

test "it can go back during start-up" {
  var connection = new_connection()
  expect play(edit connection, "") == ": start_up"
  expect play(edit connection, "10@0") == "ok: start_up"
  expect play(edit connection, "9@1") == "wrong_sequence: start_up, gone back"
}

test "a replay after a timeout reads as gone back, until an acknowledgement is accepted" {
  var connection = live_connection()
  expect play(edit connection, "13,14,15,16,17,18@3") == "acted acted acted acted acted acted: live"
  expect play(edit connection, "poll@14") == ": timeout"
  expect play(edit connection, "13,14,15,16@15")
    == "wrong_sequence ok ok ok: timeout, ready, gone back"
  expect play(edit connection, "ack@15") == "accepted: live"
}

test "a replay can't be told from a restart, so an acknowledgement has it acted on" {
  var connection = live_connection()
  expect play(edit connection, "13@3 9@4 10@4 11@4 12@4 ack@4 13@4")
    == "acted wrong_sequence ok ok ok accepted acted: live"
}

test "a frame just past half a lap ahead is behind" {
  var connection = live_connection()
  expect play(edit connection, "141@3") == "wrong_sequence: wrong_sequence, gone back"
  expect play(edit connection, "142@4") == "ok: wrong_sequence, gone back"
}

test "a later trip starts afresh" {
  var connection = live_connection()
  expect play(edit connection, "0,1,2,3@3")
    == "wrong_sequence ok ok ok: wrong_sequence, ready, gone back"
  expect play(edit connection, "ack@3") == "accepted: live"
  expect play(edit connection, "poll@14") == ": timeout"
}

test "a counter of one bit is a toggle, which never goes back" {
  var connection = Connection(Settings(Config(1, 0, 1), timeout: 10, run: 1, budget: 4))
  expect play(edit connection, "1@0 ack@0") == "ok accepted: live"
  expect play(edit connection, "0@1 0@2") == "acted repeated: live"
  expect play(edit connection, "0@3") == "wrong_sequence: wrong_sequence"
  expect play(edit connection, "1@4") == "ok: wrong_sequence, ready"
}
