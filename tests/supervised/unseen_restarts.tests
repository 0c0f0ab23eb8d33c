// A restart whose counters happen to fit, which a connection can't tell from the old stream.
import ./script { live_connection, play }

test "a restart whose counter fits is acted on, unless it comes after the timeout" {
  (frame, answer) = each(("0@3", "acted+1: live"), ("0@13", "ok+1: timeout"))
  var connection = live_connection(newest: 254)
  expect play(edit connection, frame) == answer
}

test "a restart from 0 goes unseen after just four counters, and never after a long silence" {
  for newest in 0..256 {
    var prompt = live_connection(newest), silent = live_connection(newest)
    _ = play(edit prompt, "0,1,2,3@12")
    expect prompt.is_live() == (newest is 253 | 254 | 255 | 0)
    expect not play(edit silent, "0,1,2,3@13").contains("acted") and silent.cause == :timeout
  }
}

test "a restart that would fit is seen if the budget or the repeats are used up" {
  (newest, script, answer) = each(
    (248, "251@3 254@3 0@3", "acted+2 acted+2 ok+1: budget"),
    (0, "0@3 0@3", "repeated wrong_sequence: wrong_sequence"),
  )

  var connection = live_connection(newest)
  expect play(edit connection, script) == answer
}
