// A supervised connection's cases, one at a time.
import seqguard { Config, Connection, Settings, SettingsError }
import ./supervised/script {
  live_connection, most, new_connection, play, play_batch, ready_connection, word_for,
}

test "a timeout or a run of 0 is refused, and the refusal says which" {
  config = Config(64, most / 2, 0)
  expect Settings(config, timeout: 0, run: 1, budget: most) fails :zero_timeout
  expect Settings(config, timeout: most, run: 0, budget: most) fails :zero_run
  expect Settings(config, timeout: 0, run: 0, budget: most) fails :zero_timeout
}

test "any other settings are kept as given" {
  (timeout, run, budget) = (each(u64(1), most), each(u64(1), most), each(u64(0), most))
  settings = Settings(Config(8, 2, 1), timeout, run, budget)
  expect (settings.timeout, settings.run, settings.budget) == (timeout, run, budget)
}

expect "{SettingsError.zero_timeout}" == "the timeout has to be at least 1 tick"
expect "{SettingsError.zero_run}" == "the run has to be at least 1 frame"

test "start-up takes a clean run and then an acknowledgement" {
  var connection = new_connection()
  expect play(edit connection, "") == ": start_up"
  expect play(edit connection, "10@0 11@1 ack@1 11@2") == "ok ok refused repeated: start_up"
  expect play(edit connection, "12@3") == "ok: start_up, ready"
  expect play(edit connection, "13@4") == "ok: start_up, ready"
  expect play(edit connection, "ack@4 14@5 ack@5") == "accepted acted refused: live"
}

test "silence trips it, and a repeat doesn't break the silence" {
  var connection = live_connection()
  expect play(edit connection, "poll@12") == ": live"
  expect play(edit connection, "13@12 13@20") == "acted repeated: live"
  expect play(edit connection, "14@23") == "ok: timeout"
  expect play(edit connection, "15@24 16@25") == "ok ok: timeout, ready"
  expect play(edit connection, "ack@36") == "refused: timeout"
}

test "a poll or an acknowledgement sees a timeout or a clock fault by itself" {
  (script, answer) = each(
    ("poll@13", ": timeout"),
    ("ack@13", "refused: timeout"),
    ("poll@1", ": clock"),
    ("ack@1", "refused: clock"),
  )

  var connection = live_connection()
  expect play(edit connection, script) == answer
}

test "the sender is found again after a stray counter" {
  var connection = live_connection()
  expect play(edit connection, "100@3 13@4 14@5 15@6")
    == "lost+87 wrong_sequence ok ok: lost, gone back"
  expect play(edit connection, "16@7") == "ok: lost, ready, gone back"
  expect play(edit connection, "ack@7 17@8") == "accepted acted: live"
}

test "small gaps add up, until a clean run clears them" {
  var connection = live_connection()
  expect play(edit connection, "15@3 18@4 19@5 20@6") == "acted+2 acted+2 acted acted: live"
  var cleared = copy connection
  expect play(edit connection, "22@7") == "ok+1: budget"
  expect play(edit cleared, "21@7 24@8") == "acted acted+2: live"
}

test "a budget that's overspent doesn't stop the recovery, and is whole after it" {
  var connection = live_connection()
  expect play(edit connection, "15@3 18@3 21@3 22@3 23@3") == "acted+2 acted+2 ok+2 ok ok: budget"
  expect play(edit connection, "24@3 ack@3 27@3 30@3") == "ok accepted acted+2 acted+2: live"
}

test "a stuck sender trips it, and moves nothing" {
  var connection = live_connection()
  expect play(edit connection, "12@3") == "repeated: live"
  expect play(edit connection, "12@4") == "wrong_sequence: wrong_sequence"
  expect play(edit connection, "12@5 256@6 13@7")
    == "wrong_sequence wrong_sequence ok: wrong_sequence"
}

test "a frame that's behind becomes the newest, with no repeats counted" {
  var connection = live_connection()
  expect play(edit connection, "12@2 9@2 9@2 9@2 13@2")
    == "repeated wrong_sequence repeated wrong_sequence lost+3: wrong_sequence, gone back"
}

test "of two faults at once, the clock is the cause" {
  var connection = live_connection()
  expect play(edit connection, "200@1 201@2 202@3") == "wrong_sequence ok ok: clock, gone back"
  expect play(edit connection, "203@4") == "ok: clock, ready, gone back"
}

test "the frame that finds a clock fault counts towards the new run" {
  var connection = live_connection()
  expect play(edit connection, "13@0 14@0 15@1 ack@1") == "ok ok ok accepted: live"
}

test "any gap or fault breaks a clean run while it's safe, and the first cause is kept" {
  (call, answer) = each(
    ("14@20", "ok+1: start_up"),
    ("99@20", "lost+86: start_up"),
    ("5@20", "wrong_sequence: start_up, gone back"),
    ("256@20", "wrong_sequence: start_up"),
    ("poll@19", ": start_up"),
    ("poll@31", ": start_up"),
  )

  var connection = new_connection()
  expect play(edit connection, "10@20 11@20 12@20") == "ok ok ok: start_up, ready"
  expect play(edit connection, call) == answer
}

test "a replay can't be told from a restart, so an acknowledgement has it acted on" {
  var connection = live_connection()
  expect play(edit connection, "13@3 9@4 10@4 11@4 12@4 ack@4 13@4")
    == "acted wrong_sequence ok ok ok accepted acted: live"
}

test "a restart inside a batch stops the acting there" {
  var connection = live_connection()
  expect play(edit connection, "13,14,0,1,2,3@3")
    == "acted acted wrong_sequence ok ok ok: wrong_sequence, ready, gone back"
  expect play(edit connection, "5@4") == "ok+1: wrong_sequence, gone back"
}

test "a batch that finds a timeout or a clock fault counts towards the new run" {
  (now, cause) = each((13, "timeout"), (1, "clock"))
  var connection = live_connection()
  expect play(edit connection, "12,13,14,15@{now}") == "repeated ok ok ok: {cause}, ready"
}

test "an empty batch is a poll" {
  now = each(1, 2, 12, 13)
  var batched = live_connection(), polled = live_connection()
  expect play(edit batched, "@{now}") == play(edit polled, "poll@{now}")
  expect batched == polled
}

test "the largest settings, times and gaps are counted exactly" {
  half_lap = u64(1) << 63
  var connection =
    Connection(Settings(Config(64, half_lap - 1, 0), timeout: most, run: 1, budget: most))
  expect play(edit connection, "0@0 ack@0") == "ok accepted: live"
  expect play(edit connection, "{half_lap},0,2,4@{most}")
    == "acted+{half_lap - 1} acted+{half_lap - 1} acted+1 ok+1: budget"
}

test "a batch of any size is its frames one by one, with a gap anywhere or none" {
  (size, now) = (each(1, 8, 63, 64, 65, 130), each(u64(1), 12, 13))
  for gap_at in 0..=size {
    counters = List.filled_by(size, at => u64(if at < gap_at { 13 + at } else { 14 + at }))
    var batched = live_connection(), stepped = live_connection()
    expect play_batch(edit batched, counters, now)
      == counters.map(counter => word_for(stepped.classify_in_full(counter, now)))
    expect batched == stepped
  }
}

test "a longer timeout is in force at once" {
  var connection = live_connection()
  expect play(edit connection, "timeout=100@5") == "accepted: live"
  expect connection.settings.timeout == 100
  expect play(edit connection, "poll@102") == ": live"
  expect play(edit connection, "13@102") == "acted: live"
  expect play(edit connection, "poll@203") == ": timeout"
}

test "a shorter timeout is in force at once" {
  var connection = live_connection()
  expect play(edit connection, "timeout=3@3 13@5") == "accepted acted: live"
  expect play(edit connection, "poll@8") == ": live"
  expect play(edit connection, "poll@9") == ": timeout"
}

test "a change doesn't break the silence, even to the same timeout" {
  (timeout, last_live) = each((5, 7), (10, 12), (100, 102))
  var connection = live_connection()
  expect play(edit connection, "timeout={timeout}@6 poll@{last_live}") == "accepted: live"
  expect play(edit connection, "poll@{last_live + 1}") == ": timeout"
}

test "a longer timeout that comes too late is accepted, but doesn't save the connection" {
  var connection = live_connection()
  expect play(edit connection, "timeout=100@13") == "accepted: timeout"
  expect play(edit connection, "13@14 14@60") == "ok ok: timeout"
  expect play(edit connection, "15@160") == "ok: timeout, ready"
  expect play(edit connection, "ack@200 16@260") == "accepted acted: live"
}

test "a change to 0 is refused, but still checks the time" {
  var connection = live_connection()
  expect play(edit connection, "timeout=0@4") == "refused: live"
  expect connection.settings.timeout == 10
  expect play(edit connection, "poll@12") == ": live"
  expect play(edit connection, "timeout=0@13") == "refused: timeout"
}

test "a change during start-up keeps the cause, the clean run and readiness" {
  var connection = new_connection()
  expect play(edit connection, "timeout=5@0") == "accepted: start_up"
  expect play(edit connection, "10@30 11@31 timeout=50@31 12@70")
    == "ok ok accepted ok: start_up, ready"
  expect play(edit connection, "timeout=20@71") == "accepted: start_up, ready"
  expect play(edit connection, "ack@72 13@90") == "accepted acted: live"
}

test "the budget's sum, the newest frame and its repeats carry over a change" {
  (frame, answer) = each(("20@6", "ok+1: budget"), ("18@6", "wrong_sequence: wrong_sequence"))
  var connection = live_connection()
  expect play(edit connection, "15@3 18@4 18@4 timeout=20@5")
    == "acted+2 acted+2 repeated accepted: live"
  expect play(edit connection, frame) == answer
}

test "a change sees a clock fault, and can be to the largest timeout" {
  var connection = live_connection()
  expect play(edit connection, "timeout={most}@1") == "accepted: clock"
  expect play(edit connection, "13@2 14,15@{most}") == "ok ok ok: clock, ready"
  expect play(edit connection, "ack@{most}") == "accepted: live"
}

test "a live connection trips at once if its new timeout has already passed" {
  var just_in_time = live_connection(), connection = live_connection()
  expect play(edit just_in_time, "timeout=3@5") == "accepted: live"
  expect play(edit connection, "timeout=3@6") == "accepted: timeout"
  expect connection.settings.timeout == 3

  // Putting the old timeout back doesn't undo it.
  expect play(edit connection, "timeout=10@6 ack@6 13@7 14@8") == "accepted refused ok ok: timeout"
  expect play(edit connection, "15@9 ack@9 16@9") == "ok accepted acted: live"
}

test "a safe connection starts its clean run again if its new timeout has already passed" {
  (script, answer) = each(
    ("ack@6", "refused: start_up"),
    ("ack@5", "refused: start_up"),
    ("timeout=10@6 ack@6", "accepted refused: start_up"),
    ("13@6 ack@6", "ok refused: start_up"),
    ("ack@6 13@7 14@8", "refused ok ok: start_up"),
    ("ack@6 13@7 14@8 15@9", "refused ok ok ok: start_up, ready"),
  )

  var connection = ready_connection()
  expect play(edit connection, "timeout=3@6") == "accepted: start_up"
  expect play(edit connection, script) == answer
}

test "a safe connection stays ready if its new timeout hasn't quite passed" {
  var connection = ready_connection()
  expect play(edit connection, "timeout=4@6") == "accepted: start_up, ready"
  expect play(edit connection, "ack@6") == "accepted: live"
}

test "a restart whose counter fits is acted on, unless it comes after the timeout" {
  (frame, answer) = each(("0@3", "acted+1: live"), ("0@13", "ok+1: timeout"))
  var connection = live_connection(newest: 254)
  expect play(edit connection, frame) == answer
}

test "a restart from 0 goes unseen after just four counters, and never after a long silence" {
  for newest in 0..256 {
    var prompt = live_connection(newest), silent = live_connection(newest)
    _ = play(edit prompt, "0,1,2,3@12")
    expect prompt.is_live() == (newest is 253 | 254 | 255 | 0)
    expect not play(edit silent, "0,1,2,3@13").contains("acted") and silent.cause == :timeout
  }
}

test "a restart that would fit is seen if the budget or the repeats are used up" {
  (newest, script, answer) = each(
    (248, "251@3 254@3 0@3", "acted+2 acted+2 ok+1: budget"),
    (0, "0@3 0@3", "repeated wrong_sequence: wrong_sequence"),
  )

  var connection = live_connection(newest)
  expect play(edit connection, script) == answer
}

test "a replay after a timeout reads as gone back, until an acknowledgement is accepted" {
  var connection = live_connection()
  expect play(edit connection, "13,14,15,16,17,18@3") == "acted acted acted acted acted acted: live"
  expect play(edit connection, "poll@14") == ": timeout"
  expect play(edit connection, "13,14,15,16@15")
    == "wrong_sequence ok ok ok: timeout, ready, gone back"
  expect play(edit connection, "ack@15") == "accepted: live"
}

test "only a frame that's behind makes it gone back, and no other call clears that" {
  var connection = live_connection()
  expect play(edit connection, "12@3 12@4 256@5 140@6")
    == "repeated wrong_sequence wrong_sequence lost+127: wrong_sequence"
  expect play(edit connection, "13@7") == "wrong_sequence: wrong_sequence, gone back"
  expect play(edit connection, "ack@7") == "refused: wrong_sequence, gone back"
  expect play(edit connection, "timeout=20@8") == "accepted: wrong_sequence, gone back"
  expect play(edit connection, "poll@100") == ": wrong_sequence, gone back"
  expect play(edit connection, "14,15,16@101") == "ok ok ok: wrong_sequence, ready, gone back"
}

test "it can go back inside a batch" {
  var connection = live_connection()
  expect play(edit connection, "13,14,0,1@3")
    == "acted acted wrong_sequence ok: wrong_sequence, gone back"
}

test "it can go back during start-up" {
  var connection = new_connection()
  expect play(edit connection, "") == ": start_up"
  expect play(edit connection, "10@0") == "ok: start_up"
  expect play(edit connection, "9@1") == "wrong_sequence: start_up, gone back"
}

// A sender makes a frame every tick from time 3, and a queue hands one over every 10 ticks.
test "the timeout limits only silence, so frames that come ever later are all acted on" {
  var connection = live_connection()
  expect play(edit connection, "13@12 14@22 15@32") == "acted acted acted: live"
  for sent in 3..1000 {
    expect play(edit connection, "{(13 + sent) % 256}@{12 + 10 * sent}") == "acted: live"
  }
}

test "a copy of a connection is separate, so each acts on the same frame" {
  var connection = live_connection()
  var other = copy connection
  expect play(edit other, "13@3") == "acted: live"
  expect play(edit connection, "13@4 13@5") == "acted repeated: live"
}
