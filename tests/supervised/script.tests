// What this folder's tests share: connections to start from, and a way to play a script of calls.
import seqguard { Config, Connection, Decision, Settings }

pub const most = u64.max_value()

pub fn new_connection() -> Connection {
  Connection(Settings(Config(8, 2, 1), timeout: 10, run: 3, budget: 4))
}

// It has had a clean run at time 2, which by default is 10, 11 and 12.
pub fn ready_connection(newest: Int = 12) -> Connection {
  var connection = new_connection()
  run = [2, 1, 0].map(back => "{(newest - back).floor_mod(256)}@2").join(" ")
  expect play(edit connection, run) == "ok ok ok: start_up, ready"
  connection
}

// That run has been acknowledged, also at time 2.
pub fn live_connection(newest: Int = 12) -> Connection {
  var connection = ready_connection(newest)
  expect play(edit connection, "ack@2") == "accepted: live"
  connection
}

// Makes calls such as `13@4`, which is counter 13 at time 4, the batch `14,15@4`, `poll@5`, `ack@6`
// and `timeout=20@7`. It returns their answers, and after a colon the state that they leave.
pub fn play(edit connection: Connection, script: Str) -> Text {
  var words = List<Text>()
  for call in script.words() {
    (what, time) = call.cut('@')
    now = number(time else "")
    match what {
      "poll" => connection.poll(now)
      "ack" => words.push(connection.acknowledge(now).name)
      "" => words.append(play_batch(edit connection, [], now))
      _ if what.strip_prefix("timeout=") is some(timeout) =>
        words.push(connection.change_timeout(number(timeout), now).name)
      _ if what.has(',') =>
        words.append(play_batch(edit connection, what.split(',').map(number), now))
      else => words.push(word_for(connection.classify(number(what), now)))
    }
  }

  "{words.join(" ")}: {state_of(connection)}"
}

pub fn play_batch(edit connection: Connection, counters: [u64], now: u64) -> List<Text> {
  var decisions = List.filled(counters.size, Decision { verdict: :lost, should_act: true })
  connection.classify_batch(counters, now, edit decisions)
  decisions.map(word_for)
}

// The verdict, or `acted` for an ok frame that's acted on, and then any missing count.
pub fn word_for(decision: Decision) -> Text {
  expect decision.verdict is :ok or not decision.should_act
  word = if decision.should_act { "acted" } else { decision.verdict.name }
  if decision.missing == 0 { "{word}" } else { "{word}+{decision.missing}" }
}

// `live` or the cause, and then `ready` and `gone back` if they apply.
fn state_of(connection: Connection) -> Text {
  var words: List<Text> = [connection.cause?.name else "live"]
  if connection.is_ready() { words.push("ready") }
  if connection.has_gone_back { words.push("gone back") }
  words.join(", ")
}

fn number(text: Str) -> u64 { text.to_u64() else panic("a script has a bad number") }
