// A supervised controller that drives a valve from a field bus. It moves the valve only on a frame
// that it's told to act on, and keeps it closed while the connection is safe.
import seqguard { Config, Connection, Settings }

// What one cycle brings: a frame, nothing at all, or an operator's press of the reset button.
type Input = frame(u64, Int) | silence | button

// Each is a time and an input, and a frame is its counter and how far to open the valve.
const cycles: List<(u64, Input)> = [
  // The connection starts up across the wrap. The first press comes too soon.
  (0, :frame(14, 10)),
  (1, :button),
  (2, :frame(15, 20)),
  (3, :button),

  // It rides out a repeat and a small gap, but not a silence.
  (4, :frame(0, 30)),
  (5, :frame(0, 30)),
  (6, :frame(2, 50)),
  (16, :silence),
  (17, :silence),

  // The sender has restarted, and is found again. The operator is shown that it has gone back.
  (18, :frame(0, 5)),
  (19, :frame(1, 10)),
  (20, :frame(2, 15)),
  (21, :button),
  (22, :frame(3, 20)),
]

fn describe(connection: Connection) -> Text {
  cause = connection.cause else return "live"
  why = if connection.has_gone_back { "{cause.name}, gone back" } else { "{cause.name}" }
  if connection.is_ready() { "safe ({why}) and ready" } else { "safe ({why})" }
}

fn main() {
  config = Config(width: 4, tolerance: 2, max_repeats: 1)
  var connection = Connection(Settings(config, timeout: 10, run: 2, budget: 4)), percent_open = 0
  for (now, input) in cycles {
    event = match input {
      :frame(counter, setpoint) => {
        decision = connection.classify(counter, now)
        if decision.should_act { percent_open = setpoint }
        "counter {counter} is {decision.verdict.name}, {decision.missing} missing"
      }
      :silence => {
        connection.poll(now)
        "no frame"
      }
      :button => "acknowledgement {connection.acknowledge(now).name}"
    }

    // Any call can trip the connection, so this follows all of them.
    if not connection.is_live() { percent_open = 0 }
    Console.print("{now}: {event}; {describe(connection)}, valve at {percent_open}%")
  }
}
