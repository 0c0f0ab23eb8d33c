// Times the short path beside the full state machine, for a plain receiver and for a
// supervised connection, on clean and on noisy traffic.
import random
import seqguard { Config, Connection, Decision, Outcome, Receiver, Settings }
import extra/timing

type Streams = timing.Inputs<List<u64>>

// Makes 16-bit counters, of which about `noise_percent` in 100 are late, repeated or after a gap.
fn traffic(frames: Size, noise_percent: Int) -> List<u64> {
  var rng = random.new(1), counters = List<u64>(), counter = -1
  for _ in 0..frames {
    jump = if rng.below(100) < noise_percent { [-1, 0, 2, 9][rng.below(4)] } else { 1 }
    counter = (counter + jump).floor_mod(1 << 16)
    counters.push(u64(counter))
  }

  counters
}

// Makes one frame, and then a replay of all those that led up to it.
fn replay(frames: Size) -> List<u64> {
  List.filled_by(frames, at => u64(if at == 0 { frames } else { at }))
}

fn time_receiver(
  edit bench: timing.Bench,
  inputs: Streams,
  config: Config,
  edit outcomes: [Outcome],
) {
  bench.time("plain full machine", inputs, counters => {
    var receiver = Receiver(config)
    receiver.classify_batch_in_full(counters, edit outcomes[..counters.size])
    receiver
  })

  bench.time("plain classify", inputs, counters => {
    var receiver = Receiver(config)
    for at, counter in counters { outcomes[at] = receiver.classify(counter) }
    receiver
  })

  bench.time("plain classify_batch", inputs, counters => {
    var receiver = Receiver(config)
    receiver.classify_batch(counters, edit outcomes[..counters.size])
    receiver
  })
}

// Each frame is a tick after the one before, unless they come as a batch.
fn time_connection(
  edit bench: timing.Bench,
  inputs: Streams,
  settings: Settings,
  edit decisions: [Decision],
) {
  bench.time("supervised full machine", inputs, counters => {
    var connection = Connection(settings)
    for at, counter in counters {
      decisions[at] = connection.classify_in_full(counter, u64(at))
    }

    connection
  })

  bench.time("supervised classify", inputs, counters => {
    var connection = Connection(settings)
    for at, counter in counters { decisions[at] = connection.classify(counter, u64(at)) }
    connection
  })

  bench.time("supervised classify_batch", inputs, counters => {
    var connection = Connection(settings)
    connection.classify_batch(counters, 0, edit decisions[..counters.size])
    connection
  })
}

// Prints the plain or the supervised cases, beside their own full machine.
fn print_cases(report: timing.Report, kind: Str) {
  cases = report.cases.filter(timed => timed.name.starts_with(kind))
  Console.print(timing.Report { cases }.comparison_text("{kind} full machine"))
}

// All six cases take turns in one run, so they meet the same load and can be compared.
fn compare_all(stream: List<u64>, description: Str) {
  settings = Settings(Config(16, 2, 1), timeout: 10, run: 3, budget: 4)
  inputs = timing.inputs_with_size([stream], "frames", batch => batch.size)
  var outcomes = List.filled(stream.size, Outcome { verdict: :lost })
  var decisions = List.filled(stream.size, Decision { verdict: :lost })
  report = timing.run((edit bench) => {
    time_receiver(edit bench, inputs, settings.config, edit outcomes)
    time_connection(edit bench, inputs, settings, edit decisions)
  })

  // Reading the answers keeps the compiler from dropping the work of writing them.
  Console.print("{stream.size} frames with {description}")
  Console.print("Plain, {outcomes.count(outcome => outcome.verdict is :ok)} are ok")
  print_cases(report, "plain")
  Console.print("Supervised, {decisions.count(decision => decision.verdict is :ok)} are ok")
  print_cases(report, "supervised")
}

fn main() {
  for (frames, noise_percent) in [(4, 0), (1000, 0), (50_000, 1), (50_000, 50), (10_000_000, 0)] {
    compare_all(traffic(frames, noise_percent), "{noise_percent}% out of order")
  }

  compare_all(replay(30_000), "a long replay")
}
