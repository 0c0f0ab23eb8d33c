// Times the short path beside the full state machine, on clean and on noisy traffic.
import random
import seqguard { Config, Connection, Decision, Outcome, Receiver, Settings }
import extra/timing

// Makes 16-bit counters, of which about `noise_percent` in 100 are late, repeated or after a gap.
fn traffic(frames: Size, noise_percent: Int) -> List<u64> {
  var rng = random.new(1), counters = List<u64>(), counter = -1
  for _ in 0..frames {
    jump = if rng.below(100) < noise_percent { [-1, 0, 2, 9][rng.below(4)] } else { 1 }
    counter = (counter + jump).floor_mod(1 << 16)
    counters.push(u64(counter))
  }

  counters
}

// Makes one frame, and then a replay of all those that led up to it.
fn replay(frames: Size) -> List<u64> {
  List.filled_by(frames, at => u64(if at == 0 { frames } else { at }))
}

fn compare(stream: List<u64>, description: Str) {
  config = Config(16, 2, 1)
  inputs = timing.inputs_with_size([stream], "frames", batch => batch.size)
  var outcomes = List.filled(stream.size, Outcome { verdict: :lost })
  report = timing.run((edit bench) => {
    bench.time("full machine", inputs, counters => {
      var receiver = Receiver(config)
      receiver.classify_batch_in_full(counters, edit outcomes[..counters.size])
      receiver
    })

    bench.time("classify", inputs, counters => {
      var receiver = Receiver(config)
      for at, counter in counters { outcomes[at] = receiver.classify(counter) }
      receiver
    })

    bench.time("classify_batch", inputs, counters => {
      var receiver = Receiver(config)
      receiver.classify_batch(counters, edit outcomes[..counters.size])
      receiver
    })
  })

  // Reading the outcomes keeps the compiler from dropping the work of writing them.
  ok_count = outcomes.count(outcome => outcome.verdict is :ok)
  Console.print("{stream.size} frames with {description}, of which {ok_count} are ok")
  Console.print(report.comparison_text("full machine"))
  compare_supervised(stream)
}

// Each frame is a tick after the one before, unless they come as a batch.
fn compare_supervised(stream: List<u64>) {
  settings = Settings(Config(16, 2, 1), timeout: 10, run: 3, budget: 4)
  inputs = timing.inputs_with_size([stream], "frames", batch => batch.size)
  var decisions = List.filled(stream.size, Decision { verdict: :lost })
  report = timing.run((edit bench) => {
    bench.time("supervised full machine", inputs, counters => {
      var connection = Connection(settings)
      for at, counter in counters {
        decisions[at] = connection.classify_in_full(counter, u64(at))
      }

      connection
    })

    bench.time("supervised classify", inputs, counters => {
      var connection = Connection(settings)
      for at, counter in counters { decisions[at] = connection.classify(counter, u64(at)) }
      connection
    })

    bench.time("supervised classify_batch", inputs, counters => {
      var connection = Connection(settings)
      connection.classify_batch(counters, 0, edit decisions[..counters.size])
      connection
    })
  })

  Console.print("Supervised, {decisions.count(decision => decision.verdict is :ok)} are ok")
  Console.print(report.comparison_text("supervised full machine"))
}

fn main() {
  for (frames, noise_percent) in [(4, 0), (1000, 0), (50_000, 1), (50_000, 50), (10_000_000, 0)] {
    compare(traffic(frames, noise_percent), "{noise_percent}% out of order")
  }

  compare(replay(30_000), "a long replay")
}
