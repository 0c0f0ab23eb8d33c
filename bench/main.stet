// Times the short path beside the full state machine, on clean and on faulty traffic.
import random
import seqguard { Config, Outcome, Receiver }
import extra/timing

// Makes 16-bit counters, of which about `fault_percent` in 100 are late, repeated or after a gap.
fn traffic(frames: Size, fault_percent: Int) -> List<u64> {
  var rng = random.new(1), counters = List<u64>(), counter = -1
  for _ in 0..frames {
    jump = if rng.below(100) < fault_percent { [-1, 0, 2, 9][rng.below(4)] } else { 1 }
    counter = (counter + jump).floor_mod(1 << 16)
    counters.push(u64(counter))
  }

  counters
}

// Makes one frame, and then a replay of all those that led up to it.
fn replay(frames: Size) -> List<u64> {
  List.filled_by(frames, at => u64(if at == 0 { frames } else { at }))
}

fn compare(stream: List<u64>, faults: Str) {
  config = Config(16, 2, 1)
  inputs = timing.inputs_with_size([stream], "frames", batch => batch.size)
  var outcomes = List.filled(stream.size, Outcome { verdict: :lost })
  report = timing.run((edit bench) => {
    bench.time("full machine", inputs, counters => {
      var receiver = Receiver(config)
      receiver.classify_batch_in_full(counters, edit outcomes[..counters.size])
      receiver
    })

    bench.time("classify", inputs, counters => {
      var receiver = Receiver(config)
      for at, counter in counters { outcomes[at] = receiver.classify(counter) }
      receiver
    })

    bench.time("classify_batch", inputs, counters => {
      var receiver = Receiver(config)
      receiver.classify_batch(counters, edit outcomes[..counters.size])
      receiver
    })
  })

  // Reading the outcomes keeps the compiler from dropping the work of writing them.
  ok_count = outcomes.count(outcome => outcome.verdict is :ok)
  Console.print("{stream.size} frames with {faults}, of which {ok_count} are ok")
  Console.print(report.comparison_text("full machine"))
}

fn main() {
  for (frames, fault_percent) in [(4, 0), (1000, 0), (50_000, 1), (50_000, 50), (10_000_000, 0)] {
    compare(traffic(frames, fault_percent), "{fault_percent}% faults")
  }

  compare(replay(30_000), "a long replay")
}
