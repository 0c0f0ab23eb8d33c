// A controller that drives a valve from a field bus. It moves the valve only on an ok frame, holds
// it through a tolerated repeat, and closes it on any fault.
import seqguard { Config, Receiver }

data Frame { counter: u64, percent_open: Int }

// The stream wraps, repeats a frame, skips one, delivers that one late, and then drops four.
const frames = [
  Frame { counter: 14, percent_open: 10 },
  Frame { counter: 15, percent_open: 20 },
  Frame { counter: 0, percent_open: 30 },
  Frame { counter: 0, percent_open: 30 },
  Frame { counter: 2, percent_open: 50 },
  Frame { counter: 1, percent_open: 40 },
  Frame { counter: 7, percent_open: 90 },
  Frame { counter: 8, percent_open: 95 },
]

fn main() {
  var receiver = Receiver(Config(width: 4, tolerance: 2, max_repeats: 1))
  var percent_open = 0, has_tripped = false
  for frame in frames {
    outcome = receiver.classify(frame.counter)
    match outcome.verdict {
      :ok => if not has_tripped { percent_open = frame.percent_open }
      :repeated => {}

      // The receiver carries on after a fault, so it's the controller that has to remember one.
      :wrong_sequence | :lost => (percent_open, has_tripped) = (0, true)
    }

    verdict = "{outcome.verdict.name}, {outcome.missing} missing"
    Console.print("counter {frame.counter}: {verdict}, valve at {percent_open}%")
  }
}
