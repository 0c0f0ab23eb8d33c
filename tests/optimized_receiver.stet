// Compares a plain receiver's optimized short path with its full state machine. Tests run vector
// code a lane at a time, so test/optimized.sh builds this to try the processor's real instructions.
import random
import seqguard { Config, Outcome, Receiver }

// The package's claims are only checked for its own build, so an importer has to make them again.
fn cycle(
  edit batched: Receiver,
  edit stepped: Receiver,
  counters: [u64],
  edit outcomes: [Outcome],
) -> Bool {
  require outcomes.size == counters.size
  claim never allocates
  claim never frees
  claim never panics
  claim terminates

  var reference = copy batched
  batched.classify_batch(counters, edit outcomes)
  for at, counter in counters {
    wanted = reference.classify_in_full(counter)
    if outcomes[at] != wanted or stepped.classify(counter) != wanted { return false }
  }

  batched == reference and stepped == reference
}

// The counters that `start` gets next, of which about `noise_percent` in 100 are out of order.
fn traffic(start: Receiver, size: Size, noise_percent: Int, edit rng: random.Rng) -> List<u64> {
  var receiver = copy start, counters = List<u64>()
  largest = start.config.largest_counter
  for _ in 0..size {
    var counter = receiver.expected
    if rng.below(100) < noise_percent {
      // Noise lands on or beside a repeat, the tolerance or half a lap, or has one bit flipped.
      edge = [largest, start.config.tolerance, largest / 2][rng.below(3)]
      jumped = (counter +% edge +% u64(rng.below(3)) -% 1) & largest
      counter = if rng.below(4) == 0 { counter ^ (u64(1) << rng.below(64)) } else { jumped }
    }

    counters.push(counter)
    _ = receiver.classify_in_full(counter)
  }

  counters
}

fn main() -> u8 {
  var rng = random.new(1), frames = 0
  for width in 1..=64 {
    for noise_percent in [0, 1, 10, 50, 100] {
      config = Config(width, (u64(1) << (width - 1)) / 3, u64(width % 3))
      var batched = Receiver(config), stepped = Receiver(config)
      for size in List.filled_by(200, at => at + 1) + [70_000] {
        counters = traffic(batched, size, noise_percent, edit rng)
        var outcomes = List.filled(size, Outcome { verdict: :repeated, missing: 99 })
        if not cycle(edit batched, edit stepped, counters, edit outcomes) {
          Log.line("width {width}, {noise_percent}% noise: a batch of {size} differs")
          return 1
        }

        frames += size
      }
    }
  }

  Console.print("{frames} frames agree")
  0
}
