// Compares the short path with the full state machine on the traffic that it treats specially:
// batches of every size, from clean to very noisy, with noise side by side and at the ends.
import seqguard { Config, Outcome, Receiver }
import sim
import ./model { Width }

// The ways that a frame can be out of order.
type Noise = again | late | tolerated_gap | long_gap | oversized

// Returns the counter that arrives, given the one that would be in order.
fn Noise.counter(self, config: Config, expected: u64) -> u64 {
  largest = config.largest_counter
  match self {
    :again => (expected -% 1) & largest
    :late => (expected -% 2) & largest
    :tolerated_gap => (expected +% config.tolerance) & largest
    :long_gap => (expected +% config.tolerance +% 1) & largest

    // The bits that fit are in order, so the next frame seems to follow this one.
    :oversized => expected +% largest +% 1
  }
}

// Sends a batch with the noise that `noise_at` asks for.
fn check_batch(edit receiver: Receiver, size: Size, noise_at: fn(Int) -> Noise?) {
  var reference = copy receiver, counters = List<u64>(), wanted = List<Outcome>()
  var stepped = copy receiver
  for at in 0..size {
    counter = noise_at(at)?.counter(reference.config, reference.expected) else reference.expected
    counters.push(counter)
    wanted.push(reference.classify_in_full(counter))
    expect stepped.classify(counter) == wanted[at]
  }

  var outcomes = List.filled(size, Outcome { verdict: :repeated, missing: 99 })
  receiver.classify_batch(counters, edit outcomes)
  expect outcomes == wanted
  expect receiver == reference and stepped == reference
}

// It's about to wrap, and has used up its one repeat.
fn receiver_near_wrap(width: Width) -> Receiver {
  var receiver = Receiver(Config(width, 2, 1))
  for _ in 0..2 {
    _ = receiver.classify_in_full(receiver.config.largest_counter - 3)
  }

  receiver
}

test "a batch of any size may be clean, or have noise at either end" {
  noise = each(Noise.all)
  for size in 0..=140 {
    for position in [-1, 0, size - 1] {
      var receiver = receiver_near_wrap(8)
      check_batch(edit receiver, size, at => if at == position { noise } else { none })
    }
  }
}

test "two frames out of order may be together or apart, anywhere in a batch" {
  (first, second, distance) = (each(Noise.all), each(Noise.all), each(1, 2))
  for position in 0..70 {
    var receiver = receiver_near_wrap(4)
    check_batch(edit receiver, 75, at => {
      if at == position { first } else if at == position + distance { second } else { none }
    })
  }
}

test "a receiver may get its first frame in a batch" {
  (size, oversized) = (each(5, 20, 140), each(0, 1, 70))
  first: Noise? = each(none, some(Noise.again), some(Noise.late))
  var receiver = Receiver(Config(8, 2, 1))
  check_batch(edit receiver, size, at => {
    if at < oversized { :oversized } else if at == oversized { first } else { none }
  })
}

test "batches with noise at random" (width: Width, tolerance: u64, max_repeats: u8) {
  config = Config(width, tolerance % (u64(1) << (width - 1)), max_repeats % 4)
  var receiver = Receiver(config)
  for _ in 0..8 {
    noise_percent = sim.one_of([0, 1, 5, 20, 50, 100])
    check_batch(edit receiver, Sim.below(150), _ => {
      if Sim.below(100) < noise_percent { sim.one_of(Noise.all) } else { none }
    })
  }
}
