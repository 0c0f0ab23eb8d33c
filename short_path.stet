// What a controller calls on every cycle. Each call gives the full state machine's answers, and
// skips it for frames that are in order.

part of seqguard

// A batch is tested this many frames at a time, which is two AVX2 vectors of counters.
const block_size = 8

// Says what a frame means, and updates the receiver.
pub inline fn Receiver.classify(edit self, counter: u64) -> Outcome {
  tested claim same as Receiver.classify_in_full
  claim never allocates
  claim never frees
  claim terminates

  // A receiver that hasn't started takes any counter, so it needs no test of its own here.
  if counter != @expected { return @classify_unexpected(counter) }

  @accept_in_order(1)
  Outcome { verdict: :ok }
}

// Classifies frames in the order that they arrived, and writes what `counters[i]` means to
// `outcomes[i]`. The caller provides the room, so that no cycle has to allocate.
pub simd fn Receiver.classify_batch(edit self, counters: [u64], edit outcomes: [Outcome]) {
  require outcomes.size == counters.size
  tested claim same as Receiver.classify_batch_in_full
  claim never allocates
  claim never frees
  claim terminates

  var at: Size = 0
  while at + block_size <= counters.size {
    invariant self == Receiver.classify_batch_in_full.after(at).self
    invariant outcomes == Receiver.classify_batch_in_full.after(at).outcomes

    if @is_block_in_order(counters, at) {
      // Each counter in the block follows the one before, so the full machine accepts each in turn.
      prove every i in at..at + block_size { counters[i] == @expected_after(u64(i - at)) }
      prove @expected_after(0) == @expected
      prove every i in at..at + block_size {
        counters[i] <= @config.largest_counter
          and @expected_after(u64(i + 1 - at))
            == if counters[i] == @config.largest_counter { 0 } else { counters[i] + 1 }
      } by {
        mask_wraps(@config, @expected, u64(i - at))
      }

      prove every i in at + 1..at + block_size + 1 {
        Receiver.classify_batch_in_full.after(i).self == Receiver {
          ..self,
          has_started: true,
          expected: @expected_after(u64(i - at)),
          repeats: 0,
        }
      }

      for i in at..at + block_size {
        invariant outcomes == Receiver.classify_batch_in_full.after(i).outcomes

        outcomes[i] = Outcome { verdict: :ok }
      }

      @accept_in_order(block_size)
    } else {
      for i in at..at + block_size {
        invariant self == Receiver.classify_batch_in_full.after(i).self
        invariant outcomes == Receiver.classify_batch_in_full.after(i).outcomes

        outcomes[i] = @classify(counters[i])
      }
    }

    at += block_size
  }

  for i in at..counters.size {
    invariant self == Receiver.classify_batch_in_full.after(i).self
    invariant outcomes == Receiver.classify_batch_in_full.after(i).outcomes

    outcomes[i] = @classify(counters[i])
  }
}

// It doesn't stop at the first difference, so that the loop becomes vector instructions.
inline fn Receiver.is_block_in_order(self, counters: [u64], at: Size) -> Bool {
  require at + block_size <= counters.size
  claim if result {
    every k in 0..block_size { counters[at + k] == @expected_after(u64(k)) }
  }

  var differences: u64 = 0
  for k in 0..block_size { differences |= counters[at + k] ^ @expected_after(u64(k)) }
  differences == 0
}

inline fn Receiver.accept_in_order(edit self, frames: u64) {
  @has_started = true
  @expected = @expected_after(frames)
  @repeats = 0
}

// The counter that will be next once this many more frames have arrived in order.
inline fn Receiver.expected_after(self, frames: u64) -> u64 {
  (@expected +% frames) & @config.largest_counter
}

// Masking a sum wraps it just as the full state machine's comparison does.
proof fn mask_wraps(config: Config, start: u64, frames: u64) {
  spec largest = config.largest_counter
  spec counter = (start +% frames) & largest

  claim counter <= largest
  claim (start +% (frames +% 1)) & largest == if counter == largest { 0 } else { counter + 1 }
}
