// What a controller calls on every cycle. Each call gives the full state machine's answers, and
// skips it for frames that are in order.

part of seqguard

// A batch is tested this many frames at a time, which is two AVX2 vectors of counters.
const block_size = 8

// Says what a frame means, and updates the receiver.
pub inline fn Receiver.classify(edit self, counter: u64) -> Outcome {
  claim same as Receiver.classify_in_full
  claim never allocates
  claim never frees
  claim terminates

  // A receiver that hasn't started takes any counter, so it needs no test of its own here.
  if counter != @expected { return @classify_in_full(counter) }

  @accept_in_order(1)
  Outcome { verdict: :ok }
}

// Classifies frames in the order that they arrived, and writes what `counters[i]` means to
// `outcomes[i]`. The caller provides the room, so that no cycle has to allocate.
pub simd fn Receiver.classify_batch(edit self, counters: [u64], edit outcomes: [Outcome]) {
  require outcomes.size == counters.size
  tested claim same as Receiver.classify_batch_in_full
  claim never allocates
  claim never frees
  claim terminates

  var at: Size = 0
  while at + block_size <= counters.size {
    if @is_block_in_order(counters, at) {
      for i in at..at + block_size { outcomes[i] = Outcome { verdict: :ok } }
      @accept_in_order(block_size)
    } else {
      for i in at..at + block_size { outcomes[i] = @classify(counters[i]) }
    }

    at += block_size
  }

  for i in at..counters.size { outcomes[i] = @classify(counters[i]) }
}

// It doesn't stop at the first difference, so that the loop becomes vector instructions.
inline fn Receiver.is_block_in_order(self, counters: [u64], at: Size) -> Bool {
  require at + block_size <= counters.size

  var differences: u64 = 0
  for k in 0..block_size { differences |= counters[at + k] ^ @expected_after(u64(k)) }
  differences == 0
}

inline fn Receiver.accept_in_order(edit self, frames: u64) {
  @has_started = true
  @expected = @expected_after(frames)
  @repeats = 0
}

// The counter that will be next once this many more frames have arrived in order.
inline fn Receiver.expected_after(self, frames: u64) -> u64 {
  (@expected +% frames) & @config.largest_counter
}
