// What a controller calls on every cycle. Each call gives the full state machine's answers, and
// skips it for frames that are in order.

part of seqguard

// A block of counters fills one AVX-512 vector, or two for AVX2.
const block_size = 8

// A batch is tested this many frames at a time.
const window_size = 64

// Neither form of the state machine has been run.
spec fn skips_state_machine() -> Bool {
  Receiver.classify_in_full never called and Receiver.step never called
}

// Each frame is the one that the full state machine would expect by then.
spec fn Receiver.is_in_order(self, counters: [u64]) -> Bool {
  every i in 0..counters.size { counters[i] == @state_after(counters, i).expected }
}

// Says what a frame means, and updates the receiver.
pub inline fn Receiver.classify(edit self, counter: u64) -> Outcome {
  claim same as Receiver.classify_in_full
  claim never allocates
  claim never frees
  claim terminates

  claim if counter == old @expected { skips_state_machine() }

  // A receiver that hasn't started takes any counter, so it needs no test of its own here.
  if counter != @expected { return @classify_unexpected(counter) }

  @accept_in_order(1)
  Outcome { verdict: :ok }
}

// Classifies frames in the order that they arrived, and writes what `counters[i]` means to
// `outcomes[i]`. The caller provides the room, so that no cycle has to allocate.
pub simd fn Receiver.classify_batch(edit self, counters: [u64], edit outcomes: [Outcome]) {
  require outcomes.size == counters.size
  claim same as Receiver.classify_batch_in_full
  claim never allocates
  claim never frees
  claim terminates

  // A batch that's all in order skips the state machine too.
  claim if (old self).is_in_order(counters) { skips_state_machine() }

  if counters.size <= window_size {
    @classify_window(counters, edit outcomes)
  } else {
    @classify_long_batch(counters, edit outcomes)
  }
}

simd fn Receiver.classify_long_batch(edit self, counters: [u64], edit outcomes: [Outcome]) {
  require outcomes.size == counters.size
  claim self == (old self).state_after(counters, counters.size)
  claim every i in 0..counters.size { outcomes[i] == (old self).outcome_at(counters, i) }
  claim if (old self).is_in_order(counters) { skips_state_machine() }

  for start in 0..counters.size by window_size {
    // Each window starts from the state that the full machine has reached there.
    invariant self == (old self).state_after(counters, min(start, counters.size))

    end = min(start + window_size, counters.size)
    proof slice_agrees(old self, counters, start, end)
    @classify_window(counters[start..end], edit outcomes[start..end])
  }
}

inline fn Receiver.classify_window(edit self, counters: [u64], edit outcomes: [Outcome]) {
  require outcomes.size == counters.size
  proved require counters.size <= window_size
  claim self == (old self).state_after(counters, counters.size)
  claim every i in 0..counters.size { outcomes[i] == (old self).outcome_at(counters, i) }
  claim if (old self).is_in_order(counters) { skips_state_machine() }

  if counters.size <= block_size { return @classify_each(counters, edit outcomes) }

  spec is_clean = @is_in_order(counters)
  proof if is_clean { order_counts_up(self, counters, counters.size) }

  // This always does a whole window's blocks, and those that would pass the end go over the last
  // frames again. That's quicker than a loop whose length the processor can't predict.
  var differences = [u64(0); block_size]
  for block in 0..window_size / block_size {
    invariant every i in 0..min(block * block_size, counters.size) {
      outcomes[i] == Outcome { verdict: :ok }
    }

    invariant if every k in 0..block_size { differences[k] == 0 } {
      every i in 0..min(block * block_size, counters.size) {
        counters[i] == @expected_after(u64(i))
      }
    }

    invariant if is_clean {
      every k in 0..block_size { differences[k] == 0 }
    }

    at = min(block * block_size, counters.size - block_size)
    @compare_block(counters, at, edit differences)
    outcomes[at..at + block_size].fill(Outcome { verdict: :ok })
  }

  if nonzero_lanes(differences) == 0 {
    proof run_is_accepted(self, counters, 0, counters.size)
    @accept_in_order(u64(counters.size))
  } else {
    @correct_window(counters, edit outcomes)
  }
}

// Leaves a lane zero only if it was already, and its frame is in order.
inline fn Receiver.compare_block(
  self,
  counters: [u64],
  at: Size,
  edit differences: [u64; block_size],
) {
  require at + block_size <= counters.size
  claim every k in 0..block_size {
    if differences[k] == 0 { (old differences)[k] == 0 }
  }

  claim every i in at..at + block_size {
    if differences[i - at] == 0 { counters[i] == @expected_after(u64(i)) }
  }

  claim every k in 0..block_size {
    if (old differences)[k] == 0 and counters[at + k] == @expected_after(u64(at + k)) {
      differences[k] == 0
    }
  }

  for k in 0..block_size {
    differences[k] |= counters[at + k] ^ @expected_after(u64(at + k))
  }
}

fn Receiver.classify_each(edit self, counters: [u64], edit outcomes: [Outcome]) {
  require outcomes.size == counters.size
  claim same as Receiver.classify_batch_in_full
  claim if (old self).is_in_order(counters) { skips_state_machine() }

  for at, counter in counters {
    invariant self == (old self).state_after(counters, at)

    outcomes[at] = @classify(counter)
  }
}

// Sets bit k if `row[k]` isn't zero, which takes one vector comparison.
inline fn nonzero_lanes(row: [u64; block_size]) -> u8 {
  claim every k in 0..block_size { has_bit(result, k) == (row[k] != 0) }

  var lanes: u8 = 0
  for k in 0..block_size {
    lanes |= if row[k] != 0 { u8(1) << k } else { 0 }
  }

  lanes
}

inline fn Receiver.accept_in_order(edit self, frames: u64) {
  @has_started = true
  @expected = @expected_after(frames)
  @repeats = 0
}

// The counter that will be next once this many more frames have arrived in order.
inline fn Receiver.expected_after(self, frames: u64) -> u64 {
  (@expected +% frames) & @config.largest_counter
}
