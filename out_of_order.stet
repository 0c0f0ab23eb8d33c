// What the short path does with frames that aren't in order. They come at random, so the
// processor can't predict a branch on one, and this code takes as few of those as it can.

part of seqguard

// It has no vectors, but `simd` keeps it out of line, so `classify` stays small in a caller's loop.
simd fn Receiver.classify_unexpected(edit self, counter: u64) -> Outcome {
  claim same as Receiver.classify_in_full

  if @has_started { @step(counter) } else { @classify_in_full(counter) }
}

// Visiting one break takes about as long as stepping through this many frames.
const frames_per_break = 3

// Classifies a window whose outcomes are all ok so far, by visiting only its breaks, which are the
// frames where the count doesn't go up by one.
simd fn Receiver.correct_window(edit self, counters: [u64], edit outcomes: [Outcome]) {
  require outcomes.size == counters.size
  proved require block_size < counters.size <= window_size
  proved require every i in 0..outcomes.size { outcomes[i] == Outcome { verdict: :ok } }
  claim self == (old self).state_after(counters, counters.size)
  claim every i in 0..counters.size { outcomes[i] == (old self).outcome_at(counters, i) }

  if not @has_started { return @classify_each(counters, edit outcomes) }

  size = counters.size
  var breaks = @find_breaks(counters)
  if breaks.count_ones() * frames_per_break > size { return @step_through(counters, edit outcomes) }

  // Bit 0 of `breaks` is always for the frame at `at`.
  var at: Size = 0
  while breaks != 0 {
    invariant at <= size and @has_started and self == (old self).state_after(counters, at)
    invariant every i in 0..at { outcomes[i] == (old self).outcome_at(counters, i) }
    invariant every i in at..size { outcomes[i] == Outcome { verdict: :ok } }
    invariant every k in 0..64 { has_bit(breaks, k) == @is_break(counters, at, k) }
    decreases size - at

    run = breaks.trailing_zeros()

    // The frames before the next break are in order, so they're rightly ok already.
    proof drop_lowest_bit(breaks)
    proof unbroken_run(self, counters, at, at + run)
    proof run_is_accepted(old self, counters, at, at + run)
    @pass_over(run)
    at += run
    outcomes[at] = @step(counters[at])
    at += 1

    // A refused frame leaves the receiver where it was, so the next one has to be compared again.
    // Past the end there's no next one, and `min` only saves a branch.
    is_break = (at < size) & (counters[min(at, size - 1)] != @expected)
    breaks = ((breaks >> run >> 1) & ~u64(1)) | u64(is_break)
  }

  proof unbroken_run(self, counters, at, size)
  proof run_is_accepted(old self, counters, at, size)
  @pass_over(size - at)
}

// Whether the frame `k` after the receiver's next one is a break. The next frame is one if it isn't
// the expected one, and a later frame is if its counter doesn't follow the one before it.
spec fn Receiver.is_break(self, counters: [u64], next: Size, k: Int) -> Bool {
  k >= 0
    and next + k < counters.size
    and counters[next + k]
      != if k == 0 { @expected } else { @config.counter_after(counters[next + k - 1]) }
}

// Sets bit k if frame k is a break. Its blocks overlap as `classify_window`'s do.
inline fn Receiver.find_breaks(self, counters: [u64]) -> u64 {
  require block_size < counters.size <= window_size
  claim every k in 0..64 { has_bit(result, k) == @is_break(counters, 0, k) }

  var breaks = u64(counters[0] != @expected)
  for block in 0..window_size / block_size {
    invariant every k in 0..64 {
      has_bit(breaks, k) == (k <= block * block_size and @is_break(counters, 0, k))
    }

    at = min(block * block_size + 1, counters.size - block_size)
    lanes = @config.block_breaks(counters, at)
    breaks |= u64(lanes) << at
  }

  breaks
}

// Sets bit k if the counter at `at + k` doesn't follow the one before it.
inline fn Config.block_breaks(self, counters: [u64], at: Size) -> u8 {
  require 1 <= at, at + block_size <= counters.size
  claim every k in 0..block_size {
    has_bit(result, k) == (counters[at + k] != @counter_after(counters[at + k - 1]))
  }

  var differences = [u64(0); block_size]
  for k in 0..block_size {
    differences[k] = counters[at + k] ^ @counter_after(counters[at + k - 1])
  }

  nonzero_lanes(differences)
}

// Accepts a run of frames that are in order, which may be empty.
inline fn Receiver.pass_over(edit self, frames: Size) {
  @expected = @expected_after(u64(frames))
  @repeats = if frames == 0 { @repeats } else { 0 }
}

fn Receiver.step_through(edit self, counters: [u64], edit outcomes: [Outcome]) {
  require outcomes.size == counters.size
  proved require @has_started
  claim same as Receiver.classify_batch_in_full

  for at, counter in counters { outcomes[at] = @step(counter) }
}

// The full state machine with no branches: each `if` only chooses between two ready values.
inline fn Receiver.step(edit self, counter: u64) -> Outcome {
  proved require @has_started
  claim same as Receiver.classify_in_full

  // An oversized counter keeps its extra bits, which make it neither new nor a repeat.
  largest = @config.largest_counter
  skipped = ((counter -% @expected) & largest) | (counter & ~largest)
  proof extra_bits(@config, counter, (counter -% @expected) & largest)
  prove if counter <= largest {
    skipped == @config.steps_between(@expected, counter)
      and @config.counter_after(counter) == if counter == largest { 0 } else { counter + 1 }
  } by {
    difference_wraps(@config, @expected, counter)
    successor_wraps(@config, counter)
  }

  var verdict: Verdict = if skipped > @config.tolerance { :lost } else { :ok }
  is_new = skipped <= largest / 2
  verdict = if is_new { verdict } else { :wrong_sequence }
  missing = if is_new { skipped } else { 0 }
  next = @config.counter_after(counter)
  @expected = if is_new { next } else { @expected }

  repeats = if is_new { 0 } else { @repeats }
  allowed = if skipped == largest { @config.max_repeats } else { 0 }
  verdict = if repeats < allowed { :repeated } else { verdict }
  @repeats = repeats + u64(repeats < allowed)
  Outcome { verdict, missing }
}
