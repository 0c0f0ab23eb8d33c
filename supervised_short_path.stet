// What a supervised controller calls on every cycle. Each call gives the full state machine's
// answers, and skips it for frames that are in order.

part of seqguard

// Neither the connection's state machine nor its receiver's has been run.
spec fn skips_supervised_machine() -> Bool {
  Connection.classify_in_full never called and skips_state_machine()
}

// Each frame is the one that the full state machine would expect by then.
spec fn Connection.is_in_order(self, counters: [u64], now: u64) -> Bool {
  every i in 0..counters.size {
    counters[i] == @state_after(counters, now, i).receiver.expected
  }
}

// Checks the time, says what a frame means and whether to act on it, and updates the connection.
pub inline fn Connection.classify(edit self, counter: u64, now: u64) -> Decision {
  claim same as Connection.classify_in_full
  claim never allocates
  claim never frees
  claim terminates

  claim if counter == old @receiver.expected { skips_supervised_machine() }

  proof successor_wraps(@receiver.config, @receiver.expected)
  if counter != @receiver.expected { return @classify_in_full(counter, now) }
  @accept_in_order(1, now)
}

// Classifies frames in the order that they arrived, and writes what `counters[i]` means to
// `decisions[i]`. An empty batch is a poll.
pub simd fn Connection.classify_batch(
  edit self,
  counters: [u64],
  now: u64,
  edit decisions: [Decision],
) {
  require decisions.size == counters.size
  claim same as Connection.classify_batch_in_full
  claim never allocates
  claim never frees
  claim terminates

  // A batch that's all in order skips the state machine too.
  claim if (old self).is_in_order(counters, now) { skips_supervised_machine() }

  if counters.is_empty() { return @poll(now) }
  for start in 0..counters.size by window_size {
    invariant self == (old self).state_after(counters, now, min(start, counters.size))

    end = min(start + window_size, counters.size)
    proof supervised_slice_agrees(old self, counters, now, start, end)
    @classify_window(counters[start..end], now, edit decisions[start..end])
  }
}

inline fn Connection.classify_window(
  edit self,
  counters: [u64],
  now: u64,
  edit decisions: [Decision],
) {
  require decisions.size == counters.size
  proved require counters.size > 0
  claim self == (old self).state_after(counters, now, counters.size)
  claim every i in 0..counters.size { decisions[i] == (old self).decision_at(counters, now, i) }
  claim if (old self).is_in_order(counters, now) { skips_supervised_machine() }

  proof if @is_in_order(counters, now) {
    supervised_order_counts_up(self, counters, now, counters.size)
  }

  if @receiver.expects_all(counters) {
    proof supervised_run_is_accepted(self, counters, now, counters.size)
    decisions.fill(@accept_in_order(u64(counters.size), now))
  } else {
    for at, counter in counters { decisions[at] = @classify(counter, now) }
  }
}

// It doesn't stop at the first difference, so that the loop can use vectors.
inline fn Receiver.expects_all(self, counters: [u64]) -> Bool {
  claim result == every i in 0..counters.size { counters[i] == @expected_after(u64(i)) }

  var differences: u64 = 0
  for at, counter in counters { differences |= counter ^ @expected_after(u64(at)) }
  differences == 0
}

// Frames in order can't trip a connection or make it live, so they all get one decision.
inline fn Connection.accept_in_order(edit self, frames: u64, now: u64) -> Decision {
  @poll(now)
  @receiver.accept_in_order(frames)
  @last_ok_time = now
  if frames < @settings.run - @clean_frames {
    @clean_frames += frames
  } else {
    @clean_frames = @settings.run
    @budget_left = @settings.budget
  }

  Decision { verdict: :ok, should_act: @is_live() }
}
