// What a supervised controller calls on every cycle. Each call gives the full state machine's
// answers, and skips it for frames that are in order.

part of seqguard

// Checks the time, says what a frame means and whether to act on it, and updates the connection.
pub inline fn Connection.classify(edit self, counter: u64, now: u64) -> Decision {
  tested claim same as Connection.classify_in_full
  claim never allocates
  claim never frees
  claim terminates

  if counter != @receiver.expected { return @classify_in_full(counter, now) }
  @accept_in_order(1, now)
}

// Classifies frames in the order that they arrived, and writes what `counters[i]` means to
// `decisions[i]`. An empty batch is a poll.
pub simd fn Connection.classify_batch(
  edit self,
  counters: [u64],
  now: u64,
  edit decisions: [Decision],
) {
  require decisions.size == counters.size
  tested claim same as Connection.classify_batch_in_full
  claim never allocates
  claim never frees
  claim terminates

  if counters.is_empty() { return @poll(now) }
  for start in 0..counters.size by window_size {
    end = min(start + window_size, counters.size)
    @classify_window(counters[start..end], now, edit decisions[start..end])
  }
}

inline fn Connection.classify_window(
  edit self,
  counters: [u64],
  now: u64,
  edit decisions: [Decision],
) {
  require decisions.size == counters.size
  proved require counters.size > 0

  if @receiver.expects_all(counters) {
    decisions.fill(@accept_in_order(u64(counters.size), now))
  } else {
    for at, counter in counters { decisions[at] = @classify(counter, now) }
  }
}

// It doesn't stop at the first difference, so that the loop can use vectors.
inline fn Receiver.expects_all(self, counters: [u64]) -> Bool {
  var differences: u64 = 0
  for at, counter in counters { differences |= counter ^ @expected_after(u64(at)) }
  differences == 0
}

// Frames in order can't trip a connection or make it live, so they all get one decision.
inline fn Connection.accept_in_order(edit self, frames: u64, now: u64) -> Decision {
  @poll(now)
  @receiver.accept_in_order(frames)
  @last_ok_time = now
  if frames < @settings.run - @clean_frames {
    @clean_frames += frames
  } else {
    @clean_frames = @settings.run
    @budget_left = @settings.budget
  }

  Decision { verdict: :ok, should_act: @is_live() }
}
