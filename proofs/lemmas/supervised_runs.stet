// What a connection's full state machine does with a run of frames, for its short path's proofs.

part of seqguard

// The connection once the short path has accepted this many frames at once.
spec fn Connection.after_accepting(self, frames: u64, now: u64) -> Connection {
  var connection = self
  _ = connection.accept_in_order(frames, now)
  connection
}

// Only the first frame of a run that's in order can find a fault, since they all have one time.
proof fn one_more_is_accepted(start: Connection, frames: u64, now: u64) {
  spec before = if frames == 0 { start } else { start.after_accepting(frames, now) }
  spec after = start.after_accepting(frames + 1, now)
  spec counter = start.receiver.expected_after(frames)

  require frames < u64.max_value()

  claim before.state_after([counter], now, 1) == after
  claim before.decision_at([counter], now, 0)
    == Decision { verdict: :ok, should_act: after.is_live() }

  mask_wraps(start.receiver.config, start.receiver.expected, frames)
  successor_wraps(start.receiver.config, counter)
  prove start.receiver.expected_after(0) == start.receiver.expected
}

proof fn supervised_run_is_accepted(start: Connection, counters: [u64], now: u64, frames: Size) {
  spec after = start.after_accepting(u64(frames), now)

  require frames <= counters.size
  require every i in 0..frames { counters[i] == start.receiver.expected_after(u64(i)) }
  decreases frames

  claim if frames > 0 { start.state_after(counters, now, frames) == after }
  claim every i in 0..frames {
    start.decision_at(counters, now, i) == Decision { verdict: :ok, should_act: after.is_live() }
  }

  if frames > 0 {
    supervised_run_is_accepted(start, counters, now, frames - 1)
    one_more_is_accepted(start, u64(frames - 1), now)
  }
}

proof fn supervised_order_counts_up(start: Connection, counters: [u64], now: u64, frames: Size) {
  require frames <= counters.size and start.is_in_order(counters, now)
  decreases frames
  claim every i in 0..frames { counters[i] == start.receiver.expected_after(u64(i)) }

  if frames > 0 {
    supervised_order_counts_up(start, counters, now, frames - 1)
    supervised_run_is_accepted(start, counters, now, frames - 1)
  }
}

// A supervised batch can be cut anywhere too.
internal proof fn supervised_slice_agrees(
  start: Connection,
  counters: [u64],
  now: u64,
  from: Int,
  to: Int,
) {
  spec before = start.state_after(counters, now, from)

  require 0 <= from <= to <= counters.size

  claim every i in from..to + 1 {
    before.state_after(counters[from..to], now, i - from) == start.state_after(counters, now, i)
  }

  claim every i in from..to {
    before.decision_at(counters[from..to], now, i - from) == start.decision_at(counters, now, i)
  }
}
