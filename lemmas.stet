// The facts about bits and runs of frames that the short path's proofs rest on.

part of seqguard

// Masking a counter wraps it just as the full state machine's comparison does.
internal proof fn successor_wraps(config: Config, counter: u64) {
  spec largest = config.largest_counter

  require counter <= largest

  claim config.counter_after(counter) == if counter == largest { 0 } else { counter + 1 }
}

// A sum can be masked at each step, or only at the end.
proof fn mask_wraps(config: Config, start: u64, frames: u64) {
  spec largest = config.largest_counter
  spec counter = (start +% frames) & largest

  claim counter <= largest
  claim (start +% (frames +% 1)) & largest == config.counter_after(counter)
}

// Masking a difference counts the steps forward, across a wrap too.
proof fn difference_wraps(config: Config, from: u64, to: u64) {
  spec largest = config.largest_counter

  require from <= largest, to <= largest

  claim (to -% from) & largest == config.steps_between(from, to)
}

// A counter has bits above its width exactly when it's oversized.
proof fn extra_bits(config: Config, counter: u64, low: u64) {
  spec largest = config.largest_counter

  claim if counter <= largest { low | (counter & ~largest) == low }
  claim if counter > largest { low | (counter & ~largest) > largest }
}

// Shifting a mask past its lowest set bit skips only clear bits, and keeps the rest.
proof fn drop_lowest_bit(breaks: u64) {
  spec run = breaks.trailing_zeros()

  require breaks != 0

  claim run < 64 and has_bit(breaks, run)
  claim every k in 0..run { not has_bit(breaks, k) }
  claim every k in 1..64 {
    has_bit((breaks >> run >> 1) & ~u64(1), k) == has_bit(breaks, k + run + 1)
  }
}

// The receiver once the full state machine has had the first `frames` of a batch.
internal spec fn Receiver.state_after(self, counters: [u64], frames: Int) -> Receiver {
  require 0 <= frames <= counters.size
  decreases frames

  if frames == 0 { return self }
  var receiver = @state_after(counters, frames - 1)
  _ = receiver.classify_in_full(counters[frames - 1])
  receiver
}

// What the full state machine says of one frame of a batch.
internal spec fn Receiver.outcome_at(self, counters: [u64], at: Int) -> Outcome {
  require 0 <= at < counters.size

  var receiver = @state_after(counters, at)
  receiver.classify_in_full(counters[at])
}

// The full state machine accepts each frame of a run that's in order. Here and in `unbroken_run`,
// an importer's proof needs the positions to be Sizes, to show that they fit a u64.
proof fn run_is_accepted(start: Receiver, counters: [u64], from: Size, to: Size) {
  spec before = start.state_after(counters, from)

  require 0 <= from <= to <= counters.size
  require every i in from..to { counters[i] == before.expected_after(u64(i - from)) }
  decreases to - from

  claim before.expected_after(0) == before.expected
  claim if from < to {
    start.state_after(counters, to) == Receiver {
      ..before,
      has_started: true,
      expected: before.expected_after(u64(to - from)),
      repeats: 0,
    }
  }

  claim every i in from..to { start.outcome_at(counters, i) == Outcome { verdict: :ok } }

  if from < to {
    run_is_accepted(start, counters, from, to - 1)
    mask_wraps(before.config, before.expected, u64(to - 1 - from))
    successor_wraps(before.config, counters[to - 1])
  }
}

// A run in which each counter follows the one before is in order.
proof fn unbroken_run(before: Receiver, counters: [u64], from: Size, to: Size) {
  require 0 <= from <= to <= counters.size
  require if from < to { counters[from] == before.expected }
  require every i in from + 1..to { counters[i] == before.config.counter_after(counters[i - 1]) }
  decreases to - from
  claim every i in from..to { counters[i] == before.expected_after(u64(i - from)) }

  if from + 1 < to {
    unbroken_run(before, counters, from, to - 1)
    mask_wraps(before.config, before.expected, u64(to - 2 - from))
  }
}

// The frames that the full state machine expects are those that count up from where it started.
proof fn order_counts_up(start: Receiver, counters: [u64], frames: Size) {
  require frames <= counters.size and start.is_in_order(counters)
  decreases frames
  claim every i in 0..frames { counters[i] == start.expected_after(u64(i)) }

  if frames > 0 {
    order_counts_up(start, counters, frames - 1)
    run_is_accepted(start, counters, 0, frames - 1)
  }
}

// A batch can be cut anywhere.
internal proof fn slice_agrees(start: Receiver, counters: [u64], from: Int, to: Int) {
  spec before = start.state_after(counters, from)

  require 0 <= from <= to <= counters.size

  claim every i in from..to + 1 {
    before.state_after(counters[from..to], i - from) == start.state_after(counters, i)
  }

  claim every i in from..to {
    before.outcome_at(counters[from..to], i - from) == start.outcome_at(counters, i)
  }
}

// A supervised connection once its full state machine has had the first `frames` of a batch.
internal spec fn Connection.state_after(
  self,
  counters: [u64],
  now: u64,
  frames: Int,
) -> Connection {
  require 0 <= frames <= counters.size
  decreases frames

  if frames == 0 { return self }
  var connection = @state_after(counters, now, frames - 1)
  _ = connection.classify_in_full(counters[frames - 1], now)
  connection
}

// What that machine decides for one frame of a batch.
internal spec fn Connection.decision_at(self, counters: [u64], now: u64, at: Int) -> Decision {
  require 0 <= at < counters.size

  var connection = @state_after(counters, now, at)
  connection.classify_in_full(counters[at], now)
}

internal spec fn Connection.after_poll(self, now: u64) -> Connection {
  var connection = self
  connection.poll(now)
  connection
}

// The connection once the short path has accepted this many frames at once.
spec fn Connection.after_accepting(self, frames: u64, now: u64) -> Connection {
  var connection = self
  _ = connection.accept_in_order(frames, now)
  connection
}

// The connection once the full state machine has had one frame, and what it decides.
spec fn Connection.after_frame(self, counter: u64, now: u64) -> (Connection, Decision) {
  var connection = self
  decision = connection.classify_in_full(counter, now)
  (connection, decision)
}

// Only the first frame of a run that's in order can find a fault, since they all have one time.
proof fn one_more_is_accepted(start: Connection, frames: u64, now: u64) {
  spec before = if frames == 0 { start } else { start.after_accepting(frames, now) }
  spec after = start.after_accepting(frames + 1, now)

  require frames < u64.max_value()

  claim before.after_frame(start.receiver.expected_after(frames), now)
    == (after, Decision { verdict: :ok, should_act: after.is_live() })

  mask_wraps(start.receiver.config, start.receiver.expected, frames)
  successor_wraps(start.receiver.config, start.receiver.expected_after(frames))
  prove start.receiver.expected_after(0) == start.receiver.expected
}

proof fn supervised_run_is_accepted(start: Connection, counters: [u64], now: u64, frames: Size) {
  spec after = start.after_accepting(u64(frames), now)

  require frames <= counters.size
  require every i in 0..frames { counters[i] == start.receiver.expected_after(u64(i)) }
  decreases frames

  claim if frames > 0 { start.state_after(counters, now, frames) == after }
  claim every i in 0..frames {
    start.decision_at(counters, now, i) == Decision { verdict: :ok, should_act: after.is_live() }
  }

  if frames > 0 {
    supervised_run_is_accepted(start, counters, now, frames - 1)
    one_more_is_accepted(start, u64(frames - 1), now)
  }
}

proof fn supervised_order_counts_up(start: Connection, counters: [u64], now: u64, frames: Size) {
  require frames <= counters.size and start.is_in_order(counters, now)
  decreases frames
  claim every i in 0..frames { counters[i] == start.receiver.expected_after(u64(i)) }

  if frames > 0 {
    supervised_order_counts_up(start, counters, now, frames - 1)
    supervised_run_is_accepted(start, counters, now, frames - 1)
  }
}

// A supervised batch can be cut anywhere too.
internal proof fn supervised_slice_agrees(
  start: Connection,
  counters: [u64],
  now: u64,
  from: Int,
  to: Int,
) {
  spec before = start.state_after(counters, now, from)

  require 0 <= from <= to <= counters.size

  claim every i in from..to + 1 {
    before.state_after(counters[from..to], now, i - from) == start.state_after(counters, now, i)
  }

  claim every i in from..to {
    before.decision_at(counters[from..to], now, i - from) == start.decision_at(counters, now, i)
  }
}
