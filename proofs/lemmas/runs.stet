// What a plain receiver's full state machine does with a run of frames, for its short path's
// proofs.

part of seqguard

// The full state machine accepts each frame of a run that's in order. Here and in `unbroken_run`,
// an importer's proof needs the positions to be Sizes, to show that they fit a u64.
proof fn run_is_accepted(start: Receiver, counters: [u64], from: Size, to: Size) {
  spec before = start.state_after(counters, from)

  require 0 <= from <= to <= counters.size
  require every i in from..to { counters[i] == before.expected_after(u64(i - from)) }
  decreases to - from

  claim before.expected_after(0) == before.expected
  claim if from < to {
    start.state_after(counters, to) == Receiver {
      ..before,
      has_started: true,
      expected: before.expected_after(u64(to - from)),
      repeats: 0,
    }
  }

  claim every i in from..to { start.outcome_at(counters, i) == Outcome { verdict: :ok } }

  if from < to {
    run_is_accepted(start, counters, from, to - 1)
    mask_wraps(before.config, before.expected, u64(to - 1 - from))
    successor_wraps(before.config, counters[to - 1])
  }
}

// A run in which each counter follows the one before is in order.
proof fn unbroken_run(before: Receiver, counters: [u64], from: Size, to: Size) {
  require 0 <= from <= to <= counters.size
  require if from < to { counters[from] == before.expected }
  require every i in from + 1..to { counters[i] == before.config.counter_after(counters[i - 1]) }
  decreases to - from
  claim every i in from..to { counters[i] == before.expected_after(u64(i - from)) }

  if from + 1 < to {
    unbroken_run(before, counters, from, to - 1)
    mask_wraps(before.config, before.expected, u64(to - 2 - from))
  }
}

// The frames that the full state machine expects are those that count up from where it started.
proof fn order_counts_up(start: Receiver, counters: [u64], frames: Size) {
  require frames <= counters.size and start.is_in_order(counters)
  decreases frames
  claim every i in 0..frames { counters[i] == start.expected_after(u64(i)) }

  if frames > 0 {
    order_counts_up(start, counters, frames - 1)
    run_is_accepted(start, counters, 0, frames - 1)
  }
}

// A batch can be cut anywhere.
internal proof fn slice_agrees(start: Receiver, counters: [u64], from: Int, to: Int) {
  spec before = start.state_after(counters, from)

  require 0 <= from <= to <= counters.size

  claim every i in from..to + 1 {
    before.state_after(counters[from..to], i - from) == start.state_after(counters, i)
  }

  claim every i in from..to {
    before.outcome_at(counters[from..to], i - from) == start.outcome_at(counters, i)
  }
}
