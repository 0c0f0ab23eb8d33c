// The rules for a whole stream, with gaps, repeats and late frames mixed in any way. `frames` has
// the sender's numbers in the order that they arrived, and `counters` what the receiver saw of
// them.

part of proved

// The highest number among the first `count` frames to arrive.
spec fn newest_of(frames: [Frame], count: Int) -> Int {
  require 1 <= count <= frames.size
  decreases count
  claim every i in 0..count { frames[i] <= result }
  claim any i in 0..count { frames[i] == result }

  if count == 1 { frames[0] } else { max(newest_of(frames, count - 1), frames[count - 1]) }
}

// All that's assumed of a stream is the half-lap limit.
spec fn is_stream(frames: [Frame], counters: [u64], lap: Int) -> Bool {
  lap > 0
    and counters.size == frames.size
    and (every i in 0..frames.size { counters[i] == frames[i] % lap })
    and every i in 1..frames.size { is_within_half_lap(frames[i], newest_of(frames, i), lap) }
}

// The assumption can be met. This stream has a repeat, a gap across the wrap, a late frame and a
// jump of half a lap.
pub proof fn mixed_stream_is_covered() {
  claim is_stream([14, 15, 15, 18, 17, 26], [14, 15, 15, 2, 1, 10], 16)
}

// Whether the frame that arrived at `at` is newer than all those before it.
spec fn is_new(frames: [Frame], at: Int) -> Bool {
  require 0 <= at < frames.size

  at == 0 or frames[at] > newest_of(frames, at)
}

// How many frames it jumped over.
spec fn gap_before(frames: [Frame], at: Int) -> Int {
  require 0 <= at < frames.size

  if at == 0 { 0 } else { max(frames[at] - newest_of(frames, at) - 1, 0) }
}

// How many of the first `count` frames to arrive have this number.
spec fn copies_of(frames: [Frame], count: Int, number: Int) -> Int {
  require 0 <= count <= frames.size

  frames[..count].count(frame => frame == number)
}

spec fn is_judged_rightly(outcome: Outcome, frames: [Frame], at: Int, config: Config) -> Bool {
  require 0 <= at < frames.size

  outcome.missing == gap_before(frames, at)
    and if is_new(frames, at) {
      outcome.verdict == if gap_before(frames, at) <= config.tolerance { :ok } else { :lost }
    } else if frames[at] == newest_of(frames, at) {
      outcome.verdict
        == if copies_of(frames, at, frames[at]) <= config.max_repeats {
          :repeated
        } else {
          :wrong_sequence
        }
    } else {
      outcome.verdict is :wrong_sequence
    }
}

// Whether the frame with this number came in its turn, before any newer one did.
spec fn came_in_turn(frames: [Frame], number: Int) -> Bool {
  any at in 0..frames.size {
    frames[at] == number and every i in 0..at { frames[i] < number }
  }
}

// Counts the numbers between the first frame and the newest that never came, or only came late.
spec fn skipped_frames(frames: [Frame]) -> Int {
  if frames.size == 0 { return 0 }
  range_list(frames[0], newest_of(frames, frames.size) + 1)
    .count(number => not came_in_turn(frames, number))
}

// Adding up the gaps counts each skipped frame once.
proof fn gaps_add_up(frames: [Frame], outcomes: [Outcome], count: Int) {
  spec newest = newest_of(frames, count)

  require 1 <= count <= frames.size and outcomes.size == frames.size
  require every i in 0..frames.size { outcomes[i].missing == gap_before(frames, i) }
  decreases count

  claim outcomes[..count].sum(outcome => outcome.missing)
    == range_list(frames[0], newest + 1).count(number => not came_in_turn(frames, number))

  if count > 1 {
    gaps_add_up(frames, outcomes, count - 1)
    before = newest_of(frames, count - 1)
    if newest > before {
      prove came_in_turn(frames, newest)
      prove range_list(before + 1, newest).count(number => not came_in_turn(frames, number))
        == newest - before - 1
    }
  }
}

// The full state machine keeps track of the newest frame and its copies, so it judges each rightly.
proof fn receiver_follows(start: Receiver, frames: [Frame], counters: [u64], count: Int) {
  spec receiver = start.state_after(counters, count)

  require not start.has_started and is_stream(frames, counters, lap(start))
  require 0 <= count <= frames.size
  decreases count

  claim receiver.config == start.config
  claim if count > 0 { is_at(receiver, newest_of(frames, count)) }
  claim if count > 0 {
    receiver.repeats
      == min(copies_of(frames, count, newest_of(frames, count)) - 1, start.config.max_repeats)
  }

  claim every i in 0..count {
    is_judged_rightly(start.outcome_at(counters, i), frames, i, start.config)
  }

  if count > 0 {
    at = count - 1
    receiver_follows(start, frames, counters, at)

    // A new frame is its own first copy. Without these steps, the proof takes a long search.
    prove if is_new(frames, at) { copies_of(frames, count, frames[at]) == 1 }
    prove if at > 0 and frames[at] < newest_of(frames, at) {
      counters[at] != newest_of(frames, at) % lap(start)
    }

    prove is_judged_rightly(start.outcome_at(counters, at), frames, at, start.config) by {
      cases at == 0
      cases is_new(frames, at)
    }
  }
}

// A controller may hand over the next frame by itself, or up to this many as a batch.
pub type Call = single | batch(Size)

// Makes those calls, and passes any frames that are left as one more batch. However a stream is
// cut, it gets the outcomes and the final state that the full state machine gives frame by frame.
fn deliver(edit receiver: Receiver, counters: [u64], calls: [Call], edit outcomes: [Outcome]) {
  require outcomes.size == counters.size
  claim receiver == (old receiver).state_after(counters, counters.size)
  claim every i in 0..counters.size { outcomes[i] == (old receiver).outcome_at(counters, i) }

  var at: Size = 0
  for call in calls {
    invariant at <= counters.size and receiver == (old receiver).state_after(counters, at)
    invariant every i in 0..at { outcomes[i] == (old receiver).outcome_at(counters, i) }

    match call {
      :single => if at < counters.size {
        outcomes[at] = receiver.classify(counters[at])
        at += 1
      }
      :batch(size) => {
        end = min(at + size, counters.size)
        proof slice_agrees(old receiver, counters, at, end)
        receiver.classify_batch(counters[at..end], edit outcomes[at..end])
        at = end
      }
    }
  }

  proof slice_agrees(old receiver, counters, at, counters.size)
  receiver.classify_batch(counters[at..], edit outcomes[at..])
}

pub fn whole_stream(
  config: Config,
  frames: [Frame],
  counters: [u64],
  calls: [Call],
  edit outcomes: [Outcome],
) {
  require outcomes.size == counters.size
  proved require is_stream(frames, counters, 1 << config.width)
  claim every i in 0..frames.size { is_judged_rightly(outcomes[i], frames, i, config) }

  // No frame is ok twice.
  claim every j in 0..frames.size {
    every i in 0..j {
      if outcomes[i].verdict is :ok and outcomes[j].verdict is :ok { frames[i] != frames[j] }
    }
  }

  // Ok frames only go forward, past every frame that came before, whatever its verdict was.
  claim every j in 0..frames.size {
    if outcomes[j].verdict is :ok {
      every i in 0..j { frames[i] < frames[j] }
    }
  }

  // The missing counts add up to the frames that were skipped.
  claim outcomes.sum(outcome => outcome.missing) == skipped_frames(frames)

  var receiver = Receiver(config)
  proof receiver_follows(receiver, frames, counters, frames.size)
  deliver(edit receiver, counters, calls, edit outcomes)
  proof if frames.size > 0 { gaps_add_up(frames, outcomes, frames.size) }
}
