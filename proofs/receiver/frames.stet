// What a plain receiver makes of each kind of frame, and how many repeats it lets a sender have.

part of proved

pub fn first_frame(edit receiver: Receiver, frame: Frame, counter: u64) -> Outcome {
  proved require not receiver.has_started and counter == frame % lap(receiver)
  claim result == Outcome { verdict: :ok, missing: 0 } and is_at(receiver, frame)
  claim receiver.repeats == 0 and receiver.config == old receiver.config

  receiver.classify(counter)
}

// A frame in order is ok, a gap is counted exactly, and it's lost just when it's past the
// tolerance.
pub fn newer_frame(edit receiver: Receiver, newest: Frame, frame: Frame, counter: u64) -> Outcome {
  proved require is_at(receiver, newest) and counter == frame % lap(receiver)
  proved require newest < frame <= newest + lap(receiver) / 2
  claim result.missing == frame - newest - 1 and is_at(receiver, frame)
  claim result.verdict == if frame - newest - 1 <= receiver.config.tolerance { :ok } else { :lost }
  claim receiver.repeats == 0 and receiver.config == old receiver.config

  receiver.classify(counter)
}

// A late frame is never acted on, and can't make the ones after it look new.
pub fn late_frame(edit receiver: Receiver, newest: Frame, frame: Frame, counter: u64) -> Outcome {
  proved require is_at(receiver, newest) and counter == frame % lap(receiver)
  proved require newest - lap(receiver) / 2 < frame < newest
  claim result == Outcome { verdict: :wrong_sequence, missing: 0 } and receiver == old receiver

  receiver.classify(counter)
}

// Nor is a second copy of the newest frame.
pub fn same_frame(edit receiver: Receiver, newest: Frame, counter: u64) -> Outcome {
  proved require is_at(receiver, newest) and counter == newest % lap(receiver)
  claim result.missing == 0 and is_at(receiver, newest)
  claim result.verdict
    == if old receiver.repeats < receiver.config.max_repeats { :repeated } else { :wrong_sequence }

  claim if result.verdict is :repeated {
    receiver.repeats == old receiver.repeats + 1 and receiver.config == old receiver.config
  } else {
    receiver == old receiver
  }

  receiver.classify(counter)
}

pub fn oversized_counter(edit receiver: Receiver, counter: u64) -> Outcome {
  proved require counter >= lap(receiver)
  claim result == Outcome { verdict: :wrong_sequence, missing: 0 } and receiver == old receiver

  receiver.classify(counter)
}

// Counts the repeated verdicts since the last new frame. Whatever arrives, and whatever is mixed in
// with the repeats, the receiver's own count is right and stays within the limit.
pub fn repeats_since_new_frame(edit receiver: Receiver, counters: [u64]) -> Size {
  proved require receiver.repeats == 0
  claim result == receiver.repeats and result <= (old receiver).config.max_repeats

  var repeats: Size = 0
  for counter in counters {
    match receiver.classify(counter).verdict {
      :ok | :lost => repeats = 0
      :repeated => repeats += 1
      :wrong_sequence => {}
    }
  }

  repeats
}
