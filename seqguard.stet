// Classifies the frames that a field bus delivers by their wrapping counters, so that a safety
// layer knows what each one means before an output acts on it.

pub module

part short_path, out_of_order, supervised, supervised_short_path

// These hold no code, only the facts that the short paths' proofs rest on.
part proofs/lemmas/bits, proofs/lemmas/runs, proofs/lemmas/supervised_runs

// A panic would stop a controller in the middle of its cycle.
must not panic

// What an integrator sets for one sender's counter. A lap is 2^width frames, after which the
// counter is back where it was.
pub type Config {
  pub readonly width: Int,
  pub readonly tolerance: u64,    // The most frames that one gap may skip without counting as loss.
  pub readonly max_repeats: u64,  // How many times one frame may arrive again.
  pub readonly largest_counter: u64,
}
  claim 1 <= @width <= 64 and @largest_counter == (1 << @width) - 1
  claim @tolerance <= @largest_counter / 2

pub type ConfigError = width_out_of_range(Int) | tolerance_above(u64)

ConfigError is Shown {
  fn text(self) -> Text {
    match self {
      :width_out_of_range(width) => "a counter is 1 to 64 bits wide, not {width}"
      :tolerance_above(limit) => "the tolerance can be at most {limit} at this width"
    }
  }
}

// The tolerance has to be under half a lap. A longer jump can't be told from a step back, so
// tolerating it would pass late frames as new ones.
pub fn Config.new(width: Int, tolerance: u64, max_repeats: u64) -> Config fails ConfigError {
  claim succeeds == (1 <= width <= 64 and 2 * tolerance < 1 << width)
  claim if succeeds {
    result.width == width and result.tolerance == tolerance and result.max_repeats == max_repeats
  }

  // A refusal names the width that's wrong, or else the largest tolerance that would do.
  claim if 1 <= width <= 64 {
    succeeds or (fails :tolerance_above(limit) and 2 * (limit + 1) == 1 << width)
  } else {
    fails :width_out_of_range(width)
  }

  if not (1 <= width <= 64) { fail :width_out_of_range(width) }
  largest_counter = u64.max_value() >> (64 - width)
  if tolerance > largest_counter / 2 { fail :tolerance_above(largest_counter / 2) }
  Config { width, tolerance, max_repeats, largest_counter }
}

// What a frame's counter means. With a plain Receiver, act only on an ok frame. With a Connection,
// go by `should_act`, since a frame can be ok while it's safe.
pub type Verdict =
  | ok              // It's new, and any gap before it is within the tolerance.
  | repeated        // It has the newest frame's counter, and that many repeats are tolerated.
  | wrong_sequence  // It's late, it's one repeat too many, or its counter doesn't fit the width.
  | lost            // It's new, but the gap before it is past the tolerance.

// `missing` counts the frames that were skipped just before this one.
pub data Outcome { verdict: Verdict, missing: u64 = 0 }

// Follows one sender's counter, and only gives verdicts. A Connection adds supervision to it. It's
// a plain value, so it can be kept or copied without the heap. A copy is separate, so classify on
// the original.
pub type Receiver {
  pub readonly config: Config,
  pub readonly has_started: Bool,  // Whether there has been a first frame to count from.
  pub readonly expected: u64,      // The counter that's next in order.
  pub readonly repeats: u64,       // How many repeats of the newest frame have been tolerated.
}
  claim @expected <= @config.largest_counter and @repeats <= @config.max_repeats

pub fn Receiver.new(config: Config) -> Receiver {
  claim result.config == config and not result.has_started and result.repeats == 0

  Receiver { config, has_started: false, expected: 0, repeats: 0 }
}

// The full state machine, which defines what every frame means.
pub fn Receiver.classify_in_full(edit self, counter: u64) -> Outcome {
  claim never allocates
  claim never frees
  claim terminates
  claim @config == old @config
  claim (result.verdict is :lost) == (result.missing > @config.tolerance)

  largest = @config.largest_counter
  if counter > largest { return Outcome { verdict: :wrong_sequence } }

  skipped = if @has_started { @config.steps_between(@expected, counter) } else { 0 }

  // Skipping all but one of a lap leads back to the newest frame.
  if skipped == largest {
    if @repeats == @config.max_repeats { return Outcome { verdict: :wrong_sequence } }
    @repeats += 1
    return Outcome { verdict: :repeated }
  }

  // A late frame mustn't move the receiver back, or the old frames after it would look new.
  if skipped > largest / 2 { return Outcome { verdict: :wrong_sequence } }

  @has_started = true
  @expected = if counter == largest { 0 } else { counter + 1 }
  @repeats = 0
  Outcome { verdict: if skipped > @config.tolerance { :lost } else { :ok }, missing: skipped }
}

// Steps the full state machine through a batch, frame by frame.
pub fn Receiver.classify_batch_in_full(edit self, counters: [u64], edit outcomes: [Outcome]) {
  require outcomes.size == counters.size
  claim self == (old self).state_after(counters, counters.size)
  claim every i in 0..counters.size { outcomes[i] == (old self).outcome_at(counters, i) }
  claim never allocates
  claim never frees
  claim terminates

  for at, counter in counters { outcomes[at] = @classify_in_full(counter) }
}

// The receiver once the full state machine has had the first `frames` of a batch.
internal spec fn Receiver.state_after(self, counters: [u64], frames: Int) -> Receiver {
  require 0 <= frames <= counters.size
  decreases frames

  if frames == 0 { return self }
  var receiver = @state_after(counters, frames - 1)
  _ = receiver.classify_in_full(counters[frames - 1])
  receiver
}

// What the full state machine says of one frame of a batch.
internal spec fn Receiver.outcome_at(self, counters: [u64], at: Int) -> Outcome {
  require 0 <= at < counters.size

  var receiver = @state_after(counters, at)
  receiver.classify_in_full(counters[at])
}

// The counter that's next in order after this one.
inline fn Config.counter_after(self, counter: u64) -> u64 { (counter +% 1) & @largest_counter }

// How many times a counter has to step forward, wrapping if need be, to get from `from` to `to`.
fn Config.steps_between(self, from: u64, to: u64) -> u64 {
  require from <= @largest_counter, to <= @largest_counter

  if from <= to { to - from } else { @largest_counter - from + to + 1 }
}
