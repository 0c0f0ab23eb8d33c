// Compares the package with a model that's written from the rules in README.md, and shares no code
// with it.
import seqguard { Config, Outcome, Receiver }

pub type Width = Int where 1 <= it <= 64
pub type Few = Int where 0 <= it <= 3

// A setting of any size, though often one that's small enough for a short stream to reach.
pub type Setting = few(Few) | byte(u8) | large(u64) | near_largest(Few)

pub fn Setting.below(self, limit: i128) -> i128 {
  match self {
    :few(value) => min(i128(value), limit - 1)
    :byte(value) => min(i128(value), limit - 1)
    :large(value) => i128(value) % limit
    :near_largest(less) => max(limit - 1 - less, 0)
  }
}

pub data Model {
  width: Width,
  tolerance: i128,
  max_repeats: i128,
  newest: i128? = none,
  copies: Int = 0,
}

pub fn Model.new(width: Width, tolerance: Setting, max_repeats: Setting) -> Model {
  half_lap = i128(1) << (width - 1)
  Model {
    width,
    tolerance: tolerance.below(half_lap),
    max_repeats: max_repeats.below(i128(1) << 64),
  }
}

pub fn Model.lap(self) -> i128 { i128(1) << @width }

pub fn receiver_like(model: Model) -> Receiver {
  Receiver(Config(model.width, u64(model.tolerance), u64(model.max_repeats)))
}

pub fn Model.classify(edit self, counter: i128) -> Outcome {
  if counter >= @lap() { return Outcome { verdict: :wrong_sequence } }
  jump = if @newest is some(newest) { (counter + @lap() - newest) % @lap() } else { 1 }
  if jump == 0 {
    @copies += 1
    return Outcome { verdict: if @copies <= @max_repeats { :repeated } else { :wrong_sequence } }
  }

  if jump > @lap() / 2 { return Outcome { verdict: :wrong_sequence } }
  @newest = counter
  @copies = 0
  Outcome { verdict: if jump - 1 <= @tolerance { :ok } else { :lost }, missing: u64(jump - 1) }
}

// Random counters are almost never near each other, so most traffic is described by its steps.
type Traffic =
  | in_order(u8)
  | again
  | stuck(Few)  // From one repeat under the limit to two over it, if that's soon reached.
  | skip(Few)
  | near_tolerance(Few)  // A gap from one under the tolerance to two over it.
  | back(Few)
  | half_lap(Few)
  | near_end(Few)
  | raw(u64)

fn counters_of(traffic: [Traffic], model: Model) -> List<u64> {
  lap = model.lap()
  var counters = List<u64>()
  for step in traffic {
    last = i128(counters.last() else 0)
    match step {
      :in_order(count) => for i in 1..=Int(count) { counters.push(u64((last + i) % lap)) }
      :again => counters.push(u64(last))
      :stuck(offset) => for _ in 1..Int(min(model.max_repeats, 255)) + offset {
        counters.push(u64(last))
      }
      :skip(count) => counters.push(u64((last + count + 2) % lap))
      :near_tolerance(offset) => counters.push(u64((last + model.tolerance + offset) % lap))
      :back(count) => counters.push(u64((last + 2 * lap - count - 1) % lap))
      :half_lap(offset) => counters.push(u64((last + lap / 2 + offset - 1) % lap))
      :near_end(count) => counters.push(u64((2 * lap - count - 1) % lap))
      :raw(counter) => counters.push(counter)
    }
  }

  counters
}

test "each frame gets the model's outcome" (
  width: Width,
  tolerance: Setting,
  max_repeats: Setting,
  traffic: List<Traffic>,
) {
  var model = Model(width, tolerance, max_repeats)
  var receiver = receiver_like(model)
  for counter in counters_of(traffic, model) {
    expect receiver.classify(counter) == model.classify(counter)
  }
}

test "a stream gets the model's outcomes, however it's cut into batches" (
  width: Width,
  tolerance: Setting,
  max_repeats: Setting,
  traffic: List<Traffic>,
  batch_size: u8,
) {
  var model = Model(width, tolerance, max_repeats)
  var batched = receiver_like(model), stepped = receiver_like(model)
  for batch in counters_of(traffic, model).chunks(Int(batch_size) + 1) {
    var outcomes = List.filled(batch.size, Outcome { verdict: :lost })
    batched.classify_batch(batch, edit outcomes)
    for at, counter in batch {
      expect outcomes[at] == model.classify(counter)
      _ = stepped.classify_in_full(counter)
    }

    expect batched == stepped
  }
}

// Sends one stream frame by frame, and as a batch.
fn check_stream(start: Model, counters: [u64]) {
  var model = copy start, stepped = receiver_like(start), batched = receiver_like(start)
  var outcomes = List.filled(counters.size, Outcome { verdict: :repeated, missing: 99 })
  batched.classify_batch(counters, edit outcomes)
  for at, counter in counters {
    wanted = model.classify(counter)
    expect stepped.classify(counter) == wanted and outcomes[at] == wanted
  }

  expect batched == stepped
}

test "gaps around the tolerance get the model's outcomes, for tolerances of every bit length" {
  width = each(1..=64)
  gaps: [Traffic] = [:in_order(30), :near_tolerance(0), :near_tolerance(1), :near_tolerance(2)]
  for bits in 0..width {
    for tolerance in [(u64(1) << bits) - 1, (u64(1) << bits) / 2] {
      model = Model { width, tolerance, max_repeats: 0 }
      check_stream(model, counters_of(gaps, model))
    }
  }
}

test "a stuck sender gets the model's outcomes, under a limit too large for a byte or two" {
  max_repeats = each(255, 256, 65_535, 65_536)
  check_stream(Model { width: 8, tolerance: 0, max_repeats }, List.filled(max_repeats + 3, u64(7)))
}

test "every stream of four frames gets the model's outcomes, at the smallest widths" {
  width = each(1..=3)
  lap = 1 << width
  model = Model { width, tolerance: each(0..lap / 2), max_repeats: each(0..=2) }

  // Each digit of `stream` is a counter, and the largest digit is an oversized one.
  for stream in 0..(lap + 1).pow(4) {
    check_stream(model, List.filled_by(4, at => u64(stream / (lap + 1).pow(at) % (lap + 1))))
  }
}
