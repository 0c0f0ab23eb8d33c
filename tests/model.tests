// Compares the package with a model that's written from the rules in README.md, and shares no code
// with it.
import seqguard { Config, Outcome, Receiver }

type Width = Int where 1 <= it <= 64
type Few = Int where 0 <= it <= 3

type Model { lap: i128, tolerance: i128, max_repeats: Int, newest: i128? = none, copies: Int = 0 }

fn Model.new(width: Width, tolerance: Few, max_repeats: Few) -> Model {
  lap = i128(1) << width
  Model { lap, tolerance: min(i128(tolerance), lap / 2 - 1), max_repeats }
}

fn Model.classify(edit self, counter: i128) -> Outcome {
  if counter >= @lap { return Outcome { verdict: :wrong_sequence } }
  jump = if @newest is some(newest) { (counter + @lap - newest) % @lap } else { 1 }
  if jump == 0 {
    @copies += 1
    return Outcome { verdict: if @copies <= @max_repeats { :repeated } else { :wrong_sequence } }
  }

  if jump > @lap / 2 { return Outcome { verdict: :wrong_sequence } }
  @newest = counter
  @copies = 0
  Outcome { verdict: if jump - 1 <= @tolerance { :ok } else { :lost }, missing: u64(jump - 1) }
}

// Random counters are almost never near each other, so most traffic is described by its steps.
type Traffic =
  | in_order(u8)
  | again
  | skip(Few)
  | back(Few)
  | half_lap(Few)
  | near_end(Few)
  | raw(u64)

fn counters_of(traffic: [Traffic], lap: i128) -> List<u64> {
  var counters = List<u64>()
  for step in traffic {
    last = i128(counters.last() else 0)
    match step {
      :in_order(count) => for i in 1..=Int(count) { counters.push(u64((last + i) % lap)) }
      :again => counters.push(u64(last))
      :skip(count) => counters.push(u64((last + count + 2) % lap))
      :back(count) => counters.push(u64((last + 2 * lap - count - 1) % lap))
      :half_lap(offset) => counters.push(u64((last + lap / 2 + offset - 1) % lap))
      :near_end(count) => counters.push(u64((2 * lap - count - 1) % lap))
      :raw(counter) => counters.push(counter)
    }
  }

  counters
}

test "each frame gets the model's outcome" (
  width: Width,
  tolerance: Few,
  max_repeats: Few,
  traffic: List<Traffic>,
) {
  var model = Model(width, tolerance, max_repeats)
  var receiver = Receiver(Config(width, u64(model.tolerance), u64(max_repeats)))
  for counter in counters_of(traffic, model.lap) {
    expect receiver.classify(counter) == model.classify(counter)
  }
}

test "a stream gets the model's outcomes, however it's cut into batches" (
  width: Width,
  tolerance: Few,
  max_repeats: Few,
  traffic: List<Traffic>,
  batch_size: u8,
) {
  var model = Model(width, tolerance, max_repeats)
  var batched = Receiver(Config(width, u64(model.tolerance), u64(max_repeats)))
  var stepped = copy batched
  for batch in counters_of(traffic, model.lap).chunks(Int(batch_size) + 1) {
    var outcomes = List.filled(batch.size, Outcome { verdict: :lost })
    batched.classify_batch(batch, edit outcomes)
    for at, counter in batch {
      expect outcomes[at] == model.classify(counter)
      _ = stepped.classify_in_full(counter)
    }

    expect batched == stepped
  }
}
