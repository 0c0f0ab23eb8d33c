// What the short path does with frames that aren't in order. Faults come at random, so the
// processor can't predict a branch on one, and this code takes as few of those as it can.

part of seqguard

// It's kept out of line so that `classify` stays small in the caller's loop.
fn Receiver.classify_unexpected(edit self, counter: u64) -> Outcome {
  tested claim same as Receiver.classify_in_full

  hint.no_inline()
  if @has_started { @step(counter) } else { @classify_in_full(counter) }
}

// The full state machine with no branches: each `if` only chooses between two ready values.
inline fn Receiver.step(edit self, counter: u64) -> Outcome {
  proved require @has_started
  tested claim same as Receiver.classify_in_full

  // An oversized counter keeps its extra bits, which make it neither new nor a repeat.
  largest = @config.largest_counter
  skipped = ((counter -% @expected) & largest) | (counter & ~largest)

  var verdict: Verdict = if skipped > @config.tolerance { :lost } else { :ok }
  is_new = skipped <= largest / 2
  verdict = if is_new { verdict } else { :wrong_sequence }
  missing = if is_new { skipped } else { 0 }
  next = @config.counter_after(counter)
  @expected = if is_new { next } else { @expected }

  repeats = if is_new { 0 } else { @repeats }
  allowed = if skipped == largest { @config.max_repeats } else { 0 }
  verdict = if repeats < allowed { :repeated } else { verdict }
  @repeats = repeats + u64(repeats < allowed)
  Outcome { verdict, missing }
}

inline fn Config.counter_after(self, counter: u64) -> u64 { (counter +% 1) & @largest_counter }
