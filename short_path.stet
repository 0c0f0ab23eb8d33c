// What a controller calls on every cycle. Each function here gives the full state machine's
// answers, and skips it for frames that are in order.

part of seqguard

// Says what a frame means, and updates the receiver.
pub inline fn Receiver.classify(edit self, counter: u64) -> Outcome {
  claim same as Receiver.classify_in_full
  claim never allocates
  claim never frees
  claim terminates

  // A receiver that hasn't started takes any counter, so it needs no test of its own here.
  if counter != @expected { return @classify_in_full(counter) }

  @has_started = true
  @expected = (counter +% 1) & @config.largest_counter
  @repeats = 0
  Outcome { verdict: :ok }
}
