// Nothing outlasts the timeout, and changing it alters no frame's outcome.

part of proved

// A connection that has had the first `count` calls, apart from those that change the timeout.
spec fn History.after_no_changes(self, count: Int) -> Connection {
  require 0 <= count <= @events.size
  decreases count

  if count == 0 { return Connection(@settings) }
  before = @after_no_changes(count - 1)
  event = @events[count - 1]
  if event.request is :change_timeout(_) { before } else { after_call(before, event) }
}

// No call leaves a connection live more than the timeout after its last ok frame, or before it.
pub proof fn silence_is_never_live(history: History, count: Int) {
  spec last_ok = history.last_ok(count)

  require 0 <= count <= history.events.size
  decreases count

  claim if history.after(count).is_live() {
    last_ok >= 0
      and 0 <= history.events[count - 1].now - history.events[last_ok].now <= history.timeout(count)
  }

  if count > 0 {
    silence_is_never_live(history, count - 1)
    silence_breaks_clean_run(history, count)
    state_follows_rules(history, count - 1)
  }
}

// No clean run outlasts the timeout that a call began with, or the one that it left.
pub proof fn silence_breaks_clean_run(history: History, count: Int) {
  spec last_ok = history.last_ok(count)

  require 0 <= count <= history.events.size
  decreases count

  claim if history.clean_frames(count) > 0 {
    last_ok >= 0
      and 0
        <= history.events[count - 1].now - history.events[last_ok].now
        <= min(history.timeout(count - 1), history.timeout(count))
  }

  if count > 0 { silence_breaks_clean_run(history, count - 1) }
}

// Any frame gets the verdict and missing count that it would if the timeout had never been changed.
pub proof fn changes_alter_no_outcome(history: History, count: Int, counter: u64, now: u64) {
  spec changed = decision_for(history.after(count), counter, now)
  spec unchanged = decision_for(history.after_no_changes(count), counter, now)

  require 0 <= count <= history.events.size

  claim changed.verdict == unchanged.verdict and changed.missing == unchanged.missing

  changes_leave_receiver(history, count)
}

// The rest is what those proofs rest on.

proof fn changes_leave_receiver(history: History, count: Int) {
  require 0 <= count <= history.events.size
  decreases count

  claim history.after(count).receiver == history.after_no_changes(count).receiver

  if count > 0 { changes_leave_receiver(history, count - 1) }
}
