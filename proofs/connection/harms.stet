// What must never happen to a plant, whatever calls a supervised connection has had.

part of proved

// Whether the calls in `from..to` hold a whole clean run, and nothing that would break one.
spec fn History.is_clean_run(self, from: Int, to: Int) -> Bool {
  0 <= from <= to <= @events.size
    and (every i in from..to { not @is_unclean(i) })
    and range_list(from, to).count(i => @is_ok(i)) >= @settings.run
}

// Whether there was a clean run from `start`, then an acknowledgement, and no fault since the run
// began. The run's first call may have found one in the time, which comes before its frame.
spec fn History.is_recovery(self, start: Int, acknowledged: Int, count: Int) -> Bool {
  0 <= start < acknowledged < count <= @events.size
    and @is_clean_run(start, acknowledged)
    and @events[acknowledged].request is :acknowledge
    and every i in start + 1..count { @fault(i) is none }
}

// No frame is acted on without a fresh clean run and then an acknowledgement.
pub proof fn acting_needs_recovery(history: History, at: Int) {
  require history.is_acted_on(at)

  claim any start in 0..at {
    any call in 0..at { history.is_recovery(start, call, at + 1) }
  }

  live_needs_recovery(history, at + 1)
}

// No call leaves a connection live more than the timeout after its last ok frame, or before it.
pub proof fn silence_is_never_live(history: History, count: Int) {
  spec last_ok = history.last_ok(count)

  require 0 <= count <= history.events.size
  decreases count

  claim if history.after(count).is_live() {
    last_ok >= 0
      and 0 <= history.events[count - 1].now - history.events[last_ok].now <= history.timeout(count)
  }

  // Nor does a clean run outlast the timeout that a call began with, or the one that it left.
  claim if history.clean_frames(count) > 0 {
    last_ok >= 0
      and 0
        <= history.events[count - 1].now - history.events[last_ok].now
        <= min(history.timeout(count - 1), history.timeout(count))
  }

  if count > 0 {
    silence_is_never_live(history, count - 1)
    state_follows_rules(history, count - 1)
  }
}

// After any call, an acknowledgement at that same time is accepted exactly when it reads as ready.
pub proof fn ready_means_accepted(history: History, at: Int) {
  spec connection = history.after(at + 1)

  require 0 <= at < history.events.size

  claim connection.is_ready() == accepts_acknowledgement(connection, history.events[at].now)
}

// Exactly which frames a live connection lets by, whoever sent them and whenever. A restart or a
// replay goes unseen for as long as its frames are among these.
pub proof fn only_fitting_frames_go_unseen(history: History, at: Int, counter: u64) {
  spec config = history.settings.config
  spec receiver = history.after(at).receiver
  spec skipped = (counter + lap(receiver) - receiver.expected) % lap(receiver)
  spec now = history.events[at].now

  require 0 < at < history.events.size and history.events[at].request == :frame(counter)
  require history.after(at).is_live()

  claim history.last_ok(at) >= 0
  claim history.after(at + 1).is_live()
    == (history.events[at - 1].now <= now
      and now - history.events[history.last_ok(at)].now <= history.timeout(at)
      and counter < lap(receiver)
      and if skipped == lap(receiver) - 1 {
        receiver.repeats < config.max_repeats
      } else {
        skipped <= config.tolerance and history.missing_sum(at) + skipped <= history.settings.budget
      })

  silence_is_never_live(history, at)
  connection_follows(history, at)
  live_is_under_way(history, at)
}

// The remedy for a restart. If a call comes after a silence longer than the timeout, then whatever
// the counters are, no frame is acted on without a clean run and an acknowledgement from there on.
pub proof fn long_silence_needs_recovery(history: History, first: Int, at: Int) {
  require 0 <= first <= at and history.is_acted_on(at) and history.last_ok(first) >= 0
  require history.events[first].now - history.events[history.last_ok(first)].now
    > history.timeout(first)

  claim any start in first..at {
    any call in first..at { history.is_recovery(start, call, at + 1) }
  }

  acting_needs_recovery(history, at)
}

// A connection that has had the first `count` calls, apart from those that change the timeout.
spec fn History.after_no_changes(self, count: Int) -> Connection {
  require 0 <= count <= @events.size
  decreases count

  if count == 0 { return Connection(@settings) }
  before = @after_no_changes(count - 1)
  event = @events[count - 1]
  if event.request is :change_timeout(_) { before } else { after_call(before, event) }
}

// Any frame gets the verdict and missing count that it would if the timeout had never been changed.
pub proof fn changes_alter_no_outcome(history: History, count: Int, counter: u64, now: u64) {
  spec changed = decision_for(history.after(count), counter, now)
  spec unchanged = decision_for(history.after_no_changes(count), counter, now)

  require 0 <= count <= history.events.size

  claim changed.verdict == unchanged.verdict and changed.missing == unchanged.missing

  changes_leave_receiver(history, count)
}

// The rest is what those proofs rest on.

// Where the clean run that's under way after `count` calls began.
spec fn History.run_start(self, count: Int) -> Int {
  require 0 <= count <= @events.size
  decreases count
  claim 0 <= result <= count

  if count == 0 or @is_unclean(count - 1) { return count }
  if @time_fault(count - 1) is none { @run_start(count - 1) } else { count - 1 }
}

spec fn History.last_accepted(self, count: Int) -> Int {
  require 0 <= count <= @events.size
  decreases count
  claim -1 <= result < count

  if count == 0 or @is_accepted(count - 1) { count - 1 } else { @last_accepted(count - 1) }
}

proof fn run_is_clean(history: History, count: Int) {
  spec start = history.run_start(count)

  require 0 <= count <= history.events.size
  decreases count

  claim every i in start..count { not history.is_unclean(i) }
  claim every i in start + 1..count { history.fault(i) is none }
  claim history.clean_frames(count) == range_list(start, count).count(i => history.is_ok(i))

  if count > 0 { run_is_clean(history, count - 1) }
}

proof fn live_needs_recovery(history: History, count: Int) {
  spec acknowledged = history.last_accepted(count)

  require 0 <= count <= history.events.size
  decreases count

  claim if history.after(count).is_live() {
    acknowledged >= 0 and history.is_recovery(history.run_start(acknowledged), acknowledged, count)
  }

  if count > 0 {
    live_needs_recovery(history, count - 1)
    state_follows_rules(history, count - 1)
    run_is_clean(history, count - 1)
  }
}

proof fn live_is_under_way(history: History, count: Int) {
  spec connection = history.after(count)

  require 0 <= count <= history.events.size
  decreases count

  claim if history.last_ok(count) >= 0 { connection.receiver.has_started }
  claim if connection.is_live() { history.missing_sum(count) <= history.settings.budget }

  if count > 0 {
    live_is_under_way(history, count - 1)
    state_follows_rules(history, count - 1)
  }
}

proof fn changes_leave_receiver(history: History, count: Int) {
  require 0 <= count <= history.events.size
  decreases count

  claim history.after(count).receiver == history.after_no_changes(count).receiver

  if count > 0 { changes_leave_receiver(history, count - 1) }
}
