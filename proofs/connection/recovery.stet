// No frame is acted on without a recovery, which is a fresh clean run and then an acknowledgement.

part of proved

// Whether the calls in `from..to` hold a whole clean run, and nothing that would break one.
spec fn History.is_clean_run(self, from: Int, to: Int) -> Bool {
  0 <= from <= to <= @events.size
    and (every i in from..to { not @is_unclean(i) })
    and range_list(from, to).count(i => @is_ok(i)) >= @settings.run
}

// Whether there was a clean run from `start`, then an acknowledgement, and no fault since the run
// began. The run's first call may have found one in the time, which comes before its frame.
spec fn History.is_recovery(self, start: Int, acknowledged: Int, count: Int) -> Bool {
  0 <= start < acknowledged < count <= @events.size
    and @is_clean_run(start, acknowledged)
    and @events[acknowledged].request is :acknowledge
    and every i in start + 1..count { @fault(i) is none }
}

// No frame is acted on without a fresh clean run and then an acknowledgement.
pub proof fn acting_needs_recovery(history: History, at: Int) {
  require history.is_acted_on(at)

  claim any start in 0..at {
    any call in 0..at { history.is_recovery(start, call, at + 1) }
  }

  live_needs_recovery(history, at + 1)
}

// The remedy for a restart. If a call comes after a silence longer than the timeout, then whatever
// the counters are, no frame is acted on without a clean run and an acknowledgement from there on.
pub proof fn long_silence_needs_recovery(history: History, first: Int, at: Int) {
  require 0 <= first <= at and history.is_acted_on(at) and history.last_ok(first) >= 0
  require history.events[first].now - history.events[history.last_ok(first)].now
    > history.timeout(first)

  claim any start in first..at {
    any call in first..at { history.is_recovery(start, call, at + 1) }
  }

  acting_needs_recovery(history, at)
}

// The rest is what those proofs rest on.

// Where the clean run that's under way after `count` calls began.
spec fn History.run_start(self, count: Int) -> Int {
  require 0 <= count <= @events.size
  decreases count
  claim 0 <= result <= count

  if count == 0 or @is_unclean(count - 1) { return count }
  if @time_fault(count - 1) is none { @run_start(count - 1) } else { count - 1 }
}

spec fn History.last_accepted(self, count: Int) -> Int {
  require 0 <= count <= @events.size
  decreases count
  claim -1 <= result < count

  if count == 0 or @is_accepted(count - 1) { count - 1 } else { @last_accepted(count - 1) }
}

proof fn run_is_clean(history: History, count: Int) {
  spec start = history.run_start(count)

  require 0 <= count <= history.events.size
  decreases count

  claim every i in start..count { not history.is_unclean(i) }
  claim every i in start + 1..count { history.fault(i) is none }
  claim history.clean_frames(count) == range_list(start, count).count(i => history.is_ok(i))

  if count > 0 { run_is_clean(history, count - 1) }
}

proof fn live_needs_recovery(history: History, count: Int) {
  spec acknowledged = history.last_accepted(count)

  require 0 <= count <= history.events.size
  decreases count

  claim if history.after(count).is_live() {
    acknowledged >= 0 and history.is_recovery(history.run_start(acknowledged), acknowledged, count)
  }

  if count > 0 {
    live_needs_recovery(history, count - 1)
    state_follows_rules(history, count - 1)
    run_is_clean(history, count - 1)
  }
}
