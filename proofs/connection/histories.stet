// The rules of a supervised connection, for any calls at any times since it was made. They're
// stated by what the caller gave and got back. A batch needs no case here, since it's proved to be
// its frames one by one, or a poll.

part of proved

pub type Request = frame(u64) | poll | acknowledge | change_timeout(u64)
pub data Event { request: Request, now: u64 }

// `settings` are the ones that the connection was made with.
pub data History { settings: Settings, events: List<Event> }

// These three make a real call on a copy of a connection.
spec fn after_call(before: Connection, event: Event) -> Connection {
  var connection = before
  match event.request {
    :frame(counter) => _ = connection.classify(counter, event.now)
    :poll => connection.poll(event.now)
    :acknowledge => _ = connection.acknowledge(event.now)
    :change_timeout(timeout) => _ = connection.change_timeout(timeout, event.now)
  }

  connection
}

spec fn decision_for(before: Connection, counter: u64, now: u64) -> Decision {
  var connection = before
  connection.classify(counter, now)
}

spec fn accepts_acknowledgement(before: Connection, now: u64) -> Bool {
  var connection = before
  connection.acknowledge(now) is :accepted
}

// The real connection, once it has had the first `count` calls.
spec fn History.after(self, count: Int) -> Connection {
  require 0 <= count <= @events.size
  decreases count

  if count == 0 { Connection(@settings) } else { after_call(@after(count - 1), @events[count - 1]) }
}

// What it answered, if the call was a frame.
spec fn History.decision(self, at: Int) -> Decision? {
  require 0 <= at < @events.size

  :frame(counter) = @events[at].request else return none
  decision_for(@after(at), counter, @events[at].now)
}

// Whether the call was an acknowledgement that it accepted.
spec fn History.is_accepted(self, at: Int) -> Bool {
  require 0 <= at < @events.size

  @events[at].request is :acknowledge and accepts_acknowledgement(@after(at), @events[at].now)
}

spec fn History.is_ok(self, at: Int) -> Bool {
  0 <= at < @events.size and @decision(at) is some(decision) and decision.verdict is :ok
}

spec fn History.is_acted_on(self, at: Int) -> Bool {
  0 <= at < @events.size and @decision(at) is some(decision) and decision.should_act
}

// Whether the call was a frame that came after a gap, or was lost or wrong-sequence.
spec fn History.is_unclean(self, at: Int) -> Bool {
  require 0 <= at < @events.size

  @decision(at) is some(decision)
    and (decision.missing > 0 or decision.verdict is :lost | :wrong_sequence)
}

// Which of the first `count` calls was the last ok frame, or -1 if none was.
spec fn History.last_ok(self, count: Int) -> Int {
  require 0 <= count <= @events.size
  decreases count
  claim -1 <= result < count and (result == -1 or @is_ok(result))
  claim every i in result + 1..count { not @is_ok(i) }

  if count == 0 or @is_ok(count - 1) { count - 1 } else { @last_ok(count - 1) }
}

// The timeout that's in force once there have been `count` calls.
spec fn History.timeout(self, count: Int) -> u64 {
  require 0 <= count <= @events.size
  decreases count
  claim result > 0

  if count == 0 { return @settings.timeout }
  if @events[count - 1].request is :change_timeout(timeout) and timeout > 0 { return timeout }
  @timeout(count - 1)
}

// Every call is held to the timeout that it found, and to the one that it leaves.
spec fn History.time_fault(self, at: Int) -> Cause? {
  require 0 <= at < @events.size

  now = @events[at].now
  if at > 0 and now < @events[at - 1].now { return :clock }
  if @last_ok(at) < 0 { return none }
  silence = now - @events[@last_ok(at)].now
  if silence > @timeout(at) or silence > @timeout(at + 1) { return :timeout }
  none
}

// How many frames in a row have been ok with nothing missing, since the last gap or fault.
spec fn History.clean_frames(self, count: Int) -> Int {
  require 0 <= count <= @events.size
  decreases count
  claim result >= 0

  at = count - 1
  if count == 0 or @is_unclean(at) { return 0 }
  (if @time_fault(at) is none { @clean_frames(at) } else { 0 }) + (if @is_ok(at) { 1 } else { 0 })
}

// The missing counts of ok frames, added up since a clean run was last complete.
spec fn History.missing_sum(self, count: Int) -> Int {
  require 0 <= count <= @events.size
  decreases count
  claim result >= 0

  if count == 0 or @clean_frames(count) >= @settings.run { return 0 }
  @missing_sum(count - 1)
    + (if @decision(count - 1) is some(decision) and decision.verdict is :ok {
      decision.missing
    } else {
      0
    })
}

// The first fault that a call found, if it found any.
spec fn History.fault(self, at: Int) -> Cause? {
  require 0 <= at < @events.size

  if @time_fault(at) is some(cause) { return cause }
  some(decision) = @decision(at) else return none
  match decision.verdict {
    :lost => :lost
    :wrong_sequence => :wrong_sequence
    :ok if decision.missing > 0 and @missing_sum(at + 1) > @settings.budget => :budget
    :ok | :repeated => none
  }
}

// The connection's own counts are those of its history, however large these grow.
proof fn connection_follows(history: History, count: Int) {
  spec connection = history.after(count)
  spec last_ok = history.last_ok(count)

  require 0 <= count <= history.events.size
  decreases count

  claim connection.settings.timeout == history.timeout(count)
  claim connection.settings.run == history.settings.run
    and connection.settings.budget == history.settings.budget
    and connection.settings.config == history.settings.config
    and connection.receiver.config == history.settings.config
  claim connection.last_call_time == if count == 0 { 0 } else { history.events[count - 1].now }
  claim connection.last_ok_time
    == if last_ok < 0 { none } else { some(history.events[last_ok].now) }
  claim connection.clean_frames == min(history.clean_frames(count), history.settings.run)
  claim connection.budget_left == max(history.settings.budget - history.missing_sum(count), 0)

  if count > 0 { connection_follows(history, count - 1) }
}

// What each call does to the state. It's live exactly when the rules say so, so a connection that
// never went live wouldn't do.
pub proof fn state_follows_rules(history: History, at: Int) {
  spec before = history.after(at)
  spec after = history.after(at + 1)
  spec has_clean_run = history.clean_frames(at + 1) >= history.settings.run

  require 0 <= at < history.events.size

  claim history.is_accepted(at)
    == (history.events[at].request is :acknowledge and not before.is_live() and has_clean_run)

  claim after.cause
    == if history.is_accepted(at) {
      none
    } else if before.is_live() {
      history.fault(at)
    } else {
      before.cause
    }

  claim after.is_live() == (after.cause is none)
  claim after.is_ready() == (not after.is_live() and has_clean_run)
  claim history.is_acted_on(at) == (history.is_ok(at) and after.is_live())

  connection_follows(history, at)
  connection_follows(history, at + 1)
}

// Each frame gets the plain receiver's answer, and moves the receiver in the same way unless it's
// behind.
pub fn supervised_frame(edit connection: Connection, counter: u64, now: u64) -> Decision {
  spec before = (old connection).receiver

  claim before.outcome_at([counter], 0)
    == Outcome { verdict: result.verdict, missing: result.missing }
  claim if is_behind(before, counter) {
    is_at(connection.receiver, counter)
      and connection.receiver.repeats == 0
      and connection.receiver.config == before.config
  } else {
    connection.receiver == before.state_after([counter], 1)
  }

  proof if counter < lap(connection.receiver) {
    successor_wraps(connection.receiver.config, counter)
  }

  connection.classify(counter, now)
}

// Nothing else moves the receiver.
pub proof fn only_frames_move_receiver(history: History, at: Int) {
  require 0 <= at < history.events.size

  claim history.after(0).receiver == Receiver(history.settings.config)
  claim history.events[at].request is :frame(_)
    or history.after(at + 1).receiver == history.after(at).receiver
}
