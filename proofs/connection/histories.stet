// The terms that a connection's rules share. A history is any calls at any times since it was made,
// and the terms go by what the caller gave and got back. A batch needs no case here, since it's
// proved to be its frames one by one, or a poll.

part of proved

pub type Request = frame(u64) | poll | acknowledge | change_timeout(u64)
pub data Event { request: Request, now: u64 }

// `settings` are the ones that the connection was made with.
pub data History { settings: Settings, events: List<Event> }

// These three make a real call on a copy of a connection.
spec fn after_call(before: Connection, event: Event) -> Connection {
  var connection = before
  match event.request {
    :frame(counter) => _ = connection.classify(counter, event.now)
    :poll => connection.poll(event.now)
    :acknowledge => _ = connection.acknowledge(event.now)
    :change_timeout(timeout) => _ = connection.change_timeout(timeout, event.now)
  }

  connection
}

spec fn decision_for(before: Connection, counter: u64, now: u64) -> Decision {
  var connection = before
  connection.classify(counter, now)
}

spec fn accepts_acknowledgement(before: Connection, now: u64) -> Bool {
  var connection = before
  connection.acknowledge(now) is :accepted
}

// The real connection, once it has had the first `count` calls.
spec fn History.after(self, count: Int) -> Connection {
  require 0 <= count <= @events.size
  decreases count

  if count == 0 { Connection(@settings) } else { after_call(@after(count - 1), @events[count - 1]) }
}

// What it answered, if the call was a frame.
spec fn History.decision(self, at: Int) -> Decision? {
  require 0 <= at < @events.size

  :frame(counter) = @events[at].request else return none
  decision_for(@after(at), counter, @events[at].now)
}

// Whether the call was an acknowledgement that it accepted.
spec fn History.is_accepted(self, at: Int) -> Bool {
  require 0 <= at < @events.size

  @events[at].request is :acknowledge and accepts_acknowledgement(@after(at), @events[at].now)
}

spec fn History.is_ok(self, at: Int) -> Bool {
  0 <= at < @events.size and @decision(at) is some(decision) and decision.verdict is :ok
}

spec fn History.is_acted_on(self, at: Int) -> Bool {
  0 <= at < @events.size and @decision(at) is some(decision) and decision.should_act
}

// Whether the call was a frame that came after a gap, or was lost or wrong-sequence.
spec fn History.is_unclean(self, at: Int) -> Bool {
  require 0 <= at < @events.size

  @decision(at) is some(decision)
    and (decision.missing > 0 or decision.verdict is :lost | :wrong_sequence)
}

// Which of the first `count` calls was the last ok frame, or -1 if none was.
spec fn History.last_ok(self, count: Int) -> Int {
  require 0 <= count <= @events.size
  decreases count
  claim -1 <= result < count and (result == -1 or @is_ok(result))
  claim every i in result + 1..count { not @is_ok(i) }

  if count == 0 or @is_ok(count - 1) { count - 1 } else { @last_ok(count - 1) }
}

// The timeout that's in force once there have been `count` calls.
spec fn History.timeout(self, count: Int) -> u64 {
  require 0 <= count <= @events.size
  decreases count
  claim result > 0

  if count == 0 { return @settings.timeout }
  if @events[count - 1].request is :change_timeout(timeout) and timeout > 0 { return timeout }
  @timeout(count - 1)
}

// Every call is held to the timeout that it found, and to the one that it leaves.
spec fn History.time_fault(self, at: Int) -> Cause? {
  require 0 <= at < @events.size

  now = @events[at].now
  if at > 0 and now < @events[at - 1].now { return :clock }
  if @last_ok(at) < 0 { return none }
  silence = now - @events[@last_ok(at)].now
  if silence > @timeout(at) or silence > @timeout(at + 1) { return :timeout }
  none
}

// How many frames in a row have been ok with nothing missing, since the last gap or fault.
spec fn History.clean_frames(self, count: Int) -> Int {
  require 0 <= count <= @events.size
  decreases count
  claim result >= 0

  at = count - 1
  if count == 0 or @is_unclean(at) { return 0 }
  (if @time_fault(at) is none { @clean_frames(at) } else { 0 }) + (if @is_ok(at) { 1 } else { 0 })
}

// The missing counts of ok frames, added up since a clean run was last complete.
spec fn History.missing_sum(self, count: Int) -> Int {
  require 0 <= count <= @events.size
  decreases count
  claim result >= 0

  if count == 0 or @clean_frames(count) >= @settings.run { return 0 }
  @missing_sum(count - 1)
    + (if @decision(count - 1) is some(decision) and decision.verdict is :ok {
      decision.missing
    } else {
      0
    })
}

// The first fault that a call found, if it found any.
spec fn History.fault(self, at: Int) -> Cause? {
  require 0 <= at < @events.size

  if @time_fault(at) is some(cause) { return cause }
  some(decision) = @decision(at) else return none
  match decision.verdict {
    :lost => :lost
    :wrong_sequence => :wrong_sequence
    :ok if decision.missing > 0 and @missing_sum(at + 1) > @settings.budget => :budget
    :ok | :repeated => none
  }
}
