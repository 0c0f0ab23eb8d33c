// Each call leaves a connection in exactly the state that its history calls for.

part of proved

// What each call does to the state. It's live exactly when the rules say so, so a connection that
// never went live wouldn't do.
pub proof fn state_follows_rules(history: History, at: Int) {
  spec before = history.after(at)
  spec after = history.after(at + 1)
  spec has_clean_run = history.clean_frames(at + 1) >= history.settings.run

  require 0 <= at < history.events.size

  claim history.is_accepted(at)
    == (history.events[at].request is :acknowledge and not before.is_live() and has_clean_run)

  claim after.cause
    == if history.is_accepted(at) {
      none
    } else if before.is_live() {
      history.fault(at)
    } else {
      before.cause
    }

  claim after.is_live() == (after.cause is none)
  claim after.is_ready() == (not after.is_live() and has_clean_run)
  claim history.is_acted_on(at) == (history.is_ok(at) and after.is_live())

  connection_follows(history, at)
  connection_follows(history, at + 1)
}

// After any call, an acknowledgement at that same time is accepted exactly when it reads as ready.
pub proof fn ready_means_accepted(history: History, at: Int) {
  spec connection = history.after(at + 1)

  require 0 <= at < history.events.size

  claim connection.is_ready() == accepts_acknowledgement(connection, history.events[at].now)
}

// The rest is what those proofs rest on.

// The connection's own counts are those of its history, however large these grow.
proof fn connection_follows(history: History, count: Int) {
  spec connection = history.after(count)
  spec last_ok = history.last_ok(count)

  require 0 <= count <= history.events.size
  decreases count

  claim connection.settings.timeout == history.timeout(count)
  claim connection.settings.run == history.settings.run
    and connection.settings.budget == history.settings.budget
    and connection.settings.config == history.settings.config
    and connection.receiver.config == history.settings.config
  claim connection.last_call_time == if count == 0 { 0 } else { history.events[count - 1].now }
  claim connection.last_ok_time
    == if last_ok < 0 { none } else { some(history.events[last_ok].now) }
  claim connection.clean_frames == min(history.clean_frames(count), history.settings.run)
  claim connection.budget_left == max(history.settings.budget - history.missing_sum(count), 0)

  if count > 0 { connection_follows(history, count - 1) }
}
