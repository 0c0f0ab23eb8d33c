// What a frame means to a connection, and which frames a live one lets by.

part of proved

// Each frame gets the plain receiver's answer, and moves the receiver in the same way unless it's
// behind.
pub fn supervised_frame(edit connection: Connection, counter: u64, now: u64) -> Decision {
  spec before = (old connection).receiver

  claim before.outcome_at([counter], 0)
    == Outcome { verdict: result.verdict, missing: result.missing }
  claim if is_behind(before, counter) {
    is_at(connection.receiver, counter)
      and connection.receiver.repeats == 0
      and connection.receiver.config == before.config
  } else {
    connection.receiver == before.state_after([counter], 1)
  }

  proof if counter < lap(connection.receiver) {
    successor_wraps(connection.receiver.config, counter)
  }

  connection.classify(counter, now)
}

// Nothing else moves the receiver.
pub proof fn only_frames_move_receiver(history: History, at: Int) {
  require 0 <= at < history.events.size

  claim history.after(0).receiver == Receiver(history.settings.config)
  claim history.events[at].request is :frame(_)
    or history.after(at + 1).receiver == history.after(at).receiver
}

// Exactly which frames a live connection lets by, whoever sent them and whenever. A restart or a
// replay goes unseen for as long as its frames are among these.
pub proof fn only_fitting_frames_go_unseen(history: History, at: Int, counter: u64) {
  spec config = history.settings.config
  spec receiver = history.after(at).receiver
  spec skipped = (counter + lap(receiver) - receiver.expected) % lap(receiver)
  spec now = history.events[at].now

  require 0 < at < history.events.size and history.events[at].request == :frame(counter)
  require history.after(at).is_live()

  claim history.last_ok(at) >= 0
  claim history.after(at + 1).is_live()
    == (history.events[at - 1].now <= now
      and now - history.events[history.last_ok(at)].now <= history.timeout(at)
      and counter < lap(receiver)
      and if skipped == lap(receiver) - 1 {
        receiver.repeats < config.max_repeats
      } else {
        skipped <= config.tolerance and history.missing_sum(at) + skipped <= history.settings.budget
      })

  silence_is_never_live(history, at)
  connection_follows(history, at)
  live_is_under_way(history, at)
}

// The rest is what those proofs rest on.

proof fn live_is_under_way(history: History, count: Int) {
  spec connection = history.after(count)

  require 0 <= count <= history.events.size
  decreases count

  claim if history.last_ok(count) >= 0 { connection.receiver.has_started }
  claim if connection.is_live() { history.missing_sum(count) <= history.settings.budget }

  if count > 0 {
    live_is_under_way(history, count - 1)
    state_follows_rules(history, count - 1)
  }
}
