// The root of the proofs of the rules, for a plain receiver and for a supervised connection. Like
// everything in proofs/, it's only here to be proved, and the package's users can't import it.
//
// To find a rule of NOTES.md, look for its number below. A rule about a single call is claimed on
// that call in the code that ships: 1 on `Receiver.classify_in_full`, 3 on each `classify` and
// `classify_batch`, and 4 on every call that it names and by `must not panic`.
import ./seqguard {
  Cause, Config, Connection, Decision, Outcome, Receiver, Settings, slice_agrees, successor_wraps,
}

// Shared terms: the sender's numbering with the half-lap limit, and a connection's history.
part proofs/numbering, proofs/connection/histories

// Rule 2 is `repeats_since_new_frame`, and 5 is `newer_frame`.
part proofs/receiver/frames

// Rules 6 and 7 are `whole_stream`.
part proofs/receiver/streams

// `supervised_frame` gives a connection the plain receiver's answers, for rules 1, 2 and 5 to 7.
part proofs/connection/frames

// Rule 8 is `acting_needs_recovery`. `Connection.change_timeout` claims its last sentence.
part proofs/connection/recovery

// Rule 9 is `silence_is_never_live`, and 10 is `changes_alter_no_outcome`.
part proofs/connection/timeouts

// Rule 11 is `gone_back_follows_rules`, and the last sentence of 7 is `acting_goes_forward`.
part proofs/connection/replays

// Rule 12 is `ready_means_accepted`, and README.md's table of causes is `state_follows_rules`.
part proofs/connection/states
