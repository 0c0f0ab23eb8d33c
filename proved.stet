// The root of the proofs of the rules, for a plain receiver and for a supervised connection. Like
// everything in proofs/, it's only here to be proved, and the package's users can't import it.
import ./seqguard {
  Cause, Config, Connection, Decision, Outcome, Receiver, Settings, slice_agrees, successor_wraps,
}

part proofs/numbering
part proofs/receiver/frames, proofs/receiver/streams
part proofs/connection/histories, proofs/connection/harms, proofs/connection/recovery
part proofs/connection/timeouts, proofs/connection/replays
