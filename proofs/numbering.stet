// The terms for rules about the frames that were really sent. The sender numbers its frames 0, 1, 2
// and so on without wrapping, and a counter is what's left of a number after whole laps are taken
// off.

part of proved

// It's wider than any counter, or a 64-bit counter would never wrap in these proofs.
pub type Frame = i128 where it >= 0

spec fn lap(receiver: Receiver) -> Int { 1 << receiver.config.width }

// Whether the receiver is counting from the frame with this number.
spec fn is_at(receiver: Receiver, frame: Int) -> Bool {
  receiver.has_started and receiver.expected == (frame + 1) % lap(receiver)
}

// The half-lap limit: a frame is less than half a lap behind the newest one so far, or at most half
// a lap ahead of it. No wrapping counter could tell more.
spec fn is_within_half_lap(frame: Int, newest: Int, lap: Int) -> Bool {
  -(lap / 2) < frame - newest <= lap / 2
}

// Whether a counter fits the width, and is more than half a lap past the newest frame's.
spec fn is_behind(receiver: Receiver, counter: u64) -> Bool {
  receiver.has_started
    and counter < lap(receiver)
    and (counter + 1 + lap(receiver) - receiver.expected) % lap(receiver) > lap(receiver) / 2
}
