// A replay is never hidden. A connection says when it has gone back, and it only acts on an old
// frame if someone acknowledged it in spite of that.

part of proved

spec fn History.is_frame_behind(self, at: Int) -> Bool {
  0 <= at < @events.size
    and @events[at].request is :frame(counter)
    and is_behind(@after(at).receiver, counter)
}

// The most calls, up to `count`, after which it was live. It's 0 if it never was.
spec fn History.last_live(self, count: Int) -> Int {
  require 0 <= count <= @events.size
  decreases count
  claim 0 <= result <= count and (result == 0 or @after(result).is_live())
  claim every i in result + 1..count + 1 { not @after(i).is_live() }

  if count == 0 or @after(count).is_live() { count } else { @last_live(count - 1) }
}

// The highest of the sender's numbers among the frames in `first..to`. `frames` has a number for
// each call, which means nothing unless that call is a frame.
spec fn History.newest_since(self, frames: [Frame], first: Int, to: Int) -> Int {
  require 0 <= first < to <= @events.size and frames.size == @events.size
  decreases to
  claim result >= frames[first]

  if to == first + 1 { return frames[first] }
  newest = @newest_since(frames, first, to - 1)
  if @events[to - 1].request is :frame(_) { max(newest, frames[to - 1]) } else { newest }
}

// Whether the frames in `first..to` keep to the half-lap limit. Anything may have come before them.
spec fn History.has_stream(self, frames: [Frame], first: Int, to: Int) -> Bool {
  lap = 1 << @settings.config.width
  0 <= first < to <= @events.size and frames.size == @events.size and every i in first..to {
    if @events[i].request is :frame(counter) {
      counter == frames[i] % lap
        and (i == first or is_within_half_lap(frames[i], @newest_since(frames, first, i), lap))
    }
  }
}

// It reads as gone back exactly when a frame has been behind since it was last live, or since
// start-up. So it never does while it's live.
pub proof fn gone_back_follows_rules(history: History, count: Int) {
  require 0 <= count <= history.events.size
  decreases count

  claim history.after(count).has_gone_back
    == any at in history.last_live(count)..count { history.is_frame_behind(at) }

  if count > 0 {
    gone_back_follows_rules(history, count - 1)
    gone_back_step(history, count - 1)
    state_follows_rules(history, count - 1)
  }
}

// No replay is hidden from the operator. Across any faults and recoveries, the frames acted on only
// go forward, unless a connection that read as gone back was acknowledged in between.
pub proof fn replay_is_never_hidden(history: History, frames: [Frame], first: Int, second: Int) {
  require first < second and history.is_acted_on(first) and history.is_acted_on(second)
  require every at in first..second {
    if history.is_accepted(at) { not history.after(at).has_gone_back }
  }

  require history.has_stream(frames, first, second + 1)
  claim frames[first] < frames[second]

  gone_back_follows_rules(history, second + 1)
  receiver_follows_until_gone_back(history, frames, first, second + 1)
}

// While a connection stays live, the frames acted on only go forward, so none is acted on twice.
// This is the special case of `replay_is_never_hidden` with no acknowledgement accepted in between.
pub proof fn acting_goes_forward(history: History, frames: [Frame], first: Int, second: Int) {
  require first < second and history.is_acted_on(first) and history.is_acted_on(second)
  require every count in first + 1..second + 1 { history.after(count).is_live() }
  require history.has_stream(frames, first, second + 1)
  claim frames[first] < frames[second]

  replay_is_never_hidden(history, frames, first, second)
}

// Those assumptions can be met. Here the two frames that are acted on have a repeat, a poll and a
// gap across the wrap between them.
pub proof fn live_stream_is_covered(history: History) {
  spec config = history.settings.config

  require config.width == 4 and config.tolerance == 1 and config.max_repeats == 1
  require history.settings.run == 1 and history.settings.budget == 1
  require history.events == [
    Event { request: :frame(14), now: 0 },
    Event { request: :acknowledge, now: 0 },
    Event { request: :frame(15), now: 1 },
    Event { request: :frame(15), now: 1 },
    Event { request: :poll, now: 2 },
    Event { request: :frame(1), now: 2 },
  ]

  claim history.is_acted_on(2) and history.is_acted_on(5)
  claim every count in 3..7 { history.after(count).is_live() }
  claim history.has_stream([14, 0, 15, 15, 0, 17], 2, 6)
}

// The rest is what those proofs rest on.

proof fn gone_back_step(history: History, at: Int) {
  spec before = history.after(at)
  spec after = history.after(at + 1)

  require 0 <= at < history.events.size

  claim after.has_gone_back
    == (history.is_frame_behind(at) or (before.has_gone_back and not history.is_accepted(at)))
  claim if history.is_frame_behind(at) { not after.is_live() }

  if history.events[at].request is :frame(counter) and counter < lap(before.receiver) {
    successor_wraps(before.receiver.config, counter)
  }
}

proof fn receiver_follows_until_gone_back(history: History, frames: [Frame], first: Int, to: Int) {
  spec connection = history.after(to)

  require history.has_stream(frames, first, to) and history.is_ok(first)
  require every at in first..to {
    if history.is_accepted(at) { not history.after(at).has_gone_back }
  }

  decreases to

  claim connection.has_gone_back
    or is_at(connection.receiver, history.newest_since(frames, first, to))
  claim if to > first + 1 and history.is_ok(to - 1) and not connection.has_gone_back {
    frames[to - 1] > history.newest_since(frames, first, to - 1)
  }

  connection_follows(history, to - 1)
  gone_back_step(history, to - 1)
  if to > first + 1 {
    receiver_follows_until_gone_back(history, frames, first, to - 1)
    if history.events[to - 1].request is :frame(counter) and not connection.has_gone_back {
      newest = history.newest_since(frames, first, to - 1)
      frame_goes_forward(history.after(to - 1).receiver, newest, frames[to - 1], counter)
    }
  }
}

// A frame that isn't behind leaves the receiver at the newest one, and is only ok if it's newer.
proof fn frame_goes_forward(receiver: Receiver, newest: Int, frame: Int, counter: u64) {
  require newest >= 0 and frame >= 0 and is_at(receiver, newest)
  require counter == frame % lap(receiver) and not is_behind(receiver, counter)
  require is_within_half_lap(frame, newest, lap(receiver))

  claim frame >= newest and is_at(receiver.state_after([counter], 1), frame)
  claim frame > newest or receiver.outcome_at([counter], 0).verdict is not :ok
}
