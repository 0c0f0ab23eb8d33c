// A supervised connection. It trips on any fault, and holds safe until there has been a clean run
// of frames and then an acknowledgement.

part of seqguard

// What an integrator sets for one supervised connection.
pub type Settings {
  pub readonly config: Config,
  pub readonly timeout: u64,  // The most ticks that may pass after an ok frame.
  pub readonly run: u64,      // How many frames make a clean run.
  pub readonly budget: u64,   // The most frames that may go missing between clean runs.
}
  claim @timeout > 0 and @run > 0

pub type SettingsError = zero_timeout | zero_run

SettingsError is Shown {
  fn text(self) -> Text {
    match self {
      :zero_timeout => "the timeout has to be at least 1 tick"
      :zero_run => "the run has to be at least 1 frame"
    }
  }
}

pub fn Settings.new(config: Config, timeout: u64, run: u64, budget: u64) -> Settings
    fails SettingsError {
  claim if timeout == 0 {
    fails :zero_timeout
  } else if run == 0 {
    fails :zero_run
  } else {
    succeeds
  }

  claim if succeeds {
    result.config == config
      and result.timeout == timeout
      and result.run == run
      and result.budget == budget
  }

  if timeout == 0 { fail :zero_timeout }
  if run == 0 { fail :zero_run }
  Settings { config, timeout, run, budget }
}

// Why a connection is safe.
pub type Cause =
  | start_up        // It has never been live.
  | clock           // A call's time was earlier than the previous call's.
  | timeout         // More than the timeout passed after an ok frame.
  | lost            // A frame was lost.
  | wrong_sequence  // A frame was wrong-sequence.
  | budget          // The missing counts of ok frames added up to more than the budget.

// A frame should be acted on only if `should_act` says so, since it can be ok on a safe connection.
pub data Decision { verdict: Verdict, should_act: Bool = false, missing: u64 = 0 }

pub type Acknowledgement = accepted | refused
pub type TimeoutChange = accepted | refused

// The state of one supervised connection, as of its last call. Like a Receiver, it's a plain value,
// and a copy is separate.
pub type Connection {
  pub readonly settings: Settings,
  pub readonly cause: Cause?,  // Why it's safe, or none while it's live.

  // Whether a frame has been behind since it was last live, as in a replay. Read it before
  // acknowledging, which clears it.
  pub readonly has_gone_back: Bool,

  internal readonly receiver: Receiver,
  internal readonly last_call_time: u64,
  internal readonly last_ok_time: u64?,
  internal readonly clean_frames: u64,  // How much of a clean run there has been.
  internal readonly budget_left: u64,   // This counts down, since a sum could pass 64 bits.
}
  claim @clean_frames <= @settings.run

pub Connection is Equal

pub fn Connection.new(settings: Settings) -> Connection {
  claim result.settings == settings and result.cause == :start_up and not result.is_ready()

  Connection {
    settings,
    cause: :start_up,
    has_gone_back: false,
    receiver: Receiver(settings.config),
    last_call_time: 0,
    last_ok_time: none,
    clean_frames: 0,
    budget_left: settings.budget,
  }
}

pub fn Connection.is_live(self) -> Bool { @cause is none }

// Whether it's safe, and only waiting for an acknowledgement.
pub fn Connection.is_ready(self) -> Bool { not @is_live() and @clean_frames == @settings.run }

// Checks the time, as every call does first. Call it in any cycle that brings no frame.
pub inline fn Connection.poll(edit self, now: u64) {
  claim never allocates
  claim never frees
  claim terminates

  if now < @last_call_time { @trip(:clock) }
  @last_call_time = now

  // The last ok frame is later than now if the clock has gone back.
  if @last_ok_time is some(then) and now > then and now - then > @settings.timeout {
    @trip(:timeout)
  }
}

// Makes the connection live if it's ready. A refused acknowledgement is forgotten.
pub fn Connection.acknowledge(edit self, now: u64) -> Acknowledgement {
  claim never allocates
  claim never frees
  claim terminates

  @poll(now)
  if not @is_ready() { return :refused }
  @cause = none
  @has_gone_back = false
  :accepted
}

// Checks the time against the old timeout, and then puts the new one in force, unless it's 0. It's
// counted from the last ok frame, so it's a fault if it has already passed, live or safe.
pub fn Connection.change_timeout(edit self, timeout: u64, now: u64) -> TimeoutChange {
  claim (result is :refused) == (timeout == 0)
  claim @settings
    == if timeout == 0 { old @settings } else { Settings { ..old @settings, timeout } }
  claim if @is_live() { (old self).is_live() }
  claim never allocates
  claim never frees
  claim terminates

  @poll(now)
  if timeout == 0 { return :refused }
  @settings.timeout = timeout

  // No call may leave a connection live or ready past its timeout.
  @poll(now)
  :accepted
}

// The full state machine, which defines what every frame means to a supervised connection.
pub fn Connection.classify_in_full(edit self, counter: u64, now: u64) -> Decision {
  claim never allocates
  claim never frees
  claim terminates

  @poll(now)
  Outcome { verdict, missing } = @receiver.classify_in_full(counter)
  match verdict {
    :ok => {
      @last_ok_time = now
      if missing == 0 { @count_clean_frame() } else { @count_gap(missing) }
    }
    :repeated => {}
    :lost => @trip(:lost)
    :wrong_sequence => @handle_wrong_sequence(counter)
  }

  Decision { verdict, missing, should_act: verdict is :ok and @is_live() }
}

// Steps the full state machine through a batch, frame by frame. An empty batch is a poll.
pub fn Connection.classify_batch_in_full(
  edit self,
  counters: [u64],
  now: u64,
  edit decisions: [Decision],
) {
  require decisions.size == counters.size
  claim self
    == if counters.is_empty() {
      (old self).after_poll(now)
    } else {
      (old self).state_after(counters, now, counters.size)
    }

  claim every i in 0..counters.size { decisions[i] == (old self).decision_at(counters, now, i) }
  claim never allocates
  claim never frees
  claim terminates

  if counters.is_empty() { return @poll(now) }
  for at, counter in counters { decisions[at] = @classify_in_full(counter, now) }
}

// The connection once the full state machine has had the first `frames` of a batch.
internal spec fn Connection.state_after(
  self,
  counters: [u64],
  now: u64,
  frames: Int,
) -> Connection {
  require 0 <= frames <= counters.size
  decreases frames

  if frames == 0 { return self }
  var connection = @state_after(counters, now, frames - 1)
  _ = connection.classify_in_full(counters[frames - 1], now)
  connection
}

// What that machine decides for one frame of a batch.
internal spec fn Connection.decision_at(self, counters: [u64], now: u64, at: Int) -> Decision {
  require 0 <= at < counters.size

  var connection = @state_after(counters, now, at)
  connection.classify_in_full(counters[at], now)
}

// The connection once it has had an empty batch.
internal spec fn Connection.after_poll(self, now: u64) -> Connection {
  var connection = self
  connection.poll(now)
  connection
}

inline fn Connection.trip(edit self, cause: Cause) {
  if @is_live() { @cause = cause }
  @clean_frames = 0
}

fn Connection.count_clean_frame(edit self) {
  if @clean_frames < @settings.run { @clean_frames += 1 }
  if @clean_frames == @settings.run { @budget_left = @settings.budget }
}

fn Connection.count_gap(edit self, missing: u64) {
  @clean_frames = 0
  if missing > @budget_left {
    @budget_left = 0
    @trip(:budget)
  } else {
    @budget_left -= missing
  }
}

// Trips the connection, and follows the sender back if the frame is behind. Old frames can then be
// ok again, so it never follows without tripping.
fn Connection.handle_wrong_sequence(edit self, counter: u64) {
  @trip(:wrong_sequence)

  // A wrong-sequence frame is behind, unless it's oversized or is one repeat too many.
  next = @receiver.config.counter_after(counter)
  if counter > @receiver.config.largest_counter or next == @receiver.expected { return }
  @receiver.expected = next
  @receiver.repeats = 0
  @has_gone_back = true
}
