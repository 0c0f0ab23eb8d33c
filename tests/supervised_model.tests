// Compares a supervised connection with a model that's written from the rules in README.md. The
// model counts in wide numbers, with no limits, and shares no code with the package.
import seqguard { Cause, Connection, Decision, Outcome, Settings }
import sim
import ./model { Model, Setting, Width, receiver_like }

const most = i128(u64.max_value())

type Supervisor {
  plain: Model,
  first_timeout: i128,
  timeout: i128,
  run: i128,
  budget: i128,
  causes: List<Cause> = [:start_up],  // Every reason to be safe since it was last live.
  frames_behind: Int = 0,             // How many there have been in that time.
  time: i128? = none,
  ok_time: i128? = none,
  clean_frames: i128 = 0,
  missing: i128 = 0,
}

fn Supervisor.fault(edit self, cause: Cause) {
  @causes.push(cause)
  @clean_frames = 0
}

fn Supervisor.is_ready(self) -> Bool { @causes.size > 0 and @clean_frames >= @run }

fn Supervisor.poll(edit self, now: i128) {
  if @time is some(time) and now < time { @fault(:clock) }
  if @ok_time is some(time) and now - time > @timeout { @fault(:timeout) }
  @time = now
}

fn Supervisor.acknowledge(edit self, now: i128) -> Bool {
  @poll(now)
  was_ready = @is_ready()
  if was_ready {
    @causes.clear()
    @frames_behind = 0
  }

  was_ready
}

fn Supervisor.change_timeout(edit self, timeout: i128, now: i128) -> Bool {
  @poll(now)
  if timeout > 0 { @timeout = timeout }
  if @ok_time is some(time) and now - time > @timeout { @fault(:timeout) }
  timeout > 0
}

fn Supervisor.classify(edit self, counter: i128, now: i128) -> Decision {
  @poll(now)
  Outcome { verdict, missing } = @plain.classify(counter)
  if verdict is :lost { @fault(:lost) }
  if verdict is :wrong_sequence {
    @fault(:wrong_sequence)
    if counter < @plain.lap() and @plain.newest != counter {
      @plain.newest = counter
      @plain.copies = 0
      @frames_behind += 1
    }
  }

  if verdict is :ok {
    @ok_time = now
    @missing += missing
    @clean_frames = if missing == 0 { @clean_frames + 1 } else { 0 }
    if missing > 0 and @missing > @budget { @fault(:budget) }
    if @clean_frames >= @run { @missing = 0 }
  }

  Decision { verdict, missing, should_act: verdict is :ok and @causes.is_empty() }
}

// The next counter, which is sometimes at the edge of one of the rules.
fn Supervisor.any_counter(self, edge_percent: Int) -> u64 {
  (lap, tolerance) = (@plain.lap(), @plain.tolerance)
  var jump: i128 = 1
  if Sim.below(100) < edge_percent {
    if Sim.below(10) == 0 { return u64(min(lap + Sim.below(3), most)) }
    edges = [0, 2, tolerance + 1, min(max(@budget - @missing, 0), tolerance) + 1, lap / 2]
    jump = sim.one_of(edges) + Sim.below(3) - 1
  }

  u64(((@plain.newest else lap - 2) + lap + jump) % lap)
}

// The next call's time, which is sometimes at the edge of the timeout, or has gone back.
fn Supervisor.any_time(self, edge_percent: Int) -> u64 {
  time = @time else 0
  edges = [(@ok_time else 0) + @timeout, time, 0, most]
  now = if Sim.below(100) < edge_percent {
    sim.one_of(edges) + Sim.below(3) - 1
  } else {
    time + Sim.below(2)
  }

  u64(min(max(now, 0), most))
}

// A new timeout, which is near the silence so far, the old timeout, the first one or a limit.
fn Supervisor.any_timeout(self, now: i128) -> u64 {
  edges = [now - (@ok_time else 0), @timeout, @first_timeout, @first_timeout, 0, most]
  u64(min(max(sim.one_of(edges) + Sim.below(3) - 1, 0), most))
}

// Makes one call of any kind on both. Frames take the short path or the full state machine.
fn check_call(edit connection: Connection, edit model: Supervisor, edge_percent: Int) {
  (now, is_in_full) = (model.any_time(edge_percent), Sim.below(4) == 0)
  match Sim.below(9) {
    0 => {
      connection.poll(now)
      model.poll(now)
    }
    1 | 2 => expect (connection.acknowledge(now) is :accepted) == model.acknowledge(now)
    3 => {
      var counters = List<u64>(), wanted = List<Decision>()
      for _ in 0..Sim.below(sim.one_of([4, 150])) {
        counter = model.any_counter(edge_percent)
        counters.push(counter)
        wanted.push(model.classify(counter, now))
      }

      if counters.is_empty() { model.poll(now) }
      var decisions = List.filled(counters.size, Decision { verdict: :lost, should_act: true })
      if is_in_full {
        connection.classify_batch_in_full(counters, now, edit decisions)
      } else {
        connection.classify_batch(counters, now, edit decisions)
      }

      expect decisions == wanted
    }
    4 => {
      timeout = model.any_timeout(now)
      expect (connection.change_timeout(timeout, now) is :accepted)
        == model.change_timeout(timeout, now)
    }
    else => {
      counter = model.any_counter(edge_percent)
      decision = if is_in_full {
        connection.classify_in_full(counter, now)
      } else {
        connection.classify(counter, now)
      }

      expect decision == model.classify(counter, now)
    }
  }

  expect connection.cause == model.causes.first() and connection.is_ready() == model.is_ready()
  expect connection.is_live() == model.causes.is_empty()
  expect connection.has_gone_back == (model.frames_behind > 0)
  expect connection.settings.timeout == model.timeout

  // This asks the connection alone, so it holds even if the model shares a mistake.
  var trial = copy connection
  expect (trial.acknowledge(now) is :accepted) == connection.is_ready()
}

test "any mix of calls gets the model's answers and states" (
  width: Width,
  tolerance: Setting,
  max_repeats: Setting,
  timeout: Setting,
  run: Setting,
  budget: Setting,
) {
  first_timeout = timeout.below(most) + 1
  var model = Supervisor {
    plain: Model(width, tolerance, max_repeats),
    first_timeout,
    timeout: first_timeout,
    run: run.below(most) + 1,
    budget: budget.below(most + 1),
  }

  config = receiver_like(model.plain).config
  settings = Settings(config, u64(model.timeout), u64(model.run), u64(model.budget))
  var connection = Connection(settings)
  for _ in 0..8 {
    edge_percent = sim.one_of([0, 1, 10, 50])
    for _ in 0..20 { check_call(edit connection, edit model, edge_percent) }
  }
}
