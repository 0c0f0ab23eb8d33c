# seqguard
A protection counter classifier for a field bus's safety layer. Give it each received frame's wrapping counter, and it says whether the frame is ok, repeated, wrong-sequence or lost, and how many frames are presumed missing before it.

A plain `Receiver` only gives those verdicts. To protect a plant, use a [supervised `Connection`](#supervising-a-connection), which also sees silence, holds safe after a fault, and says which frames to act on.

Add it to a program with `stet add DIR plant/seqguard`, where DIR is this folder.

```stet
import plant/seqguard { Config, Outcome, Receiver }

fn main() {
  var receiver = Receiver(Config(width: 4, tolerance: 2, max_repeats: 1))

  // One frame at a time. Only an ok frame should be acted on.
  if receiver.classify(15).verdict is :ok { Console.print("act on it") }

  // Or a batch, with room for exactly one outcome for each counter.
  var outcomes = [Outcome { verdict: :lost }; 4]
  receiver.classify_batch([0, 0, 2, 7], edit outcomes)
  for outcome in outcomes { Console.print("{outcome.verdict.name} {outcome.missing}") }
}
```
That prints:
```text
act on it
ok 0
repeated 0
ok 1
lost 4
```

## The rules
`width` is 1 to 64 bits, and a *lap* is 2^width frames. `tolerance` is the most frames that one gap may skip, and has to be under half a lap. `Config` fails on anything else. `max_repeats` is how many times a frame may arrive again.

| Compared with the newest frame, the counter is | Verdict | Missing | The receiver |
|-|-|-|-|
| The first one to arrive, or the next in order | `:ok` | 0 | Moves to it |
| Ahead, skipping at most `tolerance` frames | `:ok` | Those skipped | Moves to it |
| Further ahead, by up to half a lap | `:lost` | Those skipped | Moves to it |
| The same, up to `max_repeats` times | `:repeated` | 0 | Counts the repeat |
| The same, more often than that | `:wrong_sequence` | 0 | Stays as it was |
| Behind, by less than half a lap | `:wrong_sequence` | 0 | Stays as it was |
| Too large for the width, even if it's the first | `:wrong_sequence` | 0 | Stays as it was |

Each call updates the `Receiver` in place, so [don't classify on a copy](#many-connections-and-copies). Its fields `has_started`, `expected` and `repeats` can be read. `expected` means nothing until it has started. No fault latches, so the controller has to remember one. Make a new `Receiver` when the sender restarts.

## What a counter can't tell you
- **A long outage.** Silence and whole laps don't show at all. An outage that skips half a lap or more may never be called lost: its frames can be wrong-sequence until the counter comes round, and then ok with nothing missing. So treat wrong-sequence as a fault too, keep a watchdog timer that only ok frames reset, and choose a width whose half lap outlasts it.
- **A very old frame.** One that's half a lap old or more may look new, and be ok. A watchdog won't notice, since the other frames keep coming. So half a lap also has to outlast the longest that the bus can hold a frame back.
- **A stray counter.** The receiver moves to the first counter that it gets, and to a lost one. If that was corrupt or left over from before a restart, the real frames are refused until they pass it, which can take half a lap. Make a new `Receiver` to recover.
- **Any loss, at the largest tolerance.** With a tolerance of half a lap less one, no frame is ever called lost. A width of 1 allows no other.

## Supervising a connection
A `Connection` is *live* or *safe*. Any fault makes it safe, and it only goes live after a clean run of frames and then an acknowledgement. Give each call the time, in ticks of your own clock.

```stet
import plant/seqguard { Config, Connection, Decision, Settings }

fn main() {
  config = Config(width: 8, tolerance: 2, max_repeats: 1)
  var connection = Connection(Settings(config, timeout: 10, run: 3, budget: 4))

  // It begins safe. A batch has one time, and needs exactly one decision for each counter.
  var decisions = [Decision { verdict: :lost }; 3]
  connection.classify_batch([10, 11, 12], now: 2, edit decisions)

  // The operator needs to know if it has gone back, since the cause may not show that.
  if connection.is_ready() {
    Console.print(if connection.has_gone_back { "warn of a replay" } else { "ask the operator" })
  }

  // Acknowledge when the operator says so.
  if connection.acknowledge(now: 4) is :accepted { Console.print("live") }

  // Go by `should_act` and not the verdict, since a frame can be ok on a safe connection.
  if connection.classify(13, now: 5).should_act { Console.print("act on it") }

  // Poll in a cycle that brings no frame. End every cycle by looking at the state.
  connection.poll(now: 16)
  if connection.cause is some(cause) { Console.print("hold the outputs safe: {cause.name}") }
}
```
That prints:
```text
ask the operator
live
act on it
hold the outputs safe: timeout
```
demo/main.stet is a small supervised controller, which `stet build demo/main.stet -o tmp/demo && tmp/demo` builds and runs.

Times and the three new settings go up to 2^64 − 1. `Settings` fails with `:zero_timeout` or `:zero_run` if that one is 0. Each frame's `Decision` has its `verdict`, its `missing` count, and `should_act`, which is true only if the frame is ok and the connection is live after it. An empty batch is a poll.

`is_live()`, `is_ready()`, `has_gone_back` and `cause` give the state as of the last call. `cause` is none while it's live, and otherwise the first of these since it was last live. Every call checks the time before anything else, and then carries on.

| Cause | When |
|-|-|
| `:start_up` | The connection is new |
| `:clock` | The time is earlier than the previous call's. Later calls are compared with this new time |
| `:timeout` | More than `timeout` ticks have passed since the last ok frame, if there has been one |
| `:lost` or `:wrong_sequence` | A frame gets that verdict |
| `:budget` | The missing counts of ok frames add up to more than `budget`. That frame is ok, but isn't acted on |

- **A clean run** is complete once `run` frames in a row are ok with nothing missing, and that clears the budget's sum. A repeated frame neither counts nor breaks it. Any gap or fault starts it again, even while safe. After a clock or timeout fault, the same call's frames count towards the new run.
- **Acknowledging.** A safe connection is *ready* while its clean run is complete and unbroken, and `acknowledge` then makes it live. At any other time it's `:refused` and forgotten, also when the connection is already live.
- **Finding the sender again.** Verdicts follow the plain receiver's table, except that a frame that's behind becomes the newest, with no repeats counted. It's still wrong-sequence, but an old frame can then be ok again. So there's no need for a new `Connection` after a restart or a stray counter. Later gaps are counted from that frame, so **frames that did arrive may be reported as missing**. At a tolerance of 2, the 13 in 10, 11, 12, 9, 13 is lost with 3 missing. The connection is safe by then.

### Before you acknowledge
**Look at `has_gone_back` as well as the cause.** Only the first cause is kept, so after a timeout, a replay reads as ready with the cause `:timeout`, just as a harmless outage does. `has_gone_back` is true once any frame has been behind, live or safe, alone or in a batch. Nothing else sets it, not even one repeat too many or a counter that's too large. It stays true until an acknowledgement is accepted, so it's never true while the connection is live.

It only informs, and blocks no acknowledgement. If it's true, have the operator find out why before going on. Read it again just before you call `acknowledge`, since a replay may have begun after the operator looked.
- **True doesn't say why.** A replay, a restart, one late frame and the real frames after a stray counter all set it, and so can an outage of half a lap or more. Nor does it say whether a replay is over.
- **False doesn't show that the frames are new.** It misses a restart or a replay whose counters look ahead or repeated, as those that are half a lap old or more can. It misses old frames that come in order for the first time, as from a stalled queue, or to a new `Connection`. And once a replay has been acknowledged, the rest of it doesn't set it again.

### Changing the timeout
`change_timeout` gives a running connection another timeout, as for a sender that slows down while its machine is idle. The other settings stay fixed.

```stet
import plant/seqguard { Config, Connection, Settings }

fn main() {
  config = Config(width: 8, tolerance: 2, max_repeats: 1)
  var connection = Connection(Settings(config, timeout: 10, run: 1, budget: 4))
  _ = connection.classify(10, now: 0)
  _ = connection.acknowledge(now: 0)

  // Lengthen it before the sender slows down.
  if connection.change_timeout(100, now: 5) is :accepted { Console.print("idle") }
  if connection.classify(11, now: 80).should_act { Console.print("act on it") }

  // Shorten it just after an ok frame, once the sender has sped up again.
  if connection.classify(12, now: 85).should_act { Console.print("act on it") }
  if connection.change_timeout(10, now: 85) is :accepted { Console.print("production") }

  // A change can be accepted and still leave the connection safe, so look at the state.
  if connection.is_live() { Console.print("live, with a timeout of {connection.settings.timeout}") }
}
```
That prints:
```text
idle
act on it
act on it
production
live, with a timeout of 10
```
- **It checks the time first,** against the old timeout, so a longer one that comes too late doesn't save the connection.
- **A timeout of 0 is `:refused`,** and the old one stays. Any other, up to 2^64 − 1, is `:accepted`, live or safe. It's in force at once, shows in `settings.timeout`, and is counted from the last ok frame and not from the change.
- **The change isn't itself a fault,** with the exception below. A live connection stays live, and a safe one keeps its cause. The clean run, readiness, the budget's sum, the newest frame and its repeats all carry over.
- **A new timeout that has already passed is a timeout fault** in that call, though the change is still accepted. A live connection trips with the cause `:timeout`. A safe one keeps its cause and starts its clean run again, so it's no longer ready. After an ok frame at 2, a change to 3 is no fault at time 5, and is one at time 6.

### Many connections, and copies
**A copy of a `Receiver` or a `Connection` is separate,** and the original never learns what the copy was given. A helper that's declared `-> Connection` returns a copy, so classifying on its result can act on the same frame again and again, and forgets every fault. The compiler may not warn you. Update each one where it's kept: by its index, with `for edit`, or through a helper that's declared `-> edit Connection`.

```stet
import plant/seqguard { Config, Connection, Settings }

type Plant { connections: [Connection; 3] }
type Station = Int where 0 <= it < 3

// With `edit`, this gives the plant's own connection. Without it, each call would give a new copy.
fn Plant.connection(self, station: Station) -> edit Connection { @connections[station] }

fn main() {
  config = Config(width: 8, tolerance: 2, max_repeats: 1)
  settings = Settings(config, timeout: 10, run: 1, budget: 4)
  var plant = Plant { connections: [Connection(settings); 3] }

  // Station 1 starts up, and the operator acknowledges it.
  _ = plant.connections[1].classify(12, now: 2)
  _ = plant.connections[1].acknowledge(now: 2)

  // Its next frame arrives twice, and is acted on once.
  for now in [u64(3), 4] {
    decision = plant.connection(1).classify(13, now)
    Console.print(if decision.should_act { "act on it" } else { decision.verdict.name })
  }

  // Poll them all in place.
  for edit connection in plant.connections { connection.poll(now: 14) }
  for station, connection in plant.connections {
    if connection.cause is some(cause) { Console.print("hold {station} safe: {cause.name}") }
  }
}
```
That prints:
```text
act on it
repeated
hold 0 safe: start_up
hold 1 safe: timeout
hold 2 safe: start_up
```

### What supervising can't tell you
- **A restart or a replay can go unseen,** as the next section describes.
- **A replay can't be told from a restart.** If either trips the connection, it can then make a clean run. If someone acknowledges during a replay, the old frames are acted on, even those that were acted on before. So acknowledge only once the cause and `has_gone_back` are understood, and never on every cycle or for as long as a button is held. Keeping out an attacker takes authenticated frames too.
- **Time only passes when you call.** Silence isn't seen without a poll, or if your clock stops. A frame counts as arriving at its call's time, however long it waited in a queue.
- **A frame that's half a lap old or more** may still look new, and be acted on.

### Restarts and replays that go unseen
A connection has only counters and times to go by. It stays live through a restart or a replay exactly when the clock doesn't go back, and each frame comes within the timeout of the last ok one, with a counter that's one of these:
- The next in order.
- Ahead, skipping no more than `tolerance` frames, and no more than the budget has left.
- The newest frame's own, with a repeat still allowed.

The first two kinds are acted on, with no acknowledgement. At a width of 8 and a tolerance of 2, a prompt restart from 0 can go unseen after 253, 254, 255 or 0. At a width of 4, that's 4 of the 16 counters. Replayed frames fit in the same way if they're nearly or exactly a whole number of laps old. On a connection that's already safe, such frames are no fault either.

**The sure remedy for a restart is silence: after one, the sender stays silent for longer than the timeout.** The connection is then safe whatever counter comes next, even if you didn't poll, and needs a clean run and an acknowledgement. The connection has to see that silence, so go by the longest timeout that you'll set, and add the longest that the bus can hold a frame back. That doesn't stop a replay, which needn't keep silent.

### Choosing the settings
- **`timeout`** has to be longer than `tolerance` + 1 of the sender's periods, plus jitter, or a tolerated gap will trip it. With one of your cycles and the time that the outputs need, it has to fit in the time that the plant can safely run with no new frame. Use a clock that never wraps or steps back, since that's a fault.
- **The timeout limits only silence, and not a value's age.** If a sender makes a frame every tick and a queue hands one over every 10, a timeout of 10 never trips, and the thousandth is acted on about 9,000 ticks late. No setting limits that. To limit age, a plant also needs each frame to carry the time when its value was made, on a clock that's kept in step with yours, or to echo a recent time that you sent. Drop a frame that's too old before you classify it, and poll instead, so that a backlog becomes silence. A value in use can then be as old as that limit plus the timeout, one of your cycles and the time that the outputs need.
- **`width`** should make half a lap outlast both the longest timeout that you'll set and the longest that the bus can hold a frame back. Keep `tolerance` far below half a lap.
- **`run`** is the evidence that you want before a restart. Make it longer than the most old frames that the bus can store and deliver in order, and short enough that a healthy bus often manages it, since only a clean run clears the budget.
- **`budget`** is how many frames may go missing between clean runs. So a connection that stays live can lose up to `budget` frames in every `budget` + `run` + 1, and a short run with a large budget lets a poor bus through. Below `tolerance`, one tolerated gap can trip it, and at 0 any gap does.
- **`max_repeats`** should cover the bus's own retries, and the times that you may read one frame again before the next is sent. Repeats don't hold off the timeout.

## Speed
`classify` handles a frame that's in order with one comparison. `classify_batch` tests up to 64 frames at once with vector instructions, and runs the state machine only on those that are out of order, or on all of them if many are. So if you have more than eight frames in hand, pass them as a batch. `classify_in_full` and `classify_batch_in_full` are the full state machine, for reference.

These are nanoseconds a frame for one long stream, on one x86-64 server with AVX-512.

| Frames that are faulty, at random | `classify_batch` | `classify` | The full machine |
|-|-|-|-|
| None | 0.2 | 1.2 | 1.8 |
| 1 in 100 | 0.6 | 1.6 | 1.9 |
| Half | 3.1 | 6.4 | 4.3 |

Random faults aren't a batch's worst case. A long run of late frames, as in a replay or after a sender restarts, took 5.1 ns a frame in `classify_batch`, 2.6 in `classify` and 1.1 in the full machine. Allow for that in a cycle's time.

A `Connection` has the same four calls. Its `classify_batch` accepts up to 64 frames at once if they're all in order, and otherwise takes those one by one. These times are from a busy server, on which a plain receiver took about twice those above.

| Supervised, with faults at random | `classify_batch` | `classify` | The full machine |
|-|-|-|-|
| None | 0.6 | 5.6 | 7.8 |
| 1 in 100 | 3.8 | 6.3 | 8.5 |
| Half | 22 | 21 | 16 |

To measure yours, run `stet build bench/main.stet -o tmp/bench && tmp/bench`. bench/controller.stet is built the same way, and times a controller that serves 1,024 connections with single frames and short batches. There a frame took 2.2 to 3.5 ns, as the server's load varied. About half of that was the controller's own loop and its reading of the outcomes.

## What's proved
These hold for a plain receiver at every width and setting, whatever counters arrive.
- `classify` and `classify_batch` give exactly the verdicts, missing counts and final state that the full state machine gives frame by frame, however a stream is cut into single frames and batches.
- Once the first frame has come, `classify` skips the state machine for a frame that's in order, and `classify_batch` for a batch that's all in order.
- A verdict is lost exactly when its missing count is past the tolerance.
- Between one ok or lost frame and the next there are at most `max_repeats` repeated verdicts.
- A counter that's too large for the width is wrong-sequence, and changes nothing.
- Classifying a frame or a batch always ends, and can't panic if the batch has as many outcomes as counters. So a program that says `must not panic` can use the package.
- `Config` accepts exactly the settings described above, and keeps them as given. Its error names the bad width, or else the largest tolerance that it would accept.

These also hold for a plain receiver, from when it's new, and are about the frames that the sender really sent (proved.stet and streams.stet). Gaps, repeats and late frames may be mixed in any way, across any wrap, within the half-lap limit below.
- Each frame gets the table's verdict and missing count. So a frame in order is ok, a gap is counted exactly, and a repeated or late frame is never ok.
- No frame is ok twice, and an ok frame is newer than every frame that arrived before it.
- The missing counts add up to the frames that were skipped: those between the first and the newest that never came, or only came after a newer one.

These hold for a supervised connection, with any settings and any calls at any times (histories.stet and harms.stet).
- From start-up or any fault, no frame is acted on until there has been a fresh clean run and then an acknowledgement.
- No call leaves a connection live more than the timeout after its last ok frame. After a change, that's the new timeout.
- A frame leaves a live connection live exactly as [listed above](#restarts-and-replays-that-go-unseen). After a silence that's longer than the timeout, no frame is acted on without a new clean run and an acknowledgement, whatever its counter.
- Changing the timeout never makes a safe connection live, and never alters any frame's verdict or missing count.
- A change is refused only if the new timeout is 0. Any other is kept as given, and no other setting changes.
- While it stays live, the frames acted on only go forward, so none is acted on twice. This needs the half-lap limit below, but only while it's live.
- After any call, an acknowledgement at that same time is accepted exactly when it reads as ready.
- It reads as gone back exactly when a frame has been behind since it was last live, or since start-up if it never was.
- Across faults and recoveries too, the frames acted on only go forward, unless it was acknowledged while it read as gone back. This needs the half-lap limit for all the frames in between.
- Its cause, whether it's ready, each acknowledgement's answer, and each frame's verdict, missing count and `should_act` are exactly what the rules above say. So it does go live, and never trips without a fault. Shortening the timeout to one that has already passed counts as a fault, live or safe.
- `classify` and `classify_batch` give exactly the answers and final state that the full state machine gives frame by frame, and an empty batch is a poll. Once the first frame has come, they skip that machine for a frame in order, or a batch that's all in order.
- Every call ends, and can't panic if a batch has as many decisions as counters.
- `Settings` refuses just a timeout or a run of 0, says which, and keeps the rest as given.

**Where the proofs stop.**
- **The half-lap limit.** The rules about real frames assume that each is less than half a lap behind the newest one so far, or at most half a lap ahead of it. The package can't check that. Once a frame is further out, an old frame may be ok again or be acted on, and the missing counts may be wrong.
- **Counters and times are taken as given.** A corrupted counter is for your checksum to catch, and the timeout is only as good as your clock and your polling.
- **A supervised connection follows a frame that's behind,** so the plain receiver's rules about real frames don't carry over to it. After such a frame, old ones can be ok again and make the clean run. Once that's acknowledged, a frame can be acted on for the second time.

## What's checked or only tested
- That a batch has as many outcomes or decisions as counters is checked on every call, and a mismatch panics. Tests show that it does, and for a plain receiver in an optimized program too.
- The compiler checks that classifying, polling, acknowledging and changing the timeout never allocate or free, in this package's build and in two test programs that import it. It checks your program only if you put `claim never allocates` and `claim never frees` on the function that calls the package. It doesn't check a JavaScript build.
- The wording of the errors, and the demo, are only tested. The advice on settings is neither proved nor tested.
- The times above, and so what the vector instructions gain, are only measured by hand.

The tests also compare streams and supervised calls with separate models of the rules, at settings of all sizes, and clean and noisy batches with the full state machine. `stet test --scripts` adds the package to new programs. Four are the examples above, whose output is compared with this page. Others compare optimized builds, with and without AVX-512, with the full state machine on 28 million plain frames and 23 million supervised ones.
