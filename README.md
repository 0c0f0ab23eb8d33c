# seqguard
This package is for the safety layer of a field bus. From each received frame's wrapping counter, it says whether the frame is ok, repeated, wrong-sequence or lost, and how many frames are presumed missing before it.

Its main job is to supervise a connection. A `Connection` watches the counters and the time, says which frames to act on, and holds safe after any fault. Before you rely on it, read [what a counter can't tell you](#what-a-counter-cant-tell-you).

## Supervising a connection
In an empty folder, make a program with `stet new . tool empty`, and add the package with `stet add DIR plant/seqguard`, where DIR is this package's folder. Then put this in src/main.stet, and run it with `stet run`.

```stet
import plant/seqguard { Config, Connection, Decision, Settings }

fn main() {
  config = Config(width: 8, tolerance: 2, max_repeats: 1)
  var connection = Connection(Settings(config, timeout: 10, run: 3, budget: 4))

  // It begins safe. A batch has one time, and needs exactly one decision for each counter.
  var decisions = [Decision { verdict: :lost }; 3]
  connection.classify_batch([10, 11, 12], now: 2, edit decisions)

  // The operator needs to know if it has gone back, since the cause may not show that.
  if connection.is_ready() {
    Console.print(if connection.has_gone_back { "warn of a replay" } else { "ask the operator" })
  }

  // Acknowledge when the operator says so.
  if connection.acknowledge(now: 4) is :accepted { Console.print("live") }

  // Go by `should_act` and not the verdict, since a frame can be ok on a safe connection.
  if connection.classify(13, now: 5).should_act { Console.print("act on it") }

  // Poll in a cycle that brings no frame. End every cycle by looking at the state.
  connection.poll(now: 16)
  if connection.cause is some(cause) { Console.print("hold the outputs safe: {cause.name}") }
}
```
That prints:
```text
ask the operator
live
act on it
hold the outputs safe: timeout
```
For a small controller that drives a valve, run `stet build demo/main.stet -o tmp/demo && tmp/demo` in the package's folder.

### Verdicts
A *lap* is 2^`width` frames, after which the counter is back where it was. Each frame is compared with the *newest* one.

| The counter is | Verdict | Missing | It becomes the newest |
|-|-|-|-|
| The first to arrive, or the next in order | `:ok` | 0 | Yes |
| Ahead, skipping at most `tolerance` frames | `:ok` | Those skipped | Yes |
| Further ahead, by up to half a lap | `:lost` | Those skipped | Yes |
| The same, up to `max_repeats` times | `:repeated` | 0 | No |
| The same, more often than that | `:wrong_sequence` | 0 | No |
| *Behind*, by less than half a lap | `:wrong_sequence` | 0 | Yes, except in a [plain receiver](#the-plain-receiver) |
| Too large for the width, even if it's the first | `:wrong_sequence` | 0 | No |

Each newest frame starts with no repeats counted. A frame's `Decision` has its `verdict`, its `missing` count and `should_act`, which is true only if the frame is ok and the connection is live after it. A batch means the same as its frames one by one, and an empty batch is a poll.

### Faults and recovery
A connection is either *live* or *safe*. It begins safe, and any *fault* makes it safe again. Every call takes the time, in ticks of your own clock, and checks that before it carries on.

| Cause | Why it's safe |
|-|-|
| `:start_up` | The connection is new. |
| `:clock` | The time is earlier than the previous call's. Later calls are compared with this new time. |
| `:timeout` | More than `timeout` ticks have passed since the last ok frame, if there has been one. |
| `:lost` or `:wrong_sequence` | A frame got that verdict. |
| `:budget` | The missing counts of ok frames add up to more than `budget`. That frame is ok, but isn't acted on. |

It takes two steps to go live.
1. **A clean run** is complete once `run` frames in a row are ok with nothing missing, and that clears the budget's sum. A repeated frame neither counts nor breaks it. Any gap or fault starts it again, even while safe. After a clock or timeout fault, the same call's frames count towards the new run.
2. **An acknowledgement** makes the connection live if it's *ready*, which means that it's safe and its clean run is complete and unbroken. At any other time, even while it's live, `acknowledge` is `:refused` and forgotten.

`is_live()`, `is_ready()`, `cause` and `has_gone_back` give the state as of the last call. `cause` is none while it's live, and otherwise the first cause since it was last live. `has_gone_back` is true once any frame has been behind, live or safe, and stays true until an acknowledgement is accepted. Nothing else sets it, not even one repeat too many or a counter that's too large.

### Choosing the settings
`Config` fails unless the width is 1 to 64 bits and the tolerance is under half a lap. `Settings` fails with `:zero_timeout` or `:zero_run` if that one is 0. Times and the other settings go up to 2^64 − 1.

- **`width`** should make half a lap outlast both the longest timeout that you'll set and the longest that the bus can hold a frame back.
- **`tolerance`** should be far below half a lap. At half a lap less one, no frame is ever called lost, and a width of 1 allows no other.
- **`max_repeats`** should cover the bus's own retries, and the times that you may read one frame again before the next is sent. Repeats don't hold off the timeout.
- **`timeout`** has to be longer than `tolerance` + 1 of the sender's periods, plus jitter, or a tolerated gap will trip it. With one of your cycles and the time that the outputs need, it has to fit in the time that the plant can safely run with no new frame. Use a clock that never wraps or steps back.
- **`run`** should be longer than the most old frames that the bus can store and deliver in order. Keep it short enough that a healthy bus often manages it, since only a clean run clears the budget.
- **`budget`** lets a live connection lose up to `budget` frames in every `budget` + `run` + 1, so a short run with a large budget lets a poor bus through. Below `tolerance`, one tolerated gap can trip it, and at 0 any gap does.

### Changing the timeout
`change_timeout` gives a running connection another timeout, as for a sender that slows down while its machine is idle. The other settings stay fixed.

```stet
import plant/seqguard { Config, Connection, Settings }

fn main() {
  config = Config(width: 8, tolerance: 2, max_repeats: 1)
  var connection = Connection(Settings(config, timeout: 10, run: 1, budget: 4))
  _ = connection.classify(10, now: 0)
  _ = connection.acknowledge(now: 0)

  // Lengthen it before the sender slows down.
  if connection.change_timeout(100, now: 5) is :accepted { Console.print("idle") }
  if connection.classify(11, now: 80).should_act { Console.print("act on it") }

  // Shorten it just after an ok frame, once the sender has sped up again.
  if connection.classify(12, now: 85).should_act { Console.print("act on it") }
  if connection.change_timeout(10, now: 85) is :accepted { Console.print("production") }

  // A change can be accepted and still leave the connection safe, so look at the state.
  if connection.is_live() { Console.print("live, with a timeout of {connection.settings.timeout}") }
}
```
That prints:
```text
idle
act on it
act on it
production
live, with a timeout of 10
```
- **It checks the time first,** against the old timeout, so a longer one that comes too late doesn't save the connection.
- **A timeout of 0 is `:refused`,** and the old one stays. Any other is `:accepted`, live or safe. It's in force at once, and is counted from the last ok frame and not from the change.
- **A new timeout that has already passed is a timeout fault** in that call, though the change is still accepted. So a live connection trips, and a ready one is no longer ready. After an ok frame at 2, a change to 3 is no fault at time 5, and is one at time 6.
- **Otherwise everything carries over,** including the cause, the clean run, readiness, the budget's sum, the newest frame and its repeats.

### Many connections, and copies
**A copy of a `Connection` or a `Receiver` is separate,** and the original never learns what the copy was given. A helper that's declared `-> Connection` returns a copy, so classifying on its result can act on the same frame again and again, and forgets every fault. The compiler may not warn you. Update each one where it's kept: by its index, with `for edit`, or through a helper that's declared `-> edit Connection`.

```stet
import plant/seqguard { Config, Connection, Settings }

type Plant { connections: [Connection; 3] }
type Station = Int where 0 <= it < 3

// With `edit`, this gives the plant's own connection. Without it, each call would give a new copy.
fn Plant.connection(self, station: Station) -> edit Connection { @connections[station] }

fn main() {
  config = Config(width: 8, tolerance: 2, max_repeats: 1)
  settings = Settings(config, timeout: 10, run: 1, budget: 4)
  var plant = Plant { connections: [Connection(settings); 3] }

  // Station 1 starts up, and the operator acknowledges it.
  _ = plant.connections[1].classify(12, now: 2)
  _ = plant.connections[1].acknowledge(now: 2)

  // Its next frame arrives twice, and is acted on once.
  for now in [u64(3), 4] {
    decision = plant.connection(1).classify(13, now)
    Console.print(if decision.should_act { "act on it" } else { decision.verdict.name })
  }

  // Poll them all in place.
  for edit connection in plant.connections { connection.poll(now: 14) }
  for station, connection in plant.connections {
    if connection.cause is some(cause) { Console.print("hold {station} safe: {cause.name}") }
  }
}
```
That prints:
```text
act on it
repeated
hold 0 safe: start_up
hold 1 safe: timeout
hold 2 safe: start_up
```

## The plain receiver
A `Receiver` only gives verdicts. It has no clock and remembers no fault, so your controller has to do both jobs: treat wrong-sequence as a fault just as you do lost, and keep a watchdog timer that only ok frames reset.

```stet
import plant/seqguard { Config, Outcome, Receiver }

fn main() {
  var receiver = Receiver(Config(width: 4, tolerance: 2, max_repeats: 1))

  // One frame at a time. Only an ok frame should be acted on.
  if receiver.classify(15).verdict is :ok { Console.print("act on it") }

  // Or a batch, with room for exactly one outcome for each counter.
  var outcomes = [Outcome { verdict: :lost }; 4]
  receiver.classify_batch([0, 0, 2, 7], edit outcomes)
  for outcome in outcomes { Console.print("{outcome.verdict.name} {outcome.missing}") }
}
```
That prints:
```text
act on it
ok 0
repeated 0
ok 1
lost 4
```
You can read its fields `has_started`, `expected` and `repeats`, though `expected` means nothing until it has started.

## What a counter can't tell you
The package has only counters and times to go by, and takes both as given. A corrupted counter is for your checksum to catch, and keeping out an attacker takes authenticated frames too.

**Half a lap is as far as it can see.** The *half-lap limit* is that each frame is less than half a lap behind the newest one so far, or at most half a lap ahead of it. The package can't check that, so choose a wide enough counter. Past the limit, the missing counts may be wrong, and whole laps don't show at all.
- A frame that's half a lap old or more may look new, and be acted on. No timeout notices, since the other frames keep coming.
- An outage of half a lap or more may never be called lost. A plain receiver can call its frames wrong-sequence until the counter comes round, and then ok with nothing missing.

**It can't tell how old a frame is.** A frame counts as arriving at its call's time, and silence isn't seen without a poll, or if your clock stops. So the timeout limits only silence, and no setting limits a value's age. If a sender makes a frame every tick and a queue hands one over every 10, a timeout of 10 never trips, and the thousandth is acted on about 9,000 ticks late.

To limit age, have each frame carry the time when its value was made, on a clock that's kept in step with yours, or echo a recent time that you sent. Drop a frame that's too old before you classify it, and poll instead, so that a backlog becomes silence. A value in use can then be as old as that limit plus the timeout, one of your cycles and the time that the outputs need.

**A restart or a replay can go unseen.** A connection stays live exactly when the clock doesn't go back, and each frame comes within the timeout of the last ok one, with a counter that's one of these:
- It's the next in order.
- It's ahead, skipping no more than `tolerance` frames, and no more than the budget has left.
- It's the newest frame's own, with a repeat still allowed.

The first two kinds are acted on with no acknowledgement, and such frames are no fault on a safe connection either. At a width of 8 and a tolerance of 2, a prompt restart from 0 can go unseen after 253, 254, 255 or 0. At a width of 4, that's 4 of the 16 counters. Replayed frames fit in the same way if they're nearly or exactly a whole number of laps old.

The sure remedy for a restart is for the sender to stay silent afterwards for longer than the timeout. The connection is then safe whatever counter comes next, even if you didn't poll. It has to see that silence, so go by the longest timeout that you'll set, and add the longest that the bus can hold a frame back. That doesn't stop a replay, which needn't keep silent.

**It can't tell which side of a jump is the real stream.** A corrupt or leftover counter becomes the newest if it comes first or is lost, which leaves the real frames behind, as a restart can.
- A plain receiver refuses the real frames until they pass it, which can take half a lap. Make a new `Receiver` to recover, and whenever the sender restarts.
- A connection goes safe and follows the frame that's behind, so you don't need a new one. But old frames can then be ok again, and frames that did arrive may be reported as missing. At a tolerance of 2, the 13 in 10, 11, 12, 9, 13 is lost with 3 missing.

**A replay looks like a restart, and can make a clean run.** If someone acknowledges during one, the old frames are acted on, even those that were acted on before. So never acknowledge on every cycle, or for as long as a button is held. Have the operator understand both the cause and `has_gone_back` first, since a replay that follows a timeout still has the cause `:timeout`. `has_gone_back` blocks nothing, so read it again just before you call `acknowledge`, in case a replay began after the operator looked.
- True doesn't say why, or whether a replay is over. A replay, a restart, one late frame and the real frames after a stray counter all set it, and so can an outage of half a lap or more.
- False doesn't show that the frames are new. It misses a restart or a replay whose counters look ahead or repeated. It misses old frames that come in order for the first time, as from a stalled queue, or to a new `Connection`. And once a replay has been acknowledged, the rest of it doesn't set it again.

## Speed
`classify` and `classify_batch` take a short path for frames that are in order, and a batch is tested up to 64 frames at once with vector instructions. So if you have more than eight frames in hand, pass them as a batch. `classify_in_full` and `classify_batch_in_full` are the full state machine, for reference.

These are nanoseconds a frame, from one run of `stet build bench/main.stet -o tmp/bench && tmp/bench` on an x86-64 server with AVX-512. The six calls in each column took turns, so they met the same load.

| Call | 1,000 frames in order | 1 in 100 out of order | Half out of order | A long replay |
|-|-|-|-|-|
| `Connection.classify_batch` | 0.3 | 1.5 | 10.0 | 0.4 |
| `Connection.classify` | 2.3 | 2.4 | 9.3 | 2.3 |
| A connection's full machine | 2.9 | 3.0 | 6.7 | 2.9 |
| `Receiver.classify_batch` | 0.2 | 0.4 | 2.6 | 6.5 |
| `Receiver.classify` | 1.0 | 1.0 | 5.2 | 3.1 |
| A receiver's full machine | 1.6 | 1.5 | 3.8 | 1.0 |

The short path can be slower than the full machine when many frames are out of order, so allow for that in a cycle's time. A replay or a restart can be slow for a plain receiver, which finds every frame late, while a connection follows the first and finds the rest in order. A busy server can take twice as long as the table shows.

bench/controller.stet is built the same way, and times 1,024 plain receivers with single frames and short batches. There a frame took 1.7 ns, including the controller's own loop and its reading of the outcomes.

## What's proved
The proofs cover every width and setting, and any counters and times. proved.stet says where each rule's claim is. The other source files at the top are the code that ships, and proofs/ holds only proofs.

These hold for both a connection and a plain receiver.
- `classify` and `classify_batch` give exactly the answers and final state that the full state machine gives frame by frame. Once the first frame has come, they skip that machine for a frame in order, or a batch that's all in order.
- A verdict is lost exactly when its missing count is past the tolerance. A counter that's too large is wrong-sequence, and doesn't become the newest.
- Classifying, polling, acknowledging and changing the timeout always end, and can't panic if a batch has as many answers as counters. So a program that says `must not panic` can use the package.
- `Config` and `Settings` accept exactly the settings described above, and keep them as given. An error names the bad width, the largest tolerance that would do, or the setting that's 0.

These hold for a connection.
- Its cause, its readiness, `has_gone_back`, each acknowledgement's answer and each frame's decision are exactly what the rules above say. So it does go live, it never trips without a fault, and a live one lets by just the three kinds of frame that are listed above.
- From start-up or any fault, no frame is acted on until there has been a fresh clean run and then an acknowledgement. That includes a silence that's longer than the timeout, whatever counter follows it.
- No call leaves it live more than the timeout after its last ok frame. After a change, that's the new timeout.
- After any call, an acknowledgement at that same time is accepted exactly when it reads as ready.
- Changing the timeout never makes a safe one live, and never alters a frame's verdict or missing count. Only 0 is refused, any other timeout is kept as given, and no other setting changes.
- The frames acted on only go forward, so none is acted on twice, while it stays live. That holds across faults and recoveries too, unless it was acknowledged while it read as gone back. Both need the half-lap limit for the frames in between.

These hold for a plain receiver, from when it's new, however its stream is cut into single frames and batches. They don't carry over to a connection once it has followed a frame that's behind. All but the first are about the frames that the sender really sent, and need the half-lap limit.
- Between one ok or lost frame and the next, there are at most `max_repeats` repeated verdicts.
- Each frame gets the table's verdict and missing count, across any wrap. So a frame in order is ok, a gap is counted exactly, and a repeated or late frame is never ok.
- No frame is ok twice, and an ok frame is newer than every frame that arrived before it.
- The missing counts add up to the frames that were skipped, which are those between the first and the newest that never came, or only came after a newer one.

## What's checked or only tested
- That a batch has as many answers as counters is checked on every call, and a mismatch panics. Tests show that it does, and for a plain receiver in an optimized program too.
- The compiler checks that classifying, polling, acknowledging and changing the timeout never allocate or free, in this package's build and in two test programs that import it. It checks your program only if you put `claim never allocates` and `claim never frees` on the function that calls the package. It doesn't check a JavaScript build.
- The wording of the errors and the demo are only tested, and the speeds are only measured by hand. The advice on settings and on limiting age is neither proved nor tested.

`stet prove` checks the proofs. `stet test` compares the package with separate models of the rules, and its short path with the full state machine. `stet test --scripts` also runs this page's four examples and checks what they print, and compares optimized builds, with and without AVX-512, with the full state machine on 28 million plain frames and 23 million supervised ones.
