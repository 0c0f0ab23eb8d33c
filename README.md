# seqguard
A protection counter classifier for a field bus's safety layer. Give it each received frame's wrapping counter, and it says whether the frame is ok, repeated, wrong-sequence or lost, and how many frames are presumed missing before it.

Add it to a program with `stet add DIR plant/seqguard`, where DIR is this folder.

```stet
import plant/seqguard { Config, Outcome, Receiver }

fn main() {
  var receiver = Receiver(Config(width: 4, tolerance: 2, max_repeats: 1))

  // One frame at a time. Only an ok frame should be acted on.
  if receiver.classify(15).verdict is :ok { Console.print("act on it") }

  // Or a batch, with room for exactly one outcome for each counter.
  var outcomes = [Outcome { verdict: :lost }; 4]
  receiver.classify_batch([0, 0, 2, 7], edit outcomes)
  for outcome in outcomes { Console.print("{outcome.verdict.name} {outcome.missing}") }
}
```
That prints:
```text
act on it
ok 0
repeated 0
ok 1
lost 4
```
demo/main.stet is a small controller, which `stet build demo/main.stet -o tmp/demo && tmp/demo` builds and runs.

## The rules
`width` is 1 to 64 bits, and a *lap* is 2^width frames. `tolerance` is the most frames that one gap may skip, and has to be under half a lap. `Config` fails on anything else. `max_repeats` is how many times a frame may arrive again.

| Compared with the newest frame, the counter is | Verdict | Missing | The receiver |
|-|-|-|-|
| The first one to arrive, or the next in order | `:ok` | 0 | Moves to it |
| Ahead, skipping at most `tolerance` frames | `:ok` | Those skipped | Moves to it |
| Further ahead, by up to half a lap | `:lost` | Those skipped | Moves to it |
| The same, up to `max_repeats` times | `:repeated` | 0 | Counts the repeat |
| The same, more often than that | `:wrong_sequence` | 0 | Stays as it was |
| Behind, by less than half a lap | `:wrong_sequence` | 0 | Stays as it was |
| Too large for the width, even if it's the first | `:wrong_sequence` | 0 | Stays as it was |

Each call updates the `Receiver` in place, and its fields `has_started`, `expected` and `repeats` can be read. No fault latches, so the controller has to remember one, as the demo does. Make a new `Receiver` when the sender restarts.

A counter can't show silence or whole laps. An outage that skips half a lap or more, or a frame that's that old, is judged by where its counter lands, and may even be ok. So keep a watchdog timer too, and choose a width whose half lap outlasts it.

## Speed
`classify` handles a frame that's in order with one comparison. `classify_batch` tests up to 64 frames at once with vector instructions, and runs the state machine only on those that are out of order, or on all of them if many are. So if you have more than eight frames in hand, pass them as a batch. `classify_in_full` and `classify_batch_in_full` are the full state machine, for reference.

These are nanoseconds a frame for one long stream, on one x86-64 server with AVX-512.

| Frames that are faulty, at random | `classify_batch` | `classify` | The full machine |
|-|-|-|-|
| None | 0.2 | 1.2 | 1.8 |
| 1 in 100 | 0.6 | 1.6 | 1.9 |
| Half | 3.1 | 6.4 | 4.3 |

To measure yours, run `stet build bench/main.stet -o tmp/bench && tmp/bench`. bench/controller.stet is built the same way, and times a controller that serves 1,024 connections with single frames and short batches. There a frame took 2.2 to 3.5 ns, as the server's load varied. About half of that was the controller's own loop and its reading of the outcomes.

## What's proved
These hold for every width and setting.
- `classify` and `classify_batch` give exactly the verdicts, missing counts and final state that the full state machine gives frame by frame.
- A verdict is lost exactly when its missing count is past the tolerance.
- Every row of the table holds of the frames that the sender really sent, across any wrap (proved.stet). So a frame in order is ok, a jump of up to half a lap is counted exactly, and a frame that's repeated, or late by less than half a lap, is never ok.
- Between one new frame and the next there are at most `max_repeats` repeated verdicts, whatever else arrives.
- Classifying a frame or a batch never allocates or frees, always ends, and can't panic, with the one exception below.
- `Config` accepts exactly the settings described above, and keeps them as given.

That a batch has as many outcomes as counters is checked on every call, and a mismatch panics. Which error `Config` gives, its wording and the demo are only tested. The tests also compare generated streams with a separate model of the rules, and clean and noisy batches of many sizes with the full state machine.
