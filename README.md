# seqguard
A protection counter classifier for a field bus's safety layer. Give it each received frame's wrapping counter, and it says whether the frame is ok, repeated, wrong-sequence or lost, and how many frames are presumed missing before it.

Add it to a program with `stet add DIR plant/seqguard`, where DIR is this folder.

```stet
import plant/seqguard { Config, Outcome, Receiver }

fn main() {
  var receiver = Receiver(Config(width: 4, tolerance: 2, max_repeats: 1))

  // One frame at a time. Only an ok frame should be acted on.
  if receiver.classify(15).verdict is :ok { Console.print("act on it") }

  // Or a batch, with room for exactly one outcome for each counter.
  var outcomes = [Outcome { verdict: :lost }; 4]
  receiver.classify_batch([0, 0, 2, 7], edit outcomes)
  for outcome in outcomes { Console.print("{outcome.verdict.name} {outcome.missing}") }
}
```
That prints:
```text
act on it
ok 0
repeated 0
ok 1
lost 4
```
demo/main.stet is a small controller, which `stet build demo/main.stet -o tmp/demo && tmp/demo` builds and runs.

## The rules
`width` is 1 to 64 bits, and a *lap* is 2^width frames. `tolerance` is the most frames that one gap may skip, and has to be under half a lap. `Config` fails on anything else. `max_repeats` is how many times a frame may arrive again.

| Compared with the newest frame, the counter is | Verdict | Missing | The receiver |
|-|-|-|-|
| The first one to arrive, or the next in order | `:ok` | 0 | Moves to it |
| Ahead, skipping at most `tolerance` frames | `:ok` | Those skipped | Moves to it |
| Further ahead, by up to half a lap | `:lost` | Those skipped | Moves to it |
| The same, up to `max_repeats` times | `:repeated` | 0 | Counts the repeat |
| The same, more often than that | `:wrong_sequence` | 0 | Stays as it was |
| Behind, by less than half a lap | `:wrong_sequence` | 0 | Stays as it was |
| Too large for the width, even if it's the first | `:wrong_sequence` | 0 | Stays as it was |

Each call updates the `Receiver` in place, and its fields `has_started`, `expected` and `repeats` can be read. `expected` means nothing until it has started. No fault latches, so the controller has to remember one, as the demo does. Make a new `Receiver` when the sender restarts.

## What a counter can't tell you
- **A long outage.** Silence and whole laps don't show at all. An outage that skips half a lap or more may never be called lost: its frames can be wrong-sequence until the counter comes round, and then ok with nothing missing. So treat wrong-sequence as a fault too, keep a watchdog timer that only ok frames reset, and choose a width whose half lap outlasts it.
- **A very old frame.** One that's half a lap old or more may look new, and be ok. A watchdog won't notice, since the other frames keep coming. So half a lap also has to outlast the longest that the bus can hold a frame back.
- **A stray counter.** The receiver moves to the first counter that it gets, and to a lost one. If that was corrupt or left over from before a restart, the real frames are refused until they pass it, which can take half a lap. Make a new `Receiver` to recover.
- **Any loss, at the largest tolerance.** With a tolerance of half a lap less one, no frame is ever called lost. A width of 1 allows no other.

## Speed
`classify` handles a frame that's in order with one comparison. `classify_batch` tests up to 64 frames at once with vector instructions, and runs the state machine only on those that are out of order, or on all of them if many are. So if you have more than eight frames in hand, pass them as a batch. `classify_in_full` and `classify_batch_in_full` are the full state machine, for reference.

These are nanoseconds a frame for one long stream, on one x86-64 server with AVX-512.

| Frames that are faulty, at random | `classify_batch` | `classify` | The full machine |
|-|-|-|-|
| None | 0.2 | 1.2 | 1.8 |
| 1 in 100 | 0.6 | 1.6 | 1.9 |
| Half | 3.1 | 6.4 | 4.3 |

Random faults aren't a batch's worst case. A long run of late frames, as in a replay or after a sender restarts, took 5.1 ns a frame in `classify_batch`, 2.6 in `classify` and 1.1 in the full machine. Allow for that in a cycle's time.

To measure yours, run `stet build bench/main.stet -o tmp/bench && tmp/bench`. bench/controller.stet is built the same way, and times a controller that serves 1,024 connections with single frames and short batches. There a frame took 2.2 to 3.5 ns, as the server's load varied. About half of that was the controller's own loop and its reading of the outcomes.

## What's proved
These hold for every width and setting, whatever counters arrive.
- `classify` and `classify_batch` give exactly the verdicts, missing counts and final state that the full state machine gives frame by frame, however a stream is cut into single frames and batches.
- Once the first frame has come, `classify` skips the state machine for a frame that's in order, and `classify_batch` for a batch that's all in order.
- A verdict is lost exactly when its missing count is past the tolerance.
- Between one ok or lost frame and the next there are at most `max_repeats` repeated verdicts.
- A counter that's too large for the width is wrong-sequence, and changes nothing.
- Classifying a frame or a batch always ends, and can't panic if the batch has as many outcomes as counters. So a program that says `must not panic` can use the package.
- `Config` accepts exactly the settings described above, and keeps them as given. Its error names the bad width, or else the largest tolerance that it would accept.

These are about the frames that the sender really sent, across any wrap, at 64 bits too (proved.stet and streams.stet). They hold for a whole stream, with gaps, repeats and late frames mixed in any way.
- Each frame gets the table's verdict and missing count. So a frame in order is ok, a gap is counted exactly, and a repeated or late frame is never ok.
- No frame is ok twice, and an ok frame is newer than every frame that arrived before it.
- The missing counts add up to the frames that were skipped: those between the first and the newest that never came, or only came after a newer one.

**Where the stream's proofs stop.** They start from a new `Receiver`, and assume that each frame is less than half a lap behind the newest one so far, or at most half a lap ahead of it. The receiver can't check that. Once a frame is further out, an old frame may be ok again, and the missing counts may be wrong. They also take each counter to be the one that was sent, so a corrupted one is for your checksum to catch.

## What's checked or only tested
- That a batch has as many outcomes as counters is checked on every call, and a mismatch panics. Tests show that it does, in an optimized program too.
- The compiler checks that classifying never allocates or frees, in this package's build and in one program that imports it. To have it check yours, put `claim never allocates` and `claim never frees` on the function that calls the package. It doesn't check a JavaScript build.
- The wording of `Config`'s errors, and the demo, are only tested.
- The times above, and so what the vector instructions gain, are only measured by hand.

The tests also compare streams with a separate model of the rules, at tolerances and repeat limits of all sizes, and clean and noisy batches with the full state machine. `stet test --scripts` adds the package to new programs. One is the example above, whose output is compared with this page. Another compares optimized builds, with and without AVX-512, with the full state machine on 28 million frames.
