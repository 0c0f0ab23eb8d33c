# Reviews

## 2027-01-07: no bug found

### What I tried
Everything ran in optimized programs that import the package.
- **A separate model,** written in Python, against the plain receiver and the supervised connection: 778,000 calls with 11 million frames, in builds with and without AVX-512 and a development build. Every answer and every readable state agreed. The calls covered all 64 widths, settings and times up to 2^64 − 1, batches of 0 to 199 frames, jumps at the tolerance and at half a lap, oversized counters, clocks that step back, and timeouts changed to just under, at and over the silence so far.
- **Large batches.** 50 million frames that were in order, stuck, counting down or all after gaps took at most 0.35 s a batch.
- **Misuse.** Bad settings are refused with the right words. Too few or too many decisions for a batch panics. A caller can't write the cause or the timeout, forge settings, or reach a connection's receiver.
- **README.md's three examples,** the demo and bench/controller.stet work as it says.

I didn't try a JavaScript build.

### For the owner to decide
README.md or NOTES.md names each of these, so none counts as a bug, but each could hurt a plant. Unless stated, the width is 8, the tolerance 2, the repeat limit 1, the timeout 10, the run 3 and the budget 4, and the connection is live after 10, 11 and 12 and an acknowledgement, all at time 2. `13@4` is counter 13 at time 4.

These two come from changing the timeout.
1. **An accepted change can stop the plant.** A change to 3 at time 6 is accepted, and the connection is safe with the cause timeout. The ticket says that a live connection stays live, which clashes here with rule 9. A controller that goes from idle to production between two slow frames can meet it. This is the open question in NOTES.md.
2. **Ready, and yet refused.** Leave out the acknowledgement at 2. After a change to 3 at time 6 the connection reads as ready, but an acknowledgement at that same time is refused.

These follow from the rules that you gave or settled.

3. **A replay that's acknowledged is acted on again.** 13 to 18 at time 3 are acted on. Replaying 13 to 16 at time 4 trips the connection and makes it ready. After an acknowledgement, the replayed 17@5 is acted on for the second time.
4. **A stale queue makes a clean run.** After a timeout at 1000, the batch 13, 14, 15 at 1000 makes it ready, however long those frames waited. After an acknowledgement, the queued 16@1000 is acted on. And if the caller's clock stops, polls never find a timeout.
5. **A very old frame is acted on.** At a width of 4, live after a whole lap from 0 and then 0 and 1 again, the first lap's 3 is ok with 1 missing, and is acted on.
6. **A long timeout can hide a lost lap.** After a change to 1000 at time 2, a sender of one frame a tick loses 256 frames. 13@259 is acted on, with nothing missing. Nothing compares a new timeout with the width.
7. **Loose settings let heavy loss through.** Losing 4 frames in every 9 (two gaps of 2, then a clean run) stayed live for 9,000 frames. At a tolerance of 127 and a budget of 1000, a frame with 127 missing is acted on.
8. **A plain receiver can refuse good frames and never say lost.** After 12, an outage of 200 frames gives 55 wrong-sequence verdicts and a repeat, and then 13 is ok with nothing missing. After 12 and a stray 100, the real 13 to 100 are all refused.

## 2027-01-07, second review: no bug in the code, and one false promise in README.md

### What I tried
I kept to what the first review left out.
- **Other builds.** A new Python model agreed on 123,000 calls with 2.5 million frames, each given to a receiver and a connection, in JavaScript, Wasm, release, `--min` and plain builds, and under valgrind. The calls crowded around 2^31, 2^32, 2^53, 2^63 and 2^64, interleaved four connections, copied them in mid-stream, and wrote into the middle of a used buffer, whose other entries stayed as they were. The package's tests also pass with `--js`, `--wasm` and `--optimized`.
- **A C host,** through a small wrapper, on four threads with their own connections. Batches of 0 to 200 counters lay against unreadable pages, with a loss at each position. The counts of ok and acted frames were right, and nothing was read out of bounds.
- **Shipping.** `stet release`, `stet publish` to a folder and an importer's `stet prove deps` pass. So does a freestanding C release that claims no panic and no heap. An importer can't get at a connection's state through JSON.
- **Slow traffic.** Each kind of fault, at rates from none to every frame, in batches of 9, 64 and a million. The worst were 11 ns a frame for a receiver, in a replay as README.md says, and 16 ns for a connection.
- **README.md's advice,** by restarting the sender at every counter, and with a slow bus and a stall followed by a replay.

The aarch64 and RISC-V programs build, but I couldn't run them. This toolchain can't build for a Mac or Windows.

### README.md promises too much
The settings and the start are the first review's, unless stated.

1. **A sender's restart doesn't always trip the connection.** README.md says of a replay and a restart that "Both trip the connection". On a connection that's live after 252, 253 and 254, the sender restarts from 0 within the timeout. By that sentence it should go safe. Instead 0@3 is ok with 1 missing and is acted on, and it stays live with no acknowledgement. A restart from 0 goes unseen after 253, 254, 255 or 0, and at a width of 4 after 4 of the 16 counters. The verdicts are the ones that the table requires, so I don't count this against the code. But an integrator who relies on that sentence would let a rebooted sender drive the outputs.

### For the owner to decide
These follow the rules, and each could hurt a plant.

2. **A timeout hides the replay that follows it.** 13 to 18 at time 3 are acted on, and a poll at 14 trips the connection. A replay of 13 to 16 at time 15 makes it ready, and the cause still reads timeout. After an acknowledgement, the replayed 17@16 is acted on for the second time. README.md's defence against a replay is to acknowledge "only once the cause is understood", but here only one frame's verdict ever showed it.
3. **A bus that falls ever further behind never trips.** At a width of 32, the sender makes a frame every tick, and a queue hands one over every 10 ticks. All of 1,000 frames were acted on, the last when it was 9,000 ticks old. README.md says that time in a queue isn't seen, but its advice on `timeout` reads as if that limited the age of a value.
4. **Classifying on a copy acts on a frame again and again.** With a getter `fn Plant.connection(self, i: Size) -> Connection`, `plant.connection(0).classify(13, now)` said to act at times 3, 4 and 5, since each call edited a new copy. That's the caller's slip, but `stet check` doesn't warn of it, and nor does README.md. It does refuse the same slip made through a `var`.
