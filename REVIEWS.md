# Reviews

## 2027-01-07: no bug found

### What I tried
Everything ran in optimized programs that import the package.
- **A separate model,** written in Python, against the plain receiver and the supervised connection: 778,000 calls with 11 million frames, in builds with and without AVX-512 and a development build. Every answer and every readable state agreed. The calls covered all 64 widths, settings and times up to 2^64 − 1, batches of 0 to 199 frames, jumps at the tolerance and at half a lap, oversized counters, clocks that step back, and timeouts changed to just under, at and over the silence so far.
- **Large batches.** 50 million frames that were in order, stuck, counting down or all after gaps took at most 0.35 s a batch.
- **Misuse.** Bad settings are refused with the right words. Too few or too many decisions for a batch panics. A caller can't write the cause or the timeout, forge settings, or reach a connection's receiver.
- **README.md's three examples,** the demo and bench/controller.stet work as it says.

I didn't try a JavaScript build.

### For the owner to decide
README.md or NOTES.md names each of these, so none counts as a bug, but each could hurt a plant. Unless stated, the width is 8, the tolerance 2, the repeat limit 1, the timeout 10, the run 3 and the budget 4, and the connection is live after 10, 11 and 12 and an acknowledgement, all at time 2. `13@4` is counter 13 at time 4.

These two come from changing the timeout.
1. **An accepted change can stop the plant.** A change to 3 at time 6 is accepted, and the connection is safe with the cause timeout. The ticket says that a live connection stays live, which clashes here with rule 9. A controller that goes from idle to production between two slow frames can meet it. This is the open question in NOTES.md.
2. **Ready, and yet refused.** Leave out the acknowledgement at 2. After a change to 3 at time 6 the connection reads as ready, but an acknowledgement at that same time is refused.

These follow from the rules that you gave or settled.

3. **A replay that's acknowledged is acted on again.** 13 to 18 at time 3 are acted on. Replaying 13 to 16 at time 4 trips the connection and makes it ready. After an acknowledgement, the replayed 17@5 is acted on for the second time.
4. **A stale queue makes a clean run.** After a timeout at 1000, the batch 13, 14, 15 at 1000 makes it ready, however long those frames waited. After an acknowledgement, the queued 16@1000 is acted on. And if the caller's clock stops, polls never find a timeout.
5. **A very old frame is acted on.** At a width of 4, live after a whole lap from 0 and then 0 and 1 again, the first lap's 3 is ok with 1 missing, and is acted on.
6. **A long timeout can hide a lost lap.** After a change to 1000 at time 2, a sender of one frame a tick loses 256 frames. 13@259 is acted on, with nothing missing. Nothing compares a new timeout with the width.
7. **Loose settings let heavy loss through.** Losing 4 frames in every 9 (two gaps of 2, then a clean run) stayed live for 9,000 frames. At a tolerance of 127 and a budget of 1000, a frame with 127 missing is acted on.
8. **A plain receiver can refuse good frames and never say lost.** After 12, an outage of 200 frames gives 55 wrong-sequence verdicts and a repeat, and then 13 is ok with nothing missing. After 12 and a stray 100, the real 13 to 100 are all refused.
