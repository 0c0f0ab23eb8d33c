# Notes

## Open questions
None.

## Rules that must always hold
These hold for a plain receiver and for a supervised connection.

1. The missing-frame count never goes past the tolerance without a lost verdict.
2. A stuck sender gets no more repeats than are tolerated.
3. The short path gives exactly the answers and final state that the full state machine gives frame by frame, and skips that machine while frames come in order. So a batch is the same as its frames one by one.
4. Classifying a frame, supervising a connection and changing its timeout never touch the heap, and never crash or hang the controller.

The next three hold while every frame so far has been less than half a lap behind the newest one, or at most half a lap ahead of it. On a supervised connection they hold until a frame is behind, as that one becomes the newest.

5. A frame that arrives in order is ok, and zero after the largest counter is in order.
6. Each missing count is the number of frames that were really skipped, and together they count each skipped frame once.
7. A frame that's repeated or late is never ok. So no frame is ok twice, and ok frames only go forward.

The rest are for a supervised connection.

8. From start-up or any fault, no frame is acted on until there has been a fresh clean run and then an acknowledgement.
9. No call leaves a connection live more than the timeout after its last ok frame. That's the timeout in force when the call ends.
10. While a connection stays live, the frames acted on only go forward, and none is acted on twice, within the same half-lap limit.
11. Changing the timeout never makes a safe connection live, and never alters any frame's verdict or missing count.
12. A connection reads as gone back exactly when a frame has been behind since it was last live, or since start-up if it never was.
13. After any call, an acknowledgement at that same time is accepted exactly when the connection reads as ready.

## Other rules
The owner has settled these readings of SPEC.md for the plain receiver.
- A gap within the tolerance is ok, and the skipped frames are reported as missing. The tolerance counts skipped frames, so 0 allows no gap.
- The missing count is per frame. Many small gaps never add up to a lost verdict.
- A far counter is ahead by up to half a lap, and otherwise behind, which is wrong-sequence. So an outage of half a lap or more may never be called lost. A tolerance of half a lap or more is refused.
- The largest tolerance, half a lap less one, is allowed, though no frame is then ever called lost.
- One repeat too many is wrong-sequence, so that lost always means a gap.
- No fault latches. The receiver carries on from a lost frame, and from where it was before a wrong-sequence one.
- Any first counter that fits the width is ok, with nothing missing.

These are for a supervised connection.
- After a frame that's behind, it may report frames as missing that did arrive. The owner has settled this.
- Only a frame with something missing can be a budget fault. So a sum that's already over the budget doesn't stop the clean run that clears it.
- The frame after a gap isn't part of the new clean run, and nor is a lost or wrong-sequence one.
- If the timeout and the run are both 0, the refusal names the timeout.
