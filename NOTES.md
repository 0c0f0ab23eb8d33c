# Notes

## Open questions
SPEC.md names the four verdicts, but doesn't say where each one begins. These are the readings that were chosen.
- **Is a gap within the tolerance ok?** Here it is, and the skipped frames are reported as missing. The tolerance counts skipped frames, so 0 allows no gap.
- **Is the missing count per frame, or a running total?** Here it's per frame: those skipped just before this one. Many small gaps never add up to a lost verdict.
- **Is a far counter ahead or behind?** A wrapping counter can't tell. Here it's ahead by up to half a lap, and otherwise behind, which is wrong-sequence. So an outage that skips half a lap or more may never be called lost: its frames are wrong-sequence until the counter comes round again, and one that skips whole laps isn't seen at all. A tolerance of half a lap or more is refused, as it would let late frames through as ok. The alternative is to call every jump past the tolerance lost, which would call a late frame lost too.
- **Should the largest tolerance be allowed?** Here it is, though at half a lap less one no frame is ever called lost, and counters 0, 8, 0, 8 at a width of 4 are all ok. Refusing it would also rule out a width of 1.
- **What is one repeat too many?** Here it's wrong-sequence, so that lost always means a gap.
- **Should a fault latch?** Here it doesn't. The receiver carries on from a lost frame, and from where it was before a wrong-sequence one. Holding the outputs safe is left to the controller. So a replay from over half a lap back is lost once and then ok, and one stray counter far ahead has the real frames refused until they pass it. The alternative is to refuse everything after a fault, until the controller resets it.
- **Can the first frame be trusted?** Here any first counter that fits the width is ok, with nothing missing.

## Rules that must always hold
1. The missing-frame count never goes past the tolerance without a lost verdict.
2. A stuck sender gets no more repeats than are tolerated.
3. The short path gives exactly the verdicts, counts and final state that the full state machine gives frame by frame, and skips that machine while frames come in order.
4. Classifying a frame never touches the heap, and never crashes or hangs the controller.

The rest hold while every frame so far has been less than half a lap behind the newest one, or at most half a lap ahead of it.

5. A frame that arrives in order is ok, and zero after the largest counter is in order.
6. Each missing count is the number of frames that were really skipped, and together they count each skipped frame once.
7. A frame that's repeated or late is never ok. So no frame is ok twice, and ok frames only go forward.
