# Notes

## Rules that must always hold
These hold for a plain receiver and for a supervised connection.

1. The missing-frame count never goes past the tolerance without a lost verdict.
2. A stuck sender gets no more repeats than are tolerated.
3. The short path gives exactly the answers and final state that the full state machine gives frame by frame, and skips that machine while frames come in order. So a batch is the same as its frames one by one.
4. Classifying a frame, supervising a connection and changing its timeout never touch the heap, and never crash or hang the controller.

The next three hold while every frame so far has been less than half a lap behind the newest one, or at most half a lap ahead of it. On a supervised connection they hold until a frame is behind, as that one becomes the newest.

5. A frame that arrives in order is ok, and zero after the largest counter is in order.
6. Each missing count is the number of frames that were really skipped, and together they count each skipped frame once.
7. A frame that's repeated or late is never ok, so ok frames only go forward and none is ok twice. The same goes for the frames that a connection acts on for as long as it stays live, whatever came before it went live.

The rest are for a supervised connection.

8. From start-up or any fault, it stays safe and acts on no frame until there has been a fresh clean run and then an acknowledgement. No change of timeout makes it live.
9. No call leaves it live more than the timeout after its last ok frame. That's the timeout in force when the call ends.
10. Changing the timeout never alters any frame's verdict or missing count.
11. It reads as gone back exactly when a frame has been behind since it was last live, or since start-up if it never was.
12. After any call, an acknowledgement at that same time is accepted exactly when it reads as ready.

## Other rules
- The missing count is per frame, so many small gaps never add up to a lost verdict.
- Only a frame with something missing can be a budget fault. So a sum that's already over the budget doesn't stop the clean run that clears it.
- If the timeout and the run are both 0, the refusal names the timeout.
