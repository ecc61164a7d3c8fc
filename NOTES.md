# Notes

## Open questions about the spec
- **Is one finished call enough to be on target?** By the textbook's curve, the longest call speaks
  for all that were cut off before it. So 999 calls that timed out at 50 ms, and one trial that
  finished at 60 ms, give `:on_target`, until later calls show otherwise. The alternative is to ask
  for some number of calls at risk at that time, which would be slower to learn from trials.
- **Should calls in flight count?** The spec only has calls that ended. In a burst the fast ones
  are reported first, so the timeout dips until the slow ones are: 100 calls of 1 to 100 ms that
  start together give 18 ms on the way to 90 ms. With the defaults, a new kind that gets 10,000
  such calls a second finishes 82% of its first 1,000, and 99% after that. Counting them would need
  a clock, and an id for each call.
- **Should canceled calls take places in the window?** They do, and don't count toward `min_calls`.
  So with the defaults, a kind whose calls are 95% canceled stays at `:too_few_calls` and never
  learns, even if most of the others time out. So does one with 10% canceled, if `window` equals
  `min_calls`. The alternative is a window of calls that weren't canceled, with the canceled ones
  kept beside them, which would need a second limit on memory.
- **A share of what?** We take it to be a share of the timeouts granted for one kind of operation,
  and not of the time spent waiting. No kind can spend another's share.
- **How long does the past count?** The spec doesn't say. A service changes, so only each kind's
  latest calls count, and the user chooses how many.

## Rules that must always hold
1. A call that timed out or was canceled is never counted as finishing at its cutoff.
2. When the curve doesn't reach the target, the answer says so.
3. Every timeout stays within my bounds, even a trial's.
4. Long trials never exceed their allowed share.
5. When the curve does reach the target, I get the shortest timeout in my bounds that meets it,
   given that a call which ties with its deadline is cut off.
6. My timeout never shrinks unless the curve shows that the shorter one meets the target.
7. Calls of one kind never change another kind's timeout.
8. My recommended timeout only rises to let a call finish. A report never raises it more than 1 µs
   past the slowest of the latest calls that finished.
9. However long an outage lasts, the calls that get more than the recommended timeout stay within
   my trial share, and none gets more than `max`.
10. While a kind stays `:not_reached`, once its latest trial has timed out, the next is longer, up
    to `max`, whatever my window.

## Other rules that a user would notice
- Trials come at uneven intervals, and the same calls always get the same ones.
- A trial's `status` is that of the recommended timeout, and not of the longer one.
- The curve takes a reported time as it is, even if it's above `max` or no timeout was granted
  for it.
- A call that's cut off at the same time as another finishes counts as the longer of the two.
