# Notes

## Open questions about the spec
There are none.

## Rules that must always hold
1. A call that timed out or was canceled is never counted as finishing at its cutoff.
2. When the curve doesn't reach the target, the answer says so. When it does, I get the shortest
   timeout in my bounds that meets it, given that a call which ties with its deadline is cut off.
3. Every timeout stays within my bounds, even a trial's, and the calls that get more than the
   recommended timeout stay within my trial share, however long an outage lasts. Whatever bytes I
   restore, under whatever policy, they're refused, or the new bounds hold and every status is true
   of the calls kept. If I restore under another share, it counts from there.
4. Unless I restore under a changed policy, my recommended timeout only shrinks to one that the
   curve shows to meet the target, and only rises to let a call finish. A report never raises it
   more than 1 µs past the slowest of the latest calls that finished.
5. Calls of one kind never change another kind's timeout.
6. While a kind stays `:not_reached`, once its latest trial has timed out, the next is longer, up to
   `max` or its call's time left, whatever my window. A shortened trial never sets back that climb.
7. A call is never granted more than the time that it has left.
8. In a repeating pattern, calls with little time left never shut the others out of trials.
9. With the same policy, saving and restoring at any moment changes no later answer.
10. A save that's cut short or has one byte changed is never accepted.
11. No bytes crash the program, or make it use memory out of proportion to their size.
12. Later versions open today's saves.

## Other rules that a user would notice
- A trial whose time left is exactly its length isn't shortened.
- A trial that falls due while the recommended timeout is `max` is dropped, whatever the time left.
- The curve takes a reported time as it is, even if it's above `max` or no timeout was granted
  for it.
- A call that's cut off at the same time as another finishes counts as the longer of the two.
- A save holds only the calls in the window, so those that a smaller window dropped don't come back
  under a larger one.
- A kind whose trial has had to wait keeps its drawn intervals, even if no later call gives a time
  left, until it's forgotten or restored under another `trial_share`.
- Two sets that hold the same things may save as different bytes, if their kinds came in another
  order.
