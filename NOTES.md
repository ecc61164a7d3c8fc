# Notes

## Open questions about the spec
- Should a long trial ever stop counting, if every trial since has been shortened? A report doesn't
  say which grant it's for, so a kind can't tell whether that trial is still running, and rule 19
  keeps it. The cost is that a call which is reported late can count for up to its length, even in
  a later outage, and so make the next trial skip ahead. A trial of full length ends that.

The owner has decided these, and README.md gives their limits:
- In an outage, only trials wait longer.
- One finished call can be enough to be on target, as in the textbook's curve.
- A call counts only once it's reported.
- Canceled calls take places in the window, and don't count toward `min_calls`.
- The share of trials is a share of each kind's grants.
- Only a window of each kind's latest calls counts.
- A save is trusted however old it is.
- Each copy that's restored from one save has its own share of trials.
- A call with less than `min` left is refused.
- After a run of short deadlines, one finish can cut everyone's timeout.
- A kind can stay `:on_target` while calls with little time left hang.
- Short slow spells that come further apart than the window may never be learned.
- While too many calls hang to reach the target, one slow finish holds the timeout up.
- A small window settles short of the target.
- The restart example replaces a save whose format it doesn't know.

## Rules that must always hold
1. A call that timed out or was canceled is never counted as finishing at its cutoff.
2. When the curve doesn't reach the target, the answer says so.
3. Every timeout stays within my bounds, even a trial's.
4. Long trials never exceed their allowed share. If I restore under another share, it counts from
   there.
5. When the curve does reach the target, I get the shortest timeout in my bounds that meets it,
   given that a call which ties with its deadline is cut off.
6. My timeout never shrinks unless the curve shows that the shorter one meets the target, or I
   restore under a changed policy.
7. Calls of one kind never change another kind's timeout.
8. My recommended timeout only rises to let a call finish, or when I restore under a changed policy.
   A report never raises it more than 1 µs past the slowest of the latest calls that finished.
9. However long an outage lasts, the calls that get more than the recommended timeout stay within
   my trial share, and none gets more than `max`.
10. While a kind stays `:not_reached`, once its latest trial has timed out, the next is longer, up
    to `max` or its call's time left, whatever my window.
11. With the same policy, saving and restoring at any moment changes no later answer.
12. Whatever bytes I restore, under whatever policy, they're refused, or every timeout is within my
    new bounds and every status is true of the calls kept.
13. A save that's cut short or has one byte changed is never accepted.
14. No bytes crash the program, or make it use memory out of proportion to their size.
15. Later versions open today's saves.
16. A call is never granted more than the time that it has left.
17. If I never give a time left, every answer is as it was before I could give one, even from an
    earlier version's save.
18. In a repeating pattern, calls with little time left never shut the others out of trials.
19. A shortened trial never sets back the climb.

## Other rules that a user would notice
- Trials come at uneven intervals, and the same calls always get the same ones.
- A report doesn't say which grant it's for, so trials climb from the times that are reported. A
  trial that's reported as timed out before its timeout counts only for that shorter wait.
- A trial whose time left is exactly its length isn't shortened.
- A grant's `status` is that of the recommended timeout, even if the grant is longer or shorter.
- A trial that falls due while the recommended timeout is `max` is dropped, whatever the time left.
- The curve takes a reported time as it is, even if it's above `max` or no timeout was granted
  for it.
- A call that's cut off at the same time as another finishes counts as the longer of the two.
- A save holds only the calls in the window, so those that a smaller window dropped don't come back
  under a larger one.
- A saved timeout that equals the old starting timeout becomes the new one even if it was learned,
  as when a kind is on target at a `min` that's also `initial`.
- A kind whose trial has had to wait keeps its drawn intervals, even if no later call gives a time
  left, until it's forgotten or restored under another `trial_share`.
- Two sets that hold the same things may save as different bytes, if their kinds came in another
  order.
