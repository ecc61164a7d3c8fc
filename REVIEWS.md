# Reviews

## 2027-01-06, at 14b4fcc
One bug was found. The cases use `Policy { min: 10ms, max: 60s, initial: 50ms }` and one kind,
unless they say otherwise.

### Bug: with a time left, a call in a repeating pattern may never get a trial
**Input.** Make 5,000 requests, one after another, each with a deadline of 100 ms. Each makes five
calls in turn, which need 10, 60, 5, 5 and 5 ms. Ask by `grant_within` with the time left, report
each call as it ends, and go on after one that times out, as README.md's third example does.

**Right answer.** The second call has 90 ms left, so it should get a trial sooner or later, and
finish. The timeout then becomes 60.001 ms. SPEC.md says that trials see beyond the cutoff, and
README.md said that they reach every place in a repeating pattern of calls.

**What it did.** Every trial went to the first call, and the second timed out in every request.

| Asked by | Trials for each of the five calls | Requests in which all finished | It ends at |
|-|-|-|-|
| `grant_within` | 1,103, 0, 0, 0, 0 | 0 | 50 ms, `:not_reached` |
| `grant`, shortened by hand | 248, 251, 249, 249, 252 | 4,976 | 60.001 ms, `:on_target` |

I also tried patterns of 3 to 12 calls, whose last calls have 30 ms left and the others 1 s. With 5,
7, 8, 9, 10 or 12 calls, some of those with 1 s can be shut out of trials. With 5 or 10, one short
call is enough.

**The owner has a choice to make before it's fixed.** The program follows the ticket's rule exactly:
"the trial waits for the kind's next grant, and the later ones are put back too". So the right
answer needs a change to that rule, and perhaps to the ticket's cases 3 and 4. README.md now warns
of this, which doesn't settle it.

### Known gaps that could hurt, for the owner to decide
1. **Shortened trials can slow the climb from seconds to minutes** (NOTES.md, on a longer trial
   that's still in flight). Start 1,000 calls a second, which all need 5 s. A random 1% have 30 s
   left, and the rest 100 ms. In three runs, the first call finished after 456, 851 and 854 s of
   simulated time. With `grant`, shortened by hand, it took 21 to 24 s. Where 10% have 30 s left, it
   took 23 to 32 s, against 12 to 13 s.
2. **A call with less than `min` left is refused, though the ticket would grant it** (NOTES.md's
   open question). With a `min` of 1 s, after 200 calls that finished in 20 ms, a call with 900 ms
   left is refused.
3. **After a run of short deadlines, one finish can cut everyone's timeout.** Calls need from 0 to
   200 ms, evenly, and the kind has learned 194 ms. Then 1,000 calls have 30 ms left, and one plain
   call finishes in 35 ms. The kind says 35.001 ms, `:on_target`, and 107 of the next 200 plain
   calls time out. The owner accepted that one finish can be enough, but before calls could give a
   time left.
4. **README.md's second example overwrites a save in a format that it doesn't know.** Given one
   marked `timeouts 2`, it logs "starting afresh" and saves over it. So going back from a later
   version would lose what was learned.

These behave as README.md says, and can hurt too:
- With no `initial`, and a service that hangs from the start, all 2,000 calls waited 60 s.
- With 19 calls in 20 canceled, a kind still had `:too_few_calls` after 5,000.
- With a `trial_share` of 0, about 97.5% of calls finished, against a target of 99%.
- At a window of 100,000, it took 48 s to report 110,000 calls that all finished at the same time.

### Tried, with nothing else found
All of it was through a caller in another project, which isn't committed.
- The ticket's seven cases, apart from case 3's restarts and case 4's first sentence.
- 450,000 random steps against a separate model with exact fractions. They had many ties, odd names,
  the largest times, factors and windows, times left within 1 µs of `min` and of the timeout,
  forgetting, and restarts under the same policy and changed ones. Every answer agreed.
- Calls with random deadlines among plain ones. About 98.7% of the plain ones finished.
- 20,000 saves with changed contents and the right checksum. Each was refused, or gave timeouts
  within the bounds.
- A million kinds, which restored in 0.7 s and used 12 times the save's size in memory.
- README.md's second example with its save behind a link.

## 2027-01-06, at 2eeab90
A second review, which looked where the first didn't. It found one bug, in the way that README.md
says to use the package. The policy is the same as above, unless a case says otherwise.

### Bug: following README.md with `tasks.deadline_left()` can stop a kind from learning
**Input.** Make 10,000 requests, one after another, each with one call that needs 700 ms. A random
5% have a deadline of 5 s, and the rest 40 ms. Run each request in `tasks.within`, and make and
report its call as README.md's third example does. Pass `tasks.deadline_left()`, as the line below
that example says to.

**Right answer.** The same as when the example works out the time left itself: trials climb, the
timeout becomes 700.001 ms, and the calls with 5 s finish. The deadlines are the same, and no caller
gives up early.

**What it did.** Each call that ran out its shortened timeout was reported as `:canceled`. No trial
got more than 100 ms, and no call finished. Two more seeds gave the same result.

| Time left from | Calls with 5 s that finished | It ends at |
|-|-|-|
| `tasks.deadline_left()` | 0 of 503 | 50 ms, `:too_few_calls` |
| The caller, with no deadline on the task | 496 of 503 | 700.001 ms, `:on_target` |

It can hide an outage too. With no `initial` and deadlines of 1 s, 2,000 calls that all hung left
the kind at `:too_few_calls`, where the other way gave `:not_reached`. A smaller run on the real
clock did the same.

It takes about nine calls in ten running into their task's deadline. With eight in ten, the kind
learned. A kind that had learned before its service slowed got stuck in one run of six. The
package's answers are right for the reports that it gets, and the owner has decided that canceled
calls don't count toward `min_calls`. What's new is that README.md's own advice makes them canceled.

### Known gaps that could hurt, for the owner to decide
All of these follow the rules as they're written.
1. **Slow spells that recur may never be learned, even with plain `grant`.** Of every 2,000 calls,
   the last 100 need 5 s, and the rest 20 ms. In 200,000 calls, none of the 10,000 slow ones
   finished, so 95% did against a target of 99%. Trials started again in each spell, and never
   passed 1.3 s. With a window of 2,000, 9,825 of them finished.
2. **With a time left, the alarm that README.md suggests can miss a total outage.** Let a kind learn
   from 5,000 calls that need from 0 to 200 ms, evenly. Then 900 calls in a row have 150 ms left,
   and hang. In six runs of ten, it said `:on_target` and the curve's last point was 1, with an
   `at_risk` of 1. In the others that point was 0.86 to 0.97. With plain grants it was 0.1.
3. **While a few calls keep hanging, one slow finish raises the timeout for good.** A random 3% of
   calls hang, and the rest need 20 ms. After 20,000, calls need 30 s until one finishes, and then
   go back to how they were. 100,000 calls later the timeout was still 30 s. The mean wait was 950
   to 990 ms, against about 110 ms without that finish. That's the harm that the outage ticket
   described.
4. **A small window settles well short of the target.** At a target of 99%, on five steady services,
   94.7% to 96.3% of calls finished with a window of 100, and 96.2% to 97.7% with 200. With the
   default window, 98.7% to 98.9% did.
5. **Saving last, as README.md's second example does, fails in a program that stops at SIGTERM.**
   Inside `sockets.until_signal`, the bare `io.save` failed with "it was stopped", and what that run
   had learned was lost.

### Tried, with nothing else found
All of it was in a clone and a caller in another project, which aren't committed.
- The parts of the ticket's cases 3 and 4 that the first review left out.
- README.md's three examples and the demo on the real clock, and `stet release` of the package.
- 40,000 random calls with restarts, odd names and huge times, built natively and for Node. The
  checksums of the grants, curves, lists of kinds and last saves were the same.
- Plain grants in every pattern of 2 to 1,500 calls, at seven trial shares. Every place got a trial.
  At the default share, the slowest was a pattern of 1,220, which took about 3,900 rounds.
- 8,000 calls from several cores through a locked port, with saves among them. None was lost, and
  399 were trials.
- The second example run 40 times at once, and with an empty, a zeroed and a doubled save.
- The time of a report with rising, falling, tied and alternating calls, at windows up to 30,000.
  None was much slower than random ones.
- Five million kinds made and forgotten, 1,000 at a time, which took about 1 s and 14 MB.
