# Reviews

## 2027-01-06, at 14b4fcc
One bug was found. The cases use `Policy { min: 10ms, max: 60s, initial: 50ms }` and one kind,
unless they say otherwise.

### Bug: with a time left, a call in a repeating pattern may never get a trial
**Input.** Make 5,000 requests, one after another, each with a deadline of 100 ms. Each makes five
calls in turn, which need 10, 60, 5, 5 and 5 ms. Ask by `grant_within` with the time left, report
each call as it ends, and go on after one that times out, as README.md's third example does.

**Right answer.** The second call has 90 ms left, so it should get a trial sooner or later, and
finish. The timeout then becomes 60.001 ms. SPEC.md says that trials see beyond the cutoff, and
README.md said that they reach every place in a repeating pattern of calls.

**What it did.** Every trial went to the first call, and the second timed out in every request.

| Asked by | Trials for each of the five calls | Requests in which all finished | It ends at |
|-|-|-|-|
| `grant_within` | 1,103, 0, 0, 0, 0 | 0 | 50 ms, `:not_reached` |
| `grant`, shortened by hand | 248, 251, 249, 249, 252 | 4,976 | 60.001 ms, `:on_target` |

I also tried patterns of 3 to 12 calls, whose last calls have 30 ms left and the others 1 s. With 5,
7, 8, 9, 10 or 12 calls, some of those with 1 s can be shut out of trials. With 5 or 10, one short
call is enough.

**The owner has a choice to make before it's fixed.** The program follows the ticket's rule exactly:
"the trial waits for the kind's next grant, and the later ones are put back too". So the right
answer needs a change to that rule, and perhaps to the ticket's cases 3 and 4. README.md now warns
of this, which doesn't settle it.

### Known gaps that could hurt, for the owner to decide
1. **Shortened trials can slow the climb from seconds to minutes** (NOTES.md, on a longer trial
   that's still in flight). Start 1,000 calls a second, which all need 5 s. A random 1% have 30 s
   left, and the rest 100 ms. In three runs, the first call finished after 456, 851 and 854 s of
   simulated time. With `grant`, shortened by hand, it took 21 to 24 s. Where 10% have 30 s left, it
   took 23 to 32 s, against 12 to 13 s.
2. **A call with less than `min` left is refused, though the ticket would grant it** (NOTES.md's
   open question). With a `min` of 1 s, after 200 calls that finished in 20 ms, a call with 900 ms
   left is refused.
3. **After a run of short deadlines, one finish can cut everyone's timeout.** Calls need from 0 to
   200 ms, evenly, and the kind has learned 194 ms. Then 1,000 calls have 30 ms left, and one plain
   call finishes in 35 ms. The kind says 35.001 ms, `:on_target`, and 107 of the next 200 plain
   calls time out. The owner accepted that one finish can be enough, but before calls could give a
   time left.
4. **README.md's second example overwrites a save in a format that it doesn't know.** Given one
   marked `timeouts 2`, it logs "starting afresh" and saves over it. So going back from a later
   version would lose what was learned.

These behave as README.md says, and can hurt too:
- With no `initial`, and a service that hangs from the start, all 2,000 calls waited 60 s.
- With 19 calls in 20 canceled, a kind still had `:too_few_calls` after 5,000.
- With a `trial_share` of 0, about 97.5% of calls finished, against a target of 99%.
- At a window of 100,000, it took 48 s to report 110,000 calls that all finished at the same time.

### Tried, with nothing else found
All of it was through a caller in another project, which isn't committed.
- The ticket's seven cases, apart from case 3's restarts and case 4's first sentence.
- 450,000 random steps against a separate model with exact fractions. They had many ties, odd names,
  the largest times, factors and windows, times left within 1 µs of `min` and of the timeout,
  forgetting, and restarts under the same policy and changed ones. Every answer agreed.
- Calls with random deadlines among plain ones. About 98.7% of the plain ones finished.
- 20,000 saves with changed contents and the right checksum. Each was refused, or gave timeouts
  within the bounds.
- A million kinds, which restored in 0.7 s and used 12 times the save's size in memory.
- README.md's second example with its save behind a link.
