# timeouts
This Stet package recommends a timeout for each kind of operation, from how long its past calls ran.

A timeout that's learned only from successful calls keeps shrinking, because the slow calls never get counted. Here you report every call as finished, timed out or canceled. The package builds a Kaplan-Meier curve, in which a call that was cut off means "longer than this", and recommends the shortest timeout that lets your target share of calls finish. Now and then it grants a longer trial, to see beyond the current cutoff.

## Getting started
Add the package with `stet add DIR scope/timeouts`, where DIR is this folder. It reads no clock, touches no files and runs no calls itself. For each call, you ask it for a timeout, make the call, and report how that ended.

<!-- example: first -->
```stet
import scope/timeouts { Policy, Timeouts }
import tasks

fn search() -> Text {
  if tasks.sleep(20ms) is not :woke { fail NoAnswer {} }
  "results"
}

fn main() {
  var timeouts = Timeouts.new(Policy { min: 5ms, max: 2s, target: 0.95, min_calls: 20 })
  for _ in 0..50 {
    grant = timeouts.grant("search")
    start = Clock.monotonic()

    // A failure that wasn't caught here would skip the report.
    ended = tasks.within(grant.timeout, () => some(search()) catch _ { none })
    elapsed = Clock.monotonic() - start
    match ended {
      :whole(some(_)) => timeouts.report("search", :finished, elapsed)
      _ if elapsed >= grant.timeout => timeouts.report("search", :timed_out, elapsed)
      else => timeouts.report("search", :canceled, elapsed)  // It failed, or its caller gave up.
    }
  }

  learned = timeouts.recommend("search")
  Console.print("{learned.timeout}, {learned.status}")  // About 20ms, on_target.
}
```

Most calls fail when they're cut off, so catch the failure and report the call before you pass it on. A call that runs out its timeout has timed out, even if its task's deadline passes at the same moment. One whose caller gives up sooner is canceled. If a call ends in some other error, you decide whether that's an answer (`:finished`) or a wait that was cut off (`:canceled`).

demo/main.stet shares one `Timeouts` among several tasks, and follows a service that slows down, hangs and recovers. Run it with `stet run demo/main.stet`.

## The policy
All the kinds in one `Timeouts` share its policy, so make another for kinds that need other bounds.

| Setting | Default | Meaning |
|-|-|-|
| `min`, `max` | required | The bounds of every timeout, even a trial's. `min` is above zero. |
| `initial` | `max` | The timeout that a kind starts at. |
| `target` | 0.99 | The share of calls that should finish in time. Shares are exact decimals, with six places. |
| `window` | 1000 | How many of a kind's latest calls count, including canceled ones. |
| `min_calls` | 100 | How many of those must have finished or timed out before the timeout moves. |
| `trial_share` | 0.05 | The largest share of a kind's grants that may be trials. |
| `trial_factor` | 2 | How many times longer a trial is. |

## Calls
| Call | What it does |
|-|-|
| `Timeouts.new(policy)` | Makes an empty set, or fails with a `PolicyError` that names a setting which can't work. |
| `grant(kind)` | Returns `{ timeout, is_trial, status }` for one call. The timeout is the recommended one, unless the call is a trial. Ask once for each call. |
| `grant_within(kind, time_left)` | Takes the place of `grant` for a call that has a deadline. |
| `report(kind, outcome, elapsed)` | Learns from a call that ended. It fails only if `elapsed` is negative. |
| `recommend(kind)` | Returns the recommended `{ timeout, status }`, and never a trial. |
| `curve(kind)` | Returns a point for each time at which a call in the window ended, with its counts and the estimated share completed. |
| `kinds()` | Lists the kinds that have had a grant or an accepted report and weren't then forgotten, in the order of their UTF-8 bytes. |
| `forget(kind)` | Frees a kind's history, so that it starts again. |
| `save()` | Returns all kinds as bytes, for you to store. It changes nothing. |
| `Timeouts.restore(policy, save)` | Goes on from a save. It checks the policy first, as `new` does. |

The status says what the curve shows about the recommended timeout, even in a grant that's longer or shorter.

| Status | What it means | The recommended timeout |
|-|-|-|
| `:on_target` | The curve reaches the target before `max`. | That time plus 1 µs, or `min` if that's longer |
| `:above_max(needed)` | It reaches the target only at `needed`, which is `max` or later. | `max` |
| `:not_reached` | It never does, because too many calls were cut off. | The previous one, or 1 µs past the slowest finish in the window, whichever is longer, up to `max` |
| `:too_few_calls` | Fewer than `min_calls` finished or timed out. | The previous one |

The extra microsecond is there because a deadline cuts off a call that ties with it. For the same reason, round up if you measure or set timeouts in coarser units.

## Trials
A trial gets `trial_factor` times the recommended timeout, up to `max`. There are none while the recommended timeout is `max`. Trials come at uneven intervals, and the same calls always get the same ones.

In an outage, only trials wait longer, and they climb, so that a service which has become much slower is still found. While the status is `:not_reached`, the longest wait that was cut off takes the recommended timeout's place, if it's longer. So from 50 ms, trials that time out get 100 ms, 200 ms, 400 ms and so on.
- The waits that count are those reported since the last report or restore that left the kind `:on_target`, even if they've left the window.
- Each counts only up to the kind's wait limit when it's reported. That limit starts at zero, and each trial sets it to its own length, except that a trial which a deadline has shortened never lowers it.

## With a deadline
If a call is made for a request that has its own deadline, say how much time it has left. If the deadline isn't your task's own, pass `deadline - start`. You can mix `grant` and `grant_within` for one kind.

<!-- example: deadline -->
```stet
import scope/timeouts { Outcome, Policy, Timeouts }
import tasks

fn search() -> Text {
  if tasks.sleep(20ms) is not :woke { fail NoAnswer {} }
  "results"
}

fn timed_search(edit timeouts: Timeouts) {
  // This comes first, so that a call which reaches the deadline has run for all of its time left.
  start = Clock.monotonic()
  grant = timeouts.grant_within("search", tasks.deadline_left()) catch e {
    Console.print("{e}")  // The call isn't made, so there's nothing to report.
    return
  }

  ended = tasks.within(grant.timeout, () => some(search()) catch _ { none })
  elapsed = Clock.monotonic() - start

  // Don't go by `tasks.is_canceled()`. It's also true if the timeout ended at the task's deadline.
  outcome: Outcome = match ended {
    :whole(some(_)) => :finished
    _ if elapsed >= grant.timeout => :timed_out
    else => :canceled
  }

  timeouts.report("search", outcome, elapsed)
  Console.print("{grant.timeout}, {outcome}")  // 40ms, then about 30ms and 10ms.
}

fn main() {
  var timeouts = Timeouts.new(Policy { min: 5ms, max: 2s, initial: 40ms })
  _ = tasks.within(50ms, () => {
    for _ in 0..4 { timed_search(edit timeouts) }
  })
}
```

- A call with less than `min` left is refused with `TooLittleTime`, since no timeout within your bounds would fit it.
- Any other call gets the timeout that `grant` would give it, or its time left if that's shorter. A shortened trial is still a trial, so long as it's longer than the recommended timeout.
- If a trial is due, and the call has no more time left than the recommended timeout, the trial waits for the kind's next call that can use it. Calls earn their share of trials while it waits, but never a whole second trial.

Once a kind's trial has had to wait, its later ones fall due at intervals that are drawn from a fixed seed. So each call that has time for a trial has about a `trial_share` chance of one, or more, wherever it comes in a repeating pattern.

## Across a restart
Save as your program ends, or now and then, and restore as it starts. In a new tool project, this example doesn't build until you add the line `may edit timeouts.save` under `limits` in package.stet.

<!-- example: restart -->
```stet
import io
import scope/timeouts { Policy, SaveError, Timeouts }
import sockets
import tasks

const policy = Policy { min: 5ms, max: 2s, initial: 100ms }
const file = "timeouts.save"

fn load() -> Timeouts {
  save = io.read(file) catch e {
    if e.reason is :missing { return Timeouts.new(policy) }
    fail e
  }

  // A bad policy isn't caught, since starting afresh wouldn't mend it.
  Timeouts.restore(policy, save) catch SaveError(e) {
    Log.line("starting afresh: {e}")
    Timeouts.new(policy)
  }
}

// After a signal the task is canceled, and a bare `io.save` would fail.
fn store(timeouts: Timeouts) { tasks.uncanceled(10s, () => io.save(file, timeouts.save())) }

fn work(edit timeouts: Timeouts) {
  // Grant and report calls here, as above, until the work ends or a signal cancels it.
  Console.print("{timeouts.recommend("search").timeout}")
  if tasks.sleep(1s) is not :woke { fail NoAnswer {} }
}

fn main() {
  var timeouts = load()
  _ = sockets.until_signal([:term, :int], 30s, () => {
    // A call that the signal cancels may fail, and that mustn't skip the save.
    work(edit timeouts) catch e {
      store(timeouts)
      fail e
    }

    store(timeouts)
  })
}
```

This program has 30 s from the signal to end its work and save. Keep that within the time that whatever stops it allows.

With the policy that it was saved under, everything goes on as if there had been no restart. A call that was granted before the save may be reported after the restore.

A changed policy applies at once, so a timeout may shrink or rise where a report couldn't have moved it. For each kind:
- It keeps its latest calls, as many as the new window holds. Its status and timeout follow from those and its previous timeout, by the table of statuses.
- Its previous timeout is the saved one, brought within the new bounds. But one that equals the old policy's starting timeout, even if it was learned, becomes the new policy's.
- It keeps its wait limit and, unless it's now `:on_target`, the wait that trials climb from.
- If `trial_share` differs, trials fall due as for a new kind, and the share counts from there. Otherwise they fall due as they would have.

A save is refused whole. The `SaveError` is `:unknown_format` if it begins with a mark that this version doesn't know, and otherwise `:damaged`, as when it's empty, cut short, added to or changed. Later versions will open today's saves.

## Raising an alarm
This goes off when more than half of the calls in a kind's window timed out or were canceled.

<!-- example: alarm -->
```stet
import scope/timeouts { Timeouts }

fn is_in_trouble(timeouts: Timeouts, kind: Str) -> Bool {
  curve = timeouts.curve(kind)
  curve.sum(point => point.cut_off) > curve.sum(point => point.finished)
}
```

## Limits
### Of what's learned
- **The curve is an estimate, and a small window settles short of the target.** It assumes that a call which was cut off would have gone on like the others that ran that long. At a target of 99%, about 95% to 96% of calls finished with a window of 100, and 98.8% with the default. Use a larger `window`, such as several thousand for 0.999, or a `min` near the timeout that you expect.
- **With a `trial_share` of 0, nothing undoes a dip,** so the timeout settles short of the target. Keep the share above 0.
- **A call only counts once it's reported.** In a burst the fast calls are reported first, so the timeout can dip, and read `:on_target`, until the slow ones end. Keep `window` and `min_calls` well above the number of calls in flight.
- **If most calls are canceled, nothing may be learned.** Leave room for them in `window`, beyond `min_calls`.
- **A kind that starts at `max`, and hangs too often from its first call, stays there.** Set `initial` to avoid that, or restore with one to free it.
- **While too many calls hang to reach the target, one slow finish holds the timeout up,** even after it has left the window. Set a `target` that the other calls can meet, or a `max` that you can afford to wait. `forget` frees a kind that's stuck.
- **Short slow spells that come further apart than the window may never be learned,** since trials start their climb again each time. Make `window` reach from one spell to the next, or raise `min` to what they need.

### With deadlines and alarms
- **After a run of short deadlines, one finish can cut everyone's timeout.** Once they fill the window, one call that finishes beyond their cutoffs is enough to be on target. Give calls with short deadlines their own kind, or make `window` well over the longest such run.
- **A long trial goes on counting while every trial since has been shortened,** because a report doesn't say which grant it's for. A call that's reported late can then count for up to that trial's length, even in a later outage, and make the next trial skip ahead. Let some calls have time for a trial of full length, which ends that, or report no more than the timeout for a call that timed out.
- **The status isn't an alarm.** A healthy kind is `:not_reached` some of the time, since its timeout sits right at the target. And a kind can stay `:on_target`, with its curve at 1, while calls with little time left hang. Use the alarm above.
- **That alarm can be set off by short deadlines, by callers who give up, or by a new kind's first few calls.** Give such calls their own kind, and ignore the alarm until a kind has had more than a few.

### Of saves
- **A save is trusted however old it is.** Start afresh if yours is too old to be useful.
- **The checksum is only for accidents.** Someone who can write your saves can choose your timeouts, within your bounds, so keep saves where they can't.
- **Each copy that's restored from one save has its own share of trials.** The share holds for each copy's whole history, and not for their sum, so have each copy keep its own save if that matters.
- **The example doesn't save if it panics or is killed.** Have a service save now and then too.
- **Going back a version can lose what was learned.** The example replaces a save that's refused, as one in a later format is. Earlier versions also refuse today's saves as `:damaged` once a trial has had to wait. Copy the file before you go back, or have `load` rename a save that's refused.

### Of time and memory
- **A report takes time in proportion to the window.** We measured about 7 µs at 1,000 calls, and 0.7 ms at 100,000, so use no larger a window than you need.
- **Kinds are kept until they're forgotten,** even across a save, so don't name them from outside input. A save takes about 7 bytes a call, and for 200 kinds of 1,000 calls we measured about 5 ms to save and 15 ms to restore.

## What's proved
These hold for any policy that's accepted, and any calls, with or without a time left, reported in any order, with any restarts under that policy among them.

- **Cutoffs.** A call that timed out or was canceled is never counted as finishing.
- **Recommendations.** The status and the timeout are exactly those in the table of statuses, by the textbook's Kaplan-Meier formula, with ties and no rounding. Grants don't move them.
- **The curve.** Its points have the exact counts. `completed` is their Kaplan-Meier product in floats, stays from 0 to 1, never falls, and only rises where a call finished.
- **Grants.** Every timeout is within your bounds and its call's time left. A trial is just as long as "Trials" says, any other call gets the recommended timeout, and a time left changes that only by the three rules listed under "With a deadline".
- **The share.** Counted from a kind's first grant, trials never exceed `trial_share`, however many calls hang. No other grant is longer than both `initial` and 1 µs past the slowest finish so far. Any run of grants is less than two trials over its share. It's also less than two short, leaving out calls with no time for a trial, while the kind stays below `max` and isn't forgotten.
- **The climb.** While a kind stays `:not_reached`, the first trial after one is reported to have run out its timeout is longer than that one, unless `max` or a time left limits it. That holds whatever the window, and however many shortened trials came in between. It leaves out a kind that's meanwhile forgotten, or has a shorter trial of full length.
- **Kinds and refusals.** Nothing done to one kind changes another, and `kinds` lists just what "Calls" says. A policy is refused just when it breaks a rule that a `PolicyError` names, and a report just when its time is negative. A refused grant or report changes nothing.
- **Restarts.** A save that this version wrote opens under any policy that's accepted, and each kind keeps just what "Across a restart" says. Under the same policy, no later grant, recommendation, curve or list of kinds changes.
- **Bad saves.** A save that's cut short, has bytes added at its end or has one byte changed is refused. Whatever the bytes, `restore` ends and doesn't panic, so long as memory doesn't run out. If it accepts them, every timeout is within your bounds and every status is true of the calls kept.
- **The examples.** The first example and the demo follow each grant with a report, even if the call fails. Once its work has reported a call, the restart example tries to save, whether that work returns or fails.

The proofs are about the calls as they're reported. They can't tell whether you report every call, or time it correctly, or whether the curve predicts your next calls. They assume the claims of Stet's own libraries.

## What's only tested
- **Trials find a slow call.** The proofs say how many trials there are and how long each is, but not which calls get them. Tests show that they reach every place that has time in many repeating patterns, and find a 5 s service within a minute when only 1% of 1,000 calls a second have time for it.
- **The timeout settles near the true quantile, and follows a service that changes.** With `grant`, that's also tested on calls that overlap and are reported late. With `grant_within`, it's only tested on calls that are reported at once.
- **The package agrees with a plain model,** under random policies and across changes of policy. Its curve agrees with a published one, and `completed` is within 1e-12 of the exact fraction for up to 1,000 calls.
- **Earlier versions' saves still open,** and programs that never give a time left get the grants that they used to.
- **Tasks can share one `Timeouts` through a port,** and save it while calls are in flight.
- **Large sets save and restore in under a second,** and a restore makes no room for sizes that a save only claims. Its memory was measured by hand, and the worst that we found was 14 times the size of the save.
- **The errors and the rest of the examples are right.** That covers which error is given and its wording, which outcome the examples report, the save after SIGTERM and the alarm.

## Working on the package
A change has to pass `stet prove --thorough`, and then `stet test --thorough --scripts`. There's both a tests/ and a test/ because Stet treats them differently.

| Where | What's there |
|-|-|
| timeouts.stet | All that users can import. The other modules beside it are private. |
| x.tests, beside x.stet | The tests of that module, which can see inside it. model.tests has the plain model. |
| tests/ | Tests that use the package as its users do, and their helpers. `stet test` runs them. |
| test/ | Scripts that build and run real programs, which only run with `--scripts`. One checks the speed of saves, and the others each try the example here that's marked with their name. |
| proved.stet, laws/ | The laws about the whole package. |
| proofs/ | The lemmas behind the claims, and the proofs that Stet has saved. |
| saved/ | Stet's record of the types in a save, which `stet accept` writes. |
