# timeouts
A Stet package that recommends a timeout for each kind of operation, from how long its past calls ran.

A timeout that's learned only from successful calls keeps shrinking, because the slow calls never get counted. Here you report every call as finished, timed out or canceled. The package builds a Kaplan-Meier curve, in which a call that was cut off means "longer than this", and recommends the shortest timeout that meets your target completion rate. Now and then it grants a longer trial, to see beyond the current cutoff.

Add it with `stet add DIR scope/timeouts`, where DIR is this folder.

<!-- example: first -->
```stet
import scope/timeouts { Policy, Timeouts }
import tasks

fn search() -> Text {
  if tasks.sleep(20ms) is not :woke { fail NoAnswer {} }
  "results"
}

fn main() {
  var timeouts = Timeouts.new(Policy { min: 5ms, max: 2s, target: 0.95, min_calls: 20 })
  for _ in 0..50 {
    grant = timeouts.grant("search")
    start = Clock.monotonic()

    // A failure that wasn't caught here would skip the report.
    ended = tasks.within(grant.timeout, () => some(search()) catch _ { none })
    elapsed = Clock.monotonic() - start
    match ended {
      :whole(some(_)) => timeouts.report("search", :finished, elapsed)
      _ if elapsed >= grant.timeout => timeouts.report("search", :timed_out, elapsed)
      else => timeouts.report("search", :canceled, elapsed)  // It failed, or its caller gave up.
    }
  }

  learned = timeouts.recommend("search")
  Console.print("{learned.timeout}, {learned.status}")  // About 20ms, on_target.
}
```

demo/main.stet shares one `Timeouts` among several tasks, and follows a service that slows down, hangs and recovers. Run it with `stet run demo/main.stet`.

## Calls
| Call | What it does |
|-|-|
| `Timeouts.new(policy)` | Fails with a `PolicyError` that names a setting which can't work. |
| `grant(kind)` | Returns `{ timeout, is_trial, status }` for one call. Ask once for each call. |
| `grant_within(kind, time_left)` | Takes the place of `grant` for a call that has a deadline. It fails with `TooLittleTime` if `time_left` is less than `min`. |
| `report(kind, outcome, elapsed)` | Learns from a call that ended. It fails only if `elapsed` is negative. |
| `recommend(kind)` | Returns `{ timeout, status }`, and never a trial. |
| `curve(kind)` | Returns the curve's points, with the estimated share completed at each. |
| `kinds()` | Lists the kinds that are held, in the order of their UTF-8 bytes. A kind is held from its first grant or accepted report. |
| `forget(kind)` | Frees a kind's history. Kinds are kept until then, even across a save, so don't name them from outside input. |
| `save()` | Returns all kinds as bytes, for you to store. It changes nothing. |
| `Timeouts.restore(policy, save)` | Goes on from a save. It fails with a `PolicyError` as `new` does, and otherwise with a `SaveError` if the save is refused. |

The package reads no clock, touches no files and runs no calls itself. Most calls fail when they're cut off, so catch the failure and report the call before you pass it on. If a call ends in some other error, you decide whether that's an answer (`:finished`) or a wait that was cut off (`:canceled`). For kinds that need different bounds, make one `Timeouts` for each policy.

| Status | What it means | The recommended timeout |
|-|-|-|
| `:on_target` | The curve reaches the target before `max`. | That time plus 1 µs, or `min` if that's longer |
| `:above_max(needed)` | It reaches the target only at `needed`, which is `max` or later. | `max` |
| `:not_reached` | It never does, because too many calls were cut off. | The previous one, or 1 µs past the slowest of the latest calls that finished, whichever is longer, up to `max` |
| `:too_few_calls` | Fewer than `min_calls` finished or timed out. | The previous one |

The extra microsecond is there because a deadline cuts off a call that ties with it. For the same reason, if you measure or set timeouts in coarser units, round up.

The timeout sits right at the target, so a healthy operation is `:not_reached` some of the time, until a trial sees further. To notice an outage, see "Raising an alarm".

`trial_share` limits the grants that are longer than the recommended timeout. With a share of 0 there's nothing to undo a dip, and the timeout settles somewhat short of the target.

In an outage, only trials wait longer. They climb, so that a service which has become much slower is still found. While the status is `:not_reached`, a trial gets `trial_factor` times the longer of these, up to `max`:
- The recommended timeout.
- The longest wait that timed out or was canceled since the last report that left the kind `:on_target`, or since the kind was new, even if it has left the window. A wait counts only up to the kind's limit when it was reported, which starts at zero. Each trial sets that limit to its own length, except that one which a time left has shortened never lowers it.

A report only shrinks the timeout to one that's on target. So a kind that starts at `max`, and hangs too often from its first call, stays there. Set `initial` to avoid that, or restore with one to free it.

A call only counts once it's reported. In a burst, the fast calls are reported first, so the timeout can dip, and read `:on_target`, until the slow ones end. It dips less if `window` and `min_calls` are well above the number of calls in flight.

## Across a restart
Save as your program ends, or now and then, and restore as it starts.

<!-- example: restart -->
```stet
import io
import scope/timeouts { Policy, SaveError, Timeouts }
import sockets
import tasks

const policy = Policy { min: 5ms, max: 2s, initial: 100ms }
const file = "timeouts.save"

fn load() -> Timeouts {
  save = io.read(file) catch e {
    if e.reason is :missing { return Timeouts.new(policy) }
    fail e
  }

  // A bad policy isn't caught, since starting afresh wouldn't mend it.
  Timeouts.restore(policy, save) catch SaveError(e) {
    Log.line("starting afresh: {e}")
    Timeouts.new(policy)
  }
}

// After a signal the task is canceled, and a bare `io.save` would fail.
fn store(timeouts: Timeouts) { tasks.uncanceled(10s, () => io.save(file, timeouts.save())) }

fn work(edit timeouts: Timeouts) {
  // Grant and report calls here, as above, until the work ends or a signal cancels it.
  Console.print("{timeouts.recommend("search").timeout}")
  if tasks.sleep(1s) is not :woke { fail NoAnswer {} }
}

fn main() {
  var timeouts = load()
  _ = sockets.until_signal([:term, :int], 30s, () => {
    // A call that the signal cancels may fail, and that mustn't skip the save.
    work(edit timeouts) catch e {
      store(timeouts)
      fail e
    }

    store(timeouts)
  })
}
```

This program has 30 s from the signal to end its work and save. Keep that within the time that whatever stops it allows. It saves even if its work fails, but not if it panics or is killed, so have a service save now and then too.

With the policy that it was saved under, everything goes on as if there had been no restart. A call that was granted before the save may be reported after the restore.

A changed policy applies at once. For each kind:
- It keeps its latest calls, as many as the new window holds.
- Its previous timeout is the saved one, brought within the new bounds. But if the saved one equals the old policy's starting timeout (`initial`, or else `max`), it's the new policy's starting timeout.
- Its status and recommended timeout follow from those calls and that previous timeout, by the table above. So the timeout may shrink or rise where a report couldn't have moved it.
- It keeps its limit on what a wait counts for. It keeps the wait that trials climb from, unless it's now `:on_target`.
- If `trial_share` differs, trials fall due as for a new kind, and the share counts from there. Otherwise they fall due as they would have.

A save is refused whole. The `SaveError` is `:unknown_format` if it begins with a mark that this version doesn't know, and otherwise `:damaged`, as when it's empty, cut short, added to or changed. Later versions will open today's saves. Earlier ones refuse a save as `:damaged` if one of its kinds has had a trial wait. The checksum is for accidents, and doesn't stop someone who can write your saves from choosing your timeouts, within your bounds.

There are three limits:
- A save is trusted however old it is.
- Each copy that's restored from one save goes on as the original would have. So the trial share holds for each copy's whole history, and not for their sum.
- The example replaces a save whose format it doesn't know, so going back from a later version loses what was learned. To keep it, copy the file before you go back, or have `load` rename a save that's refused.

A save takes about 7 bytes a call. For a window of 100,000 calls, or 200 kinds of 1,000, we measured about 5 ms to save and 15 ms to restore.

## With a deadline
If a call is made for a request that has its own deadline, say how much time it has left.

<!-- example: deadline -->
```stet
import scope/timeouts { Outcome, Policy, Timeouts }
import tasks

fn search() -> Text {
  if tasks.sleep(20ms) is not :woke { fail NoAnswer {} }
  "results"
}

fn timed_search(edit timeouts: Timeouts) {
  // This comes first, so that a call which reaches the deadline has run for all of its time left.
  start = Clock.monotonic()
  grant = timeouts.grant_within("search", tasks.deadline_left()) catch e {
    Console.print("{e}")  // The call isn't made, so there's nothing to report.
    return
  }

  ended = tasks.within(grant.timeout, () => some(search()) catch _ { none })
  elapsed = Clock.monotonic() - start

  // Don't go by `tasks.is_canceled()`. It's also true if the timeout ended at the task's deadline.
  outcome: Outcome = match ended {
    :whole(some(_)) => :finished
    _ if elapsed >= grant.timeout => :timed_out
    else => :canceled
  }

  timeouts.report("search", outcome, elapsed)
  Console.print("{grant.timeout}, {outcome}")  // 40ms, then about 30ms and 10ms.
}

fn main() {
  var timeouts = Timeouts.new(Policy { min: 5ms, max: 2s, initial: 40ms })
  _ = tasks.within(50ms, () => {
    for _ in 0..4 { timed_search(edit timeouts) }
  })
}
```

A call that runs out its granted timeout has timed out, even if its task's deadline passes at the same moment. One whose caller gives up sooner is canceled, and doesn't count toward `min_calls`.

If the deadline isn't your task's own, pass `deadline - start` as the time left. You can mix `grant` and `grant_within` for one kind, and reports are the same for both.

- The call gets the timeout that `grant` would give it, or its time left if that's shorter. The recommendation doesn't move. The status is still the recommended timeout's, so `:on_target` doesn't say that a shortened one is enough.
- A trial that's shortened is still a trial, so long as it's longer than the recommended timeout. Its length is what was granted, so trials climb only as far as each call's time left allows. It never makes an earlier, longer trial count for less.
- If a call would have been a trial, but has no more time left than the recommended timeout, it isn't one. The trial waits for the kind's next call that can use it. Calls earn their share of trials while it waits, but never a whole second trial.
- Once a kind's trial has had to wait, its later ones fall due at intervals that are drawn from a fixed seed. So each call that has time for a trial has about a `trial_share` chance of one, or more, wherever it comes in a repeating pattern. The same calls still get the same trials.
- A time left of zero or less is refused. So is any other below `min`, since no timeout within your bounds would fit it. A refusal changes nothing.

## Raising an alarm
This goes off when more than half of the calls in a kind's window timed out or were canceled.

<!-- example: alarm -->
```stet
import scope/timeouts { Timeouts }

fn is_in_trouble(timeouts: Timeouts, kind: Str) -> Bool {
  curve = timeouts.curve(kind)
  curve.sum(point => point.cut_off) > curve.sum(point => point.finished)
}
```

Short deadlines alone can set it off too, since a call that had too little time looks just like one that hung. So can callers who give up, or a new kind's first few calls.

Don't go by the status, or by the curve's `completed`. If the calls that hang have little time left, a few older ones that ran longer and finished can keep the kind `:on_target`, and its curve at 1.

## Policy
| Setting | Default | Meaning |
|-|-|-|
| `min`, `max` | required | The bounds of every timeout. `min` is above zero. |
| `target` | 0.99 | The share of calls that should finish in time. Shares are exact decimals, with six places. |
| `initial` | `max` | The timeout until there's something to learn from. |
| `trial_share` | 0.05 | The largest share of a kind's grants that may be trials. There are none at `max`. |
| `trial_factor` | 2 | A trial gets this many times the timeout, up to `max`. Short of the target, trials climb by it. |
| `window` | 1000 | How many of a kind's latest calls count. |
| `min_calls` | 100 | How many of those must have finished or timed out. Leave room in the window for canceled calls, or nothing is learned. |

The curve is an estimate. It assumes that a call which was cut off would have gone on like the others that ran that long, and it can't resolve a target finer than its window, so 0.999 needs a window of several thousand. A report takes time in proportion to the window: we measured about 7 µs at 1,000 calls, and 0.7 ms at 100,000.

## Limits of what's learned
- **After a run of short deadlines, one finish can cut everyone's timeout.** Once they fill the window, one call that finishes beyond their cutoffs speaks for all of them. After 1,000 calls with 30 ms left, a finish in 35 ms took a timeout from about 195 ms to 35.001 ms, and trials had to raise it again. Give calls with short deadlines their own kind, or make `window` well over the longest such run.
- **Short slow spells that come further apart than the window may never be learned.** The kind is back on target between them, so trials start their climb again each time. Where the last 100 of every 2,000 calls needed 5 s, none of those finished. Make `window` reach from one spell to the next: with 2,000, 98% of them did. Or raise `min` to what they need.
- **While too many calls hang to reach the target, one slow finish holds the timeout up,** even after it has left the window, since the timeout only shrinks to one that's on target. With 3% hanging, one finish in 30 s kept it at 30 s. Set a `target` that the other calls can meet, or a `max` that you can afford to wait. `forget(kind)` frees one that's stuck.
- **A long trial goes on counting while every trial since has been shortened.** A report doesn't say which grant it's for, so a kind can't tell whether that trial is still running. A call that's reported late can then count for up to that trial's length, even in a later outage, and make the next trial skip ahead. A trial of full length ends that, so let some calls have time for one, or report no more than the timeout for a call that timed out.
- **A small window settles short of the target.** At a target of 99%, about 95% to 96% of calls finished with a window of 100, and 98.8% with the default. Use a larger `window`, or a `min` near the timeout that you expect.

## What's proved
Each of these holds for any policy that's accepted, and any calls, with or without a time left, reported in any order, with any restarts under that policy among them. A kind's "latest calls" are the last `window` that were reported, or were kept by a restore.

- A call that timed out or was canceled is never counted as finishing, either in a recommendation or in the points that `curve` returns.
- The status and the recommended timeout are exactly those in the table of statuses, by the textbook's Kaplan-Meier formula, with ties and with no rounding. So when the curve doesn't reach the target, the status is `:not_reached` or `:too_few_calls`. When it's `:on_target`, the recommended timeout is the shortest in your bounds before which the curve meets the target. A new or forgotten kind starts at `initial`.
- A report only shrinks the recommended timeout to one that's `:on_target`, and never raises it more than 1 µs past the slowest of the kind's latest calls that finished.
- `curve` has one point for each time at which one of the latest calls ended, in order, with the exact counts. `completed` is the Kaplan-Meier product of those counts, worked out in floats. It stays from 0 to 1, never falls, and is exactly level where no call finished.
- Every timeout is within your bounds, even a trial's.
- `grant` gives the recommended timeout, unless the call is a trial. A trial gets `trial_factor` times that, up to `max`, except that while the status is `:not_reached` it climbs exactly as described under "Calls".
- `grant_within` never grants more than the time left. It gives the timeout that `grant` would, or the time left if that's shorter, with the same status. It refuses just those calls that have less than `min` left. Neither call moves the recommendation.
- No trial goes to a call that has no more time left than the recommended timeout. If `grant` would have given that call one, the trial waits through any run of such grants, and goes to the first that has time for it. Every other grant counts toward trials as it would from `grant`, and is a trial just when it would have been.
- Counted from a kind's first grant, those that are longer than the recommended timeout never exceed `trial_share`. Counted from any later grant, they're less than two trials over that share.
- However many calls hang, at most `trial_share` of a kind's grants are both longer than `initial` and more than 1 µs past every call that had finished.
- A kind does get its trials. While its timeout is below `max` and it isn't forgotten, any run of its grants is less than two trials short of its share. Calls with no more time left than the recommended timeout are left out of that count.
- Trials climb while a kind stays `:not_reached`, whatever the window. If a trial runs for its whole timeout, and is reported as timed out before the next trial is granted, the next is longer, unless `max` or its call's time left limits it.
- Granting a shortened trial never sets back the climb. However many are granted while a trial runs for its whole timeout, the first trial after it's reported as timed out is longer than it, on the same terms. That leaves out a run during which the kind is forgotten, or has a shorter trial that no time left shortened.
- Nothing done to one kind changes another, and a refused grant or report changes nothing.
- `kinds` lists just the kinds that have had a grant or an accepted report and weren't then forgotten, once each, in the order of their bytes.
- A policy is refused only if it breaks a rule that a `PolicyError` names, and is always refused if it does. `restore` refuses it whatever the save is.
- The demo's `timed_search` reports every call that it's granted, even one that fails. The first example never ends with a grant that has no report after it. test/first_example.sh proves that, and also runs the example and counts its reports.
- Once its work has reported a call, the restart example tries to save, whether that work then returns or fails. test/restart_example.sh proves that too. That the save succeeds after SIGTERM is only tested.

And of saves:

- With the same policy, saving and restoring at any moment changes no later grant, recommendation, curve or list of kinds.
- A save that this version wrote opens under any policy that's accepted, with the same kinds, and each keeps exactly what's listed above for a changed policy.
- Whatever bytes you restore, under whatever policy, the call ends and doesn't panic, so long as memory doesn't run out. They're refused, or every timeout is within your new bounds and every status is true of the calls kept.
- A save that's cut short, has bytes added at its end or has one byte changed is never accepted.

It isn't proved that trials find a slow call. The proofs say how many trials there are and how long each is, but not that the calls which need one get one, or how fast trials climb when they overlap. Both are only tested.

The proofs are about the calls as they're reported. They can't tell whether you report every call, or time it correctly, or whether the curve predicts your next calls. They assume the claims of Stet's own libraries.

## What's only tested
- That a point's `completed` is close to the exact fraction: within 1e-12, for up to 1,000 calls.
- That the timeout settles near the true quantile and follows a service that changes. With `grant`, this is tested with calls that are reported at once, and with calls that overlap, are reported out of order and run up to 2 ms over. With `grant_within`, it's tested only with calls that are reported at once.
- That programs which never give a time left get the same grants as in earlier versions, even from their saves. The test has 28,000 grants, at seven shares.
- That trials reach every place in a repeating pattern of calls that has time for one. With a time left, this is tested on every pattern of up to 10 long and short calls, on those of up to 60 whose short calls come last, and on drawn patterns at shares from 1% to 100%.
- That trials find a 5 s service within a minute, at 1,000 calls a second of which 1% have time for it.
- That tasks can share one `Timeouts` through a port, and save it while calls are in flight.
- That a save in today's format still opens, and that an unknown mark is `:unknown_format`.
- That saving and restoring large sets take under a second (test/speed.stet).
- That a restore makes no room for sizes that a save only claims. Its memory was measured by hand, and the worst that we found was 14 times the size of the save.
- The wording of errors, that `new` and `restore` pass on the right one, which outcome the examples report, and the rest of the examples and the demo.

The whole package is also compared with a plain model, under random policies with windows from 1 to 24, across restarts and changes of policy, and at the default window of 1,000. The curve is compared with a published one.

## Working on the package
A change has to pass `stet prove --thorough`, and then `stet test --thorough --scripts`. There's both a tests/ and a test/ because Stet treats them differently.

| Where | What's there |
|-|-|
| timeouts.stet | All that users can import. The other modules beside it are private. |
| x.tests, beside x.stet | The tests of that module, which can see inside it. model.tests has the plain model. |
| tests/ | Tests that use the package as its users do, and their helpers. `stet test` runs them. |
| test/ | Scripts that build and run real programs, which only run with `--scripts`. One checks the speed of saves, and the others each try the example here that's marked with their name. |
| proved.stet, laws/ | The laws about the whole package. |
| proofs/ | The lemmas behind the claims, and the proofs that Stet has saved. |
| saved/ | Stet's record of the types in a save, which `stet accept` writes. |
