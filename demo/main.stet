// A program that uses the package. Ten tasks call a pretend search service, which becomes slow,
// then hangs on some calls, and then recovers.

import tasks
import timeouts { Outcome, Policy, Status, Timeouts }

// A port lets several tasks use one Timeouts. With a single task, a variable will do.
shared port Learned = Timeouts { grant, report, recommend }

const policy = Policy { min: 5ms, max: 200ms, target: 0.9, window: 100, min_calls: 20 }
const calls_per_phase = 300

table Phase | slowest: Duration | hangs_per_100: Int {
  healthy   | 20ms              | 0
  slow      | 80ms              | 0
  hanging   | 20ms              | 30
  recovered | 20ms              | 0
}

// Like most real clients, this fails if it doesn't get its answer.
fn search(phase: Phase) -> Text {
  hangs = Random.below(100) < phase.hangs_per_100
  needed = if hangs { 1h } else { Random.below(phase.slowest.micros()) * 1us }
  if tasks.sleep(needed) is not :woke { fail NoAnswer {} }
  "results"
}

// This is the part to copy: get a timeout, make the call, and report it however it ended.
fn timed_search(phase: Phase) -> Outcome {
  claim after Learned.grant(kind) returned _ { Learned.report(kind: kind) called }

  grant = Learned.grant("search")
  start = Clock.monotonic()

  // A failure that wasn't caught here would skip the report.
  ended = tasks.within(grant.timeout, () => some(search(phase)) catch _ { none })
  elapsed = Clock.monotonic() - start
  outcome: Outcome = match ended {
    :whole(some(_)) => :finished
    _ if elapsed >= grant.timeout => :timed_out
    else => :canceled  // An error or a cancel doesn't show how long an answer would have taken.
  }

  Learned.report("search", outcome, elapsed)
  outcome
}

fn describe(status: Status) -> Text {
  match status {
    :on_target => "meets the target"
    :above_max(needed) => "the target needs {needed}"
    :not_reached => "the curve doesn't reach the target"
    :too_few_calls => "too few calls to tell"
  }
}

fn main() {
  with Learned = Timeouts.new(policy) {
    for phase in Phase.all {
      outcomes = tasks.map_index(calls_per_phase, max_tasks: 10, _ => timed_search(phase))
      finished = outcomes.count(outcome => outcome is :finished)
      learned = Learned.recommend("search")
      summary = "{phase.name}: {finished} of {calls_per_phase} finished"
      Console.print("{summary}, timeout {learned.timeout.ms()}ms ({describe(learned.status)})")
    }
  }
}
