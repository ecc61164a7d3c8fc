import ./calls { Outcome }
import ./model { Millis, calls_of }

type Capacity = Int where 1 <= it <= 6

test "it holds just the latest calls, in order" (
  samples: List<(Outcome, Millis)>,
  capacity: Capacity,
) {
  calls = calls_of(samples)
  var window = Window.new()
  for at, call in calls {
    window.add(call, capacity)
    latest = calls[..at + 1].last_items(capacity)
    expect window.sorted == latest.sorted_by(place)
    expect Window.of(latest) == window
  }
}

fn place(call: Call) -> (Duration, Bool, Bool) {
  (call.elapsed, call.outcome is not :finished, call.outcome is :canceled)
}

test "tied calls are read finished first, however they arrive" {
  (first, second) = each((Outcome.timed_out, Outcome.canceled), (:canceled, :timed_out))
  var arrivals: List<Outcome> = [first, second], window = Window.new()
  arrivals.insert(each(0..=2), :finished)
  for outcome in arrivals { window.add(Call { outcome, elapsed: 5ms }, 3) }
  expect window.sorted.map(call => call.outcome) == [:finished, :timed_out, :canceled]
}
