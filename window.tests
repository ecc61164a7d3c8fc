import ./calls { Outcome }
import ./model { Millis, calls_of }

type Capacity = Int where 1 <= it <= 6

test "it holds just the latest calls, in order" (
  samples: List<(Outcome, Millis)>,
  capacity: Capacity,
) {
  calls = calls_of(samples)
  var window = Window.new()
  for at, call in calls {
    window.add(call, capacity)
    latest = calls[..at + 1].last_items(capacity)
    expect window.sorted
      == latest.sorted_by(each_call => (each_call.elapsed, Int(each_call.outcome)))
  }
}
