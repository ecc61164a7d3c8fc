// The latest calls of one kind, kept in the order that the curve reads them.

import ./calls { Call, is_in_order }

pub type Window {
  pub readonly arrivals: Deque<Call> = Deque(),  // Oldest first.
  pub readonly sorted: List<Call> = [],
}
  claim is_permutation(@sorted, @arrivals.items())
  claim is_in_order(@sorted)

pub fn Window.new() -> Window {
  claim result.arrivals.size == 0

  Window {}
}

// Returns a window that holds these calls, which are oldest first. One sort is far faster than
// adding them one at a time.
pub fn Window.of(calls: [Call]) -> Window {
  claim result.arrivals.items() == calls

  var sorted = copy calls
  sorted.sort_with((a, b) => a.sorts_before(b))
  Window { arrivals: Deque.of(copy calls), sorted }
}

// Adds a call, and forgets the oldest one if there would be more than `capacity`.
pub fn Window.add(edit self, call: Call, capacity: Int) {
  spec all = old @arrivals.items() + [call]
  claim @arrivals.items() == if all.size > capacity { all[1..] } else { all }

  @arrivals.push_back(call)
  insert_in_order(edit @sorted, call)
  if @arrivals.size > capacity and @arrivals.pop_front() is some(oldest) {
    remove_in_order(edit @sorted, oldest)
  }
}

fn insert_in_order(edit sorted: List<Call>, call: Call) {
  proved require is_in_order(sorted)
  claim is_in_order(sorted) and is_permutation(sorted, old sorted + [call])

  sorted.insert(sorted.partition_point(other => other.sorts_before(call)), call)
}

fn remove_in_order(edit sorted: List<Call>, call: Call) {
  proved require is_in_order(sorted) and sorted.has(call)
  claim is_in_order(sorted) and is_permutation([call] + sorted, old sorted)

  sorted.remove(sorted.partition_point(other => other.sorts_before(call)))
}
