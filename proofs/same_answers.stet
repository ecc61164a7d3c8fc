// Why the same calls and the same previous timeout always give the same answers.

part of proved

proof fn one_order(a: [Call], b: [Call], calls: [Call]) {
  require is_permutation(a, calls), is_permutation(b, calls), is_in_order(a), is_in_order(b)
  claim a == b

  permutation_sorted(a, b, (x, y) => x.sorts_before(y))
}

proof fn same_recommendation(a: Timeouts, b: Timeouts, kind: Str, previous: Duration) {
  require a.policy == b.policy, a.history(kind) == b.history(kind)
  require learner.follows(a.recommend(kind), previous, a.history(kind), a.policy)
  require learner.follows(b.recommend(kind), previous, b.history(kind), b.policy)
  claim a.recommend(kind) == b.recommend(kind)

  one_order(a.sorted(kind), b.sorted(kind), a.history(kind))
}

proof fn all_is_kept(before: Timeouts, after: Timeouts, kind: Str) {
  require after.policy == before.policy, is_kept(before, after, kind)
  claim is_alike(after, before, kind)

  same_recommendation(after, before, kind, before.recommend(kind).timeout)
}

proof fn same_curve(a: Timeouts, b: Timeouts, kind: Str) {
  require is_alike(a, b, kind)
  claim a.curve(kind) == b.curve(kind)

  one_order(a.sorted(kind), b.sorted(kind), a.history(kind))
}

proof fn same_kinds(a: Timeouts, b: Timeouts) {
  require are_alike(a, b)
  claim a.kinds() == b.kinds()

  same_members_sorted(a.kinds(), b.kinds(), (x, y) => x < y)
}
