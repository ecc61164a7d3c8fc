// Laws about saving and restoring.

part of proved

// A save always opens, under any policy that's accepted, and each kind keeps just this much.
pub fn save_opens_under_any_policy(before: Timeouts, policy: Policy) -> Timeouts {
  claim fails == (policy.problem() is not none)
  claim if succeeds {
    result.policy == policy and every kind: Text { is_kept(before, result, kind) }
  }

  Timeouts.restore(policy, before.save())
}

spec fn is_kept(before: Timeouts, after: Timeouts, kind: Str) -> Bool {
  policy = after.policy
  calls = before.history(kind)
  saved = before.recommend(kind).timeout
  previous = if saved == (before.policy.initial else before.policy.max) {
    policy.initial else policy.max
  } else {
    min(max(saved, policy.min), policy.max)
  }

  answer = after.recommend(kind)
  has_same_share = policy.trial_share == before.policy.trial_share
  after.holds(kind) == before.holds(kind)
    and after.history(kind) == calls[max(calls.size - policy.window, 0)..]
    and learner.follows(answer, previous, after.history(kind), policy)
    and after.climb(kind).wait_limit == before.climb(kind).wait_limit
    and after.climb(kind).longest_cutoff
      == (if answer.status is :on_target { 0s } else { before.climb(kind).longest_cutoff })
    and after.trials(kind) == (if has_same_share { before.trials(kind) } else { TrialBudget.new() })
}

// Under the same policy, a restart keeps everything.
pub fn restart_keeps_everything(edit timeouts: Timeouts) {
  claim are_alike(timeouts, old timeouts)

  after = save_opens_under_any_policy(timeouts, timeouts.policy) catch _ { never }
  prove every kind: Text { is_alike(after, timeouts, kind) } by {
    all_is_kept(timeouts, after, kind)
  }

  timeouts = after
}

// And so it changes no later answer. This takes the same steps with the restarts and without them,
// and returns whether they gave the same grants, and then say the same about a kind.
pub fn restarts_go_unnoticed(start: Timeouts, steps: [Step], kind: Str) -> Bool {
  claim result

  var broken = copy start, unbroken = copy start
  for step in steps {
    invariant are_alike(broken, unbroken)

    match step {
      :grant(name, time_left) => {
        if not grant_both(edit broken, edit unbroken, name, time_left) { return false }
      }
      :report(name, outcome, elapsed) => if elapsed >= 0s {
        report_both(edit broken, edit unbroken, name, outcome, elapsed)
      }
      :forget(name) => {
        broken.forget(name)
        unbroken.forget(name)
      }
      :restart => restart_keeps_everything(edit broken)
    }
  }

  proof same_curve(broken, unbroken, kind)
  proof same_kinds(broken, unbroken)
  broken.recommend(kind) == unbroken.recommend(kind)
    and broken.curve(kind) == unbroken.curve(kind)
    and broken.kinds() == unbroken.kinds()
}

fn grant_both(edit a: Timeouts, edit b: Timeouts, kind: Str, time_left: Duration?) -> Bool {
  proved require are_alike(a, b)
  claim result and are_alike(a, b)

  prove is_alike(a, b, kind)
  from_a = some(ask(edit a, kind, time_left)) catch _ { none }
  from_b = some(ask(edit b, kind, time_left)) catch _ { none }
  prove a.trials(kind) == b.trials(kind)
  prove from_a == from_b and is_alike(a, b, kind)
  from_a == from_b
}

fn report_both(edit a: Timeouts, edit b: Timeouts, kind: Str, outcome: Outcome, elapsed: Duration) {
  proved require are_alike(a, b) and elapsed >= 0s
  claim are_alike(a, b)

  spec previous = a.recommend(kind).timeout
  a.report(kind, outcome, elapsed) catch _ { never }
  b.report(kind, outcome, elapsed) catch _ { never }
  proof same_recommendation(a, b, kind, previous)
}

spec fn are_alike(a: Timeouts, b: Timeouts) -> Bool {
  a.policy == b.policy and every kind: Text { is_alike(a, b, kind) }
}

spec fn is_alike(a: Timeouts, b: Timeouts, kind: Str) -> Bool {
  a.holds(kind) == b.holds(kind)
    and a.history(kind) == b.history(kind)
    and a.recommend(kind) == b.recommend(kind)
    and a.trials(kind) == b.trials(kind)
    and a.climb(kind) == b.climb(kind)
}

pub type Damage = cut_to(Size) | added(List<u8>) | changed(Size, u8)

// A save that's cut short, has bytes added or has one byte changed is never accepted, under any
// policy. This returns whether the save was refused, or the damage had left it as it was.
pub fn damaged_save_is_refused(timeouts: Timeouts, damage: Damage, policy: Policy) -> Bool {
  claim fails == (policy.problem() is not none)
  claim if succeeds { result }

  save = timeouts.save()
  var damaged = copy save
  match damage {
    :cut_to(size) => damaged.truncate(size)
    :added(more) => damaged.extend(more)
    :changed(at, byte) => if at < save.size {
      damaged[at] = byte
      proof if byte != save[at] { envelope.change_shows(save, at, byte) }
    }
  }

  _ = Timeouts.restore(policy, damaged) catch SaveError(_) { return true }
  damaged == save
}
