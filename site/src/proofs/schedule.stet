// Lemmas about fixes that leave their last steps to another.
part of schedule

spec fn is_in_stage(
  fixes: [List<Step>],
  waits: [Wait],
  done: [Size],
  has_restarted: Bool,
  fix: Int,
  stage: Stage,
) -> Bool {
  require is_progress(fixes, done), are_in_order(waits, fixes.size), 0 <= fix < fixes.size

  (stage == :finished) == (done[fix] == fixes[fix].size)
    and if stage != :finished {
      (stage == :urgent) == (done[fix] > 0 and fixes[fix][done[fix]].kind == :restart_now)
        and (stage == :following)
          == (any other in 0..fixes.size { follows(fixes, waits, done, fix, other) })
        and if stage is :working | :closing {
          (stage == :closing) == (has_restarted or fixes[fix][done[fix]].kind == :restart_later)
        }
    }
}

pub proof fn rest_can_ride(steps: [Step], other: [Step]) {
  require not steps.is_empty(), can_ride(steps, other)
  decreases other.size
  claim can_ride(steps[1..], other[1..]) and can_ride(steps[1..], other)

  if steps[0] != other[0] { rest_can_ride(steps, other[1..]) }
  if steps.size > 1 { rest_can_ride(steps[1..], other[1..]) }
}

pub proof fn level_riders_are_equal(steps: [Step], other: [Step]) {
  require can_ride(steps, other), steps.size == other.size
  decreases other.size
  claim steps == other

  if not steps.is_empty() { level_riders_are_equal(steps[1..], other[1..]) }
}

proof fn rides_are_transitive(a: [Step], b: [Step], c: [Step]) {
  require can_ride(a, b), can_ride(b, c)
  decreases c.size
  claim can_ride(a, c)

  if a.is_empty() { return }
  if b[0] == c[0] {
    rides_are_transitive(if a[0] == b[0] { a[1..] } else { a }, b[1..], c[1..])
  } else {
    rides_are_transitive(a, b, c[1..])
    rest_can_ride(a, c[1..])
  }
}

// The fix at the head of a chain of followers.
spec fn carrier_of(fixes: [List<Step>], waits: [Wait], done: [Size], fix: Int) -> Int {
  opaque

  require is_progress(fixes, done), are_in_order(waits, fixes.size), 0 <= fix < fixes.size
  decreases (
    fixes.sum(steps => steps.size) - (fixes[fix].size - done[fix]),
    if must_wait(fixes, waits, done, fix) { 0 } else { 1 },
  )
  claim 0 <= result < fixes.size
  claim result == fix or rides(fixes, done, fix, result)
  claim every other in 0..fixes.size { not follows(fixes, waits, done, result, other) }

  for other in 0..fixes.size {
    invariant every earlier in 0..other { not follows(fixes, waits, done, fix, earlier) }

    if follows(fixes, waits, done, fix, other) {
      carrier = carrier_of(fixes, waits, done, other)
      proof if carrier != other {
        rides_are_transitive(
          fixes[fix][done[fix]..],
          fixes[other][done[other]..],
          fixes[carrier][done[carrier]..],
        )
      }

      return carrier
    }
  }

  fix
}

// The waits never hold up a whole stage, unless a fix is urgent, and they end before the restarts.
proof fn earliest_has_a_free_fix(
  fixes: [List<Step>],
  waits: [Wait],
  done: [Size],
  has_restarted: Bool,
  stages: [Stage],
  earliest: Stage,
) {
  require is_progress(fixes, done), are_in_order(waits, fixes.size), stages.size == fixes.size
  require every fix in 0..fixes.size {
    is_in_stage(fixes, waits, done, has_restarted, fix, stages[fix])
  }

  require stages.has(earliest), every stage in stages { Int(earliest) <= Int(stage) }
  claim earliest == :urgent
    or any fix in 0..fixes.size { stages[fix] == earliest and is_free(fixes, waits, done, fix) }
  claim if earliest == :closing and not has_restarted { is_settled(fixes, waits, done) }

  if earliest == :urgent or is_settled(fixes, waits, done) { return }
  some_awaited_fix_is_free(fixes, waits, done)
}

proof fn earliest_may_lead(
  fixes: [List<Step>],
  waits: [Wait],
  done: [Size],
  has_restarted: Bool,
  stages: [Stage],
  leader: Int,
) {
  require are_in_order(waits, fixes.size)
  require is_progress(fixes, done), stages.size == fixes.size, 0 <= leader < fixes.size
  require every fix in 0..fixes.size {
    is_in_stage(fixes, waits, done, has_restarted, fix, stages[fix])
  }

  require stages[leader] != :finished, every stage in stages { Int(stages[leader]) <= Int(stage) }
  require not is_waiting(fixes, waits, done, leader)
  claim may_lead(fixes, waits, done, has_restarted, leader)

  prove Int(stages[carrier_of(fixes, waits, done, leader)]) < Int(Stage.following)
  prove stages[leader] != :following

  if fixes[leader][done[leader]].kind == :restart_later and not has_restarted {
    prove stages[leader] == :closing
    earliest_has_a_free_fix(fixes, waits, done, has_restarted, stages, :closing)
    prove every fix in 0..fixes.size {
      if done[fix] < fixes[fix].size { is_closing(fixes, done, fix) }
    } by {
      carrier = carrier_of(fixes, waits, done, fix)
      prove stages[carrier] == :closing
      prove has_reached_restart(fixes[carrier], done[carrier])
    }
  }
}
