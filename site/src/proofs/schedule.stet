// Lemmas about fixes that leave their last steps to another.
part of schedule

spec fn is_in_stage(batch: Batch, now: Progress, fix: Int, stage: Stage) -> Bool {
  require now.fits(batch), 0 <= fix < batch.fixes.size

  (stage == :finished) == (now.done[fix] == batch.fixes[fix].size)
    and if stage != :finished {
      (stage == :urgent)
          == (now.done[fix] > 0 and batch.fixes[fix][now.done[fix]].kind == :restart_now)
        and (stage == :following)
          == (any other in 0..batch.fixes.size { follows(batch, now, fix, other) })
        and if stage is :working | :closing {
          (stage == :closing)
            == (now.has_restarted or batch.fixes[fix][now.done[fix]].kind == :restart_later)
        }
    }
}

pub proof fn rest_can_ride(steps: [Step], other: [Step]) {
  require not steps.is_empty(), can_ride(steps, other)
  decreases other.size
  claim can_ride(steps[1..], other[1..]) and can_ride(steps[1..], other)

  if steps[0] != other[0] { rest_can_ride(steps, other[1..]) }
  if steps.size > 1 { rest_can_ride(steps[1..], other[1..]) }
}

pub proof fn level_riders_are_equal(steps: [Step], other: [Step]) {
  require can_ride(steps, other), steps.size == other.size
  decreases other.size
  claim steps == other

  if not steps.is_empty() { level_riders_are_equal(steps[1..], other[1..]) }
}

proof fn rides_are_transitive(a: [Step], b: [Step], c: [Step]) {
  require can_ride(a, b), can_ride(b, c)
  decreases c.size
  claim can_ride(a, c)

  if a.is_empty() { return }
  if b[0] == c[0] {
    rides_are_transitive(if a[0] == b[0] { a[1..] } else { a }, b[1..], c[1..])
  } else {
    rides_are_transitive(a, b, c[1..])
    rest_can_ride(a, c[1..])
  }
}

// The fix at the head of a chain of followers.
spec fn carrier_of(batch: Batch, now: Progress, fix: Int) -> Int {
  opaque

  require now.fits(batch), 0 <= fix < batch.fixes.size
  decreases (
    batch.fixes.sum(steps => steps.size) - (batch.fixes[fix].size - now.done[fix]),
    if batch.must_wait(now, fix) { 0 } else { 1 },
  )
  claim 0 <= result < batch.fixes.size
  claim result == fix or rides(batch, now, fix, result)
  claim every other in 0..batch.fixes.size { not follows(batch, now, result, other) }

  for other in 0..batch.fixes.size {
    invariant every earlier in 0..other { not follows(batch, now, fix, earlier) }

    if follows(batch, now, fix, other) {
      carrier = carrier_of(batch, now, other)
      proof if carrier != other {
        rides_are_transitive(
          batch.fixes[fix][now.done[fix]..],
          batch.fixes[other][now.done[other]..],
          batch.fixes[carrier][now.done[carrier]..],
        )
      }

      return carrier
    }
  }

  fix
}

// The waits never hold up a whole stage, unless a fix is urgent, and they end before the restarts.
proof fn earliest_has_a_free_fix(batch: Batch, now: Progress, stages: [Stage], earliest: Stage) {
  require now.fits(batch), stages.size == batch.fixes.size
  require every fix in 0..batch.fixes.size { is_in_stage(batch, now, fix, stages[fix]) }
  require stages.has(earliest), every stage in stages { Int(earliest) <= Int(stage) }
  claim earliest == :urgent
    or any fix in 0..batch.fixes.size { stages[fix] == earliest and batch.is_free(now, fix) }
  claim if earliest == :closing and not now.has_restarted { batch.is_settled(now) }

  if earliest == :urgent or batch.is_settled(now) { return }
  some_awaited_fix_is_free(batch, now)
}

proof fn earliest_may_lead(batch: Batch, now: Progress, stages: [Stage], leader: Int) {
  require now.fits(batch), stages.size == batch.fixes.size, 0 <= leader < batch.fixes.size
  require every fix in 0..batch.fixes.size { is_in_stage(batch, now, fix, stages[fix]) }
  require stages[leader] != :finished, every stage in stages { Int(stages[leader]) <= Int(stage) }
  require not batch.is_waiting(now, leader)
  claim may_lead(batch, now, leader)

  prove Int(stages[carrier_of(batch, now, leader)]) < Int(Stage.following)
  prove stages[leader] != :following

  if batch.fixes[leader][now.done[leader]].kind == :restart_later and not now.has_restarted {
    prove stages[leader] == :closing
    earliest_has_a_free_fix(batch, now, stages, :closing)
    prove every fix in 0..batch.fixes.size {
      if now.done[fix] < batch.fixes[fix].size { is_closing(batch, now, fix) }
    } by {
      carrier = carrier_of(batch, now, fix)
      prove stages[carrier] == :closing
      prove has_reached_restart(batch.fixes[carrier], now.done[carrier])
    }
  }
}
