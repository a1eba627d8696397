// Lemmas that show that a fix alone can always finish its round, and that the rounds come to an
// end.
part of turns

spec fn steps_left(fixes: [List<Step>], done: [Size]) -> Int {
  opaque

  claim result >= 0

  if fixes.is_empty() or done.is_empty() { return 0 }
  max(fixes[0].size - done[0], 0) + steps_left(fixes[1..], done[1..])
}

proof fn fewer_steps_left(fixes: [List<Step>], before: [Size], after: [Size], leader: Int) {
  require before.size == fixes.size, after.size == fixes.size
  require every fix in 0..fixes.size { before[fix] <= after[fix] <= fixes[fix].size }
  claim steps_left(fixes, after) <= steps_left(fixes, before)
  claim if 0 <= leader < fixes.size and before[leader] < after[leader] {
    steps_left(fixes, after) < steps_left(fixes, before)
  }

  if not fixes.is_empty() {
    fewer_steps_left(fixes[1..], before[1..], after[1..], leader - 1)
  }
}

spec fn can_open(batch: Batch, from: Progress, fix: Size) -> Bool {
  require from.fits(batch)

  not is_any_busy(batch, from) and may_lead(batch, from, fix) and batch.is_free(from, fix)
}

spec fn is_round(batch: Batch, from: Progress, turns: [Turn]) -> Bool {
  now = reached(from, turns)
  not turns.is_empty()
    and is_run(batch, from, turns)
    and now.fits(batch)
    and not is_any_busy(batch, now)
    and steps_left(batch.fixes, now.done) < steps_left(batch.fixes, from.done)
}

spec fn is_busy_only_among(batch: Batch, now: Progress, members: [Size]) -> Bool {
  require now.fits(batch)

  every fix, steps in batch.fixes { members.has(fix) or not is_busy(steps, now.done[fix]) }
}

proof fn solo_keeps_visits(batch: Batch, turn: Turn, members: [Size]) {
  require is_turn(batch, turn), members == [turn.leader]
  require is_busy_only_among(batch, turn.from, members)
  require is_busy_only_among(batch, turn.to, members)
  require holds_only(batch, turn.from, turn.from.here)
  claim holds_only(batch, turn.from, turn.begins_on())
  claim holds_only(batch, turn.to, turn.to.here)
}

proof fn opener_keeps_visits(batch: Batch, turn: Turn) {
  require is_turn(batch, turn), can_open(batch, turn.from, turn.leader)
  claim is_fair(batch, turn)
}
