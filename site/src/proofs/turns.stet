// Lemmas that show that a fix alone can always finish its round, and that the rounds come to an
// end.
part of turns

spec fn steps_left(fixes: [List<Step>], done: [Size]) -> Int {
  opaque

  claim result >= 0

  if fixes.is_empty() or done.is_empty() { return 0 }
  max(fixes[0].size - done[0], 0) + steps_left(fixes[1..], done[1..])
}

proof fn fewer_steps_left(fixes: [List<Step>], before: [Size], after: [Size], leader: Int) {
  require before.size == fixes.size, after.size == fixes.size
  require every fix in 0..fixes.size { before[fix] <= after[fix] <= fixes[fix].size }
  claim steps_left(fixes, after) <= steps_left(fixes, before)
  claim if 0 <= leader < fixes.size and before[leader] < after[leader] {
    steps_left(fixes, after) < steps_left(fixes, before)
  }

  if not fixes.is_empty() {
    fewer_steps_left(fixes[1..], before[1..], after[1..], leader - 1)
  }
}

spec fn can_open(fixes: [List<Step>], waits: [Wait], from: Progress, fix: Size) -> Bool {
  require is_progress(fixes, from.done), are_in_order(waits, fixes.size)

  not is_any_busy(fixes, from.done)
    and may_lead(fixes, waits, from.done, from.has_restarted, fix)
    and is_free(fixes, waits, from.done, fix)
}

spec fn is_round(fixes: [List<Step>], waits: [Wait], from: Progress, turns: [Turn]) -> Bool {
  done = reached(from, turns).done
  not turns.is_empty()
    and is_run(fixes, waits, from, turns)
    and is_progress(fixes, done)
    and not is_any_busy(fixes, done)
    and steps_left(fixes, done) < steps_left(fixes, from.done)
}

spec fn is_busy_only_among(fixes: [List<Step>], done: [Size], members: [Size]) -> Bool {
  require is_progress(fixes, done)

  every fix, steps in fixes { members.has(fix) or not is_busy(steps, done[fix]) }
}

proof fn solo_keeps_visits(fixes: [List<Step>], waits: [Wait], turn: Turn, members: [Size]) {
  require is_turn(fixes, waits, turn), members == [turn.leader]
  require is_busy_only_among(fixes, turn.from.done, members)
  require is_busy_only_among(fixes, turn.to.done, members)
  require holds_only(fixes, turn.from.done, turn.from.here)
  claim holds_only(fixes, turn.from.done, turn.begins_on())
  claim holds_only(fixes, turn.to.done, turn.to.here)
}

proof fn opener_keeps_visits(fixes: [List<Step>], waits: [Wait], turn: Turn) {
  require is_turn(fixes, waits, turn), can_open(fixes, waits, turn.from, turn.leader)
  claim is_fair(fixes, waits, turn)
}
