// Lemmas about one turn of `assemble`, which adds a trip and then a line of work.
part of procedure

proof fn steps_after_turn(lines: [Line], trip: [Line], line: Line) {
  require every hop in trip { hop.serves.is_empty() }
  claim every fix: Size {
    steps_of(lines + trip, fix) == steps_of(lines, fix)
      and steps_of(lines + trip + [line], fix)
        == steps_of(lines, fix) + if line.serves.has(fix) { [line.step] } else { [] }
  }
}

proof fn trips_after_turn(lines: [Line], trip: [Line], line: Line, panel: Panel) {
  require navigates_only_as_needed(lines, panel)
  require every hop in trip { hop.serves.is_empty() }
  require not line.serves.is_empty()
  require trip.is_empty()
    or (line.step.screen == line.begins_on
      and not is_within(panel, trip[0].begins_on, line.begins_on, trip.size - 1))
  claim navigates_only_as_needed(lines + trip + [line], panel)
}

spec fn has_taken(batch: Batch, now: Progress, lines: [Line]) -> Bool {
  now.fits(batch) and every fix in 0..batch.fixes.size {
    steps_of(lines, fix) == batch.fixes[fix][..now.done[fix]]
  }
}

spec fn has_come_to(batch: Batch, now: Progress, lines: [Line]) -> Bool {
  has_taken(batch, now, lines)
    and is_on_schedule(batch, now, lines)
    and now.here == screen_after(lines)
    and now.has_restarted == has_restarted(lines)
}

// What the rules ask of a line of work, given the lines above it.
spec fn was_due(batch: Batch, above: [Line], line: Line) -> Bool {
  opaque

  is_gathered = if above.any(other => other.step.kind == :restart_later) {
    any fix in line.serves {
      steps_of(above + [line], fix).any(step => step.kind == :restart_later)
    }
  } else {
    true
  }

  is_needed = any fix in 0..batch.fixes.size {
    taken = steps_of(above, fix).size
    line.serves.has(fix)
      and taken < batch.fixes[fix].size
      and (taken + 1 < batch.fixes[fix].size
        or is_mid_visit(batch.fixes[fix], taken)
        or any wait in batch.waits { wait.first == fix and is_pending_below(batch, wait, above) })
  }

  is_gathered and every fix in 0..batch.fixes.size {
    suits(
      line,
      fix,
      batch.fixes[fix],
      steps_of(above, fix).size,
      is_needed,
      is_barred(batch, above, line.step, fix),
    )
  }
}

spec fn is_pending_below(batch: Batch, wait: Wait, above: [Line]) -> Bool {
  wait.first < batch.fixes.size
    and wait.then < batch.fixes.size
    and is_due_before(
      batch.fixes[wait.first],
      steps_of(above, wait.first).size,
      batch.fixes[wait.then],
    )
}

// Below these lines, the step can't yet be done for this fix.
spec fn is_barred(batch: Batch, above: [Line], step: Step, fix: Size) -> Bool {
  any wait in batch.waits {
    wait.then == fix
      and is_pending_below(batch, wait, above)
      and not (step.is_shareable and batch.fixes[wait.first].has(step))
  }
}

// The line serves no fix that has to wait.
spec fn keeps_waits(batch: Batch, above: [Line], line: Line) -> Bool {
  opaque

  every fix in line.serves { not is_barred(batch, above, line.step, fix) }
}

// `is_needed` says whether a fix that the line serves needs it to go on, to finish a visit, or to
// let another begin. `must_wait` says whether this fix can't take it yet.
spec fn suits(
  line: Line,
  fix: Size,
  steps: [Step],
  taken: Int,
  is_needed: Bool,
  must_wait: Bool,
) -> Bool {
  if not 0 <= taken < steps.size { return true }
  if taken > 0 and steps[taken].kind == :restart_now and line.step.kind != :restart_now {
    return false
  }

  if not line.step.is_shareable { return true }
  if steps[taken] == line.step
      and not line.serves.has(fix)
      and not is_tied_by_next(steps, taken)
      and not must_wait {
    return false
  }

  is_needed
    or line.step.kind == :restart_now
    or not steps[taken + if line.serves.has(fix) { 1 } else { 0 }..].has(line.step)
}

// The line is work on the screen of every visit that's under way.
spec fn keeps_visits(batch: Batch, above: [Line], line: Line) -> Bool {
  opaque

  every fix in 0..batch.fixes.size {
    every screen: Screen {
      if is_visiting(batch.fixes[fix], steps_of(above, fix).size, screen) {
        line.begins_on == screen and not line.serves.is_empty()
      }
    }
  }
}

proof fn one_step_can_ride(step: Step, other: [Step]) {
  require step.is_shareable, step.kind != :restart_now, other.has(step)
  claim can_ride([step], other)

  if other[0] != step { one_step_can_ride(step, other[1..]) }
}

// Every line so far was due, and once the restarts have begun, no fix has work that was due before.
spec fn is_on_schedule(batch: Batch, now: Progress, lines: [Line]) -> Bool {
  opaque

  require now.fits(batch)

  (every at, line in lines {
    line.serves.is_empty()
      or (was_due(batch, lines[..at], line) and keeps_waits(batch, lines[..at], line))
  })
    and (every at, line in lines { keeps_visits(batch, lines[..at], line) })
    and if lines.any(line => line.step.kind == :restart_later) {
      batch.is_settled(now) and every fix in 0..batch.fixes.size { is_closing(batch, now, fix) }
    }
}

proof fn stays_closing(batch: Batch, turn: Turn, fix: Int) {
  require is_turn(batch, turn), 0 <= fix < batch.fixes.size, is_closing(batch, turn.from, fix)
  require batch.is_settled(turn.from)
  claim is_closing(batch, turn.to, fix)

  (before, after) = (turn.from, turn.to)
  if after.done[fix] == batch.fixes[fix].size { return }
  prove every other in 0..batch.fixes.size {
    if rides(batch, before, fix, other) { rides(batch, after, fix, other) }
  } by {
    schedule.rest_can_ride(
      batch.fixes[fix][before.done[fix]..],
      batch.fixes[other][before.done[other]..],
    )
  }
}

// A leader follows nobody, so if it hasn't come to a restart, it's level with a fix that has.
proof fn serves_a_restarted_fix(batch: Batch, turn: Turn) {
  require is_turn(batch, turn), is_closing(batch, turn.from, turn.leader)
  require may_lead(batch, turn.from, turn.leader)
  require batch.is_settled(turn.from)
  claim any fix in 0..batch.fixes.size {
    turn.serves.has(fix) and has_reached_restart(batch.fixes[fix], turn.from.done[fix])
  }

  (before, leader) = (turn.from, turn.leader)
  prove every fix in 0..batch.fixes.size {
    if rides(batch, before, leader, fix) { turn.serves.has(fix) }
  } by {
    schedule.level_riders_are_equal(
      batch.fixes[leader][before.done[leader]..],
      batch.fixes[fix][before.done[fix]..],
    )
  }
}

proof fn visits_after_turn(batch: Batch, turn: Turn, lines: [Line], trip: [Line], line: Line) {
  require has_taken(batch, turn.from, lines), is_fair(batch, turn)
  require line.begins_on == turn.begins_on(), not line.serves.is_empty()
  require every hop in trip { hop.serves.is_empty() }
  require trip.is_empty() == (turn.from.here == line.begins_on)
  claim every at in 0..trip.size { keeps_visits(batch, lines + trip[..at], trip[at]) }
  claim keeps_visits(batch, lines + trip, line)

  prove every at in 0..trip.size { keeps_visits(batch, lines + trip[..at], trip[at]) } by {
    steps_after_turn(lines, trip[..at], line)
  }
}

proof fn schedule_after_turn(batch: Batch, turn: Turn, lines: [Line], trip: [Line], line: Line) {
  require has_come_to(batch, turn.from, lines), is_fair(batch, turn)
  require line.step == turn.step, line.serves == turn.serves, line.begins_on == turn.begins_on()
  require every hop in trip { hop.serves.is_empty() and hop.step.kind == :ordinary }
  require trip.is_empty() == (turn.from.here == line.begins_on)
  claim has_come_to(batch, turn.to, lines + trip + [line])

  (before, after, leader) = (turn.from, turn.to, turn.leader)
  steps_after_turn(lines, trip, line)
  visits_after_turn(batch, turn, lines, trip, line)
  if has_restarted(lines) { serves_a_restarted_fix(batch, turn) }

  // If another fix had the leader's last step to come, the leader would be following it.
  if line.step.is_shareable
      and line.step.kind != :restart_now
      and after.done[leader] == batch.fixes[leader].size
      and held_screen(batch.fixes[leader], before.done[leader]) is none
      and not batch.is_awaited(leader, before.done[leader]) {
    prove identical(batch.fixes[leader][before.done[leader]..], [line.step])
    prove is_loose(batch.fixes[leader], before.done[leader])
    prove every fix in 0..batch.fixes.size {
      if before.done[fix] < batch.fixes[fix].size {
        not batch.fixes[fix][before.done[fix] + 1..].has(line.step)
          and (batch.fixes[fix][before.done[fix]] != line.step or line.serves.has(fix))
      }
    } by {
      prove not schedule.follows(batch, before, leader, fix)
      if batch.fixes[fix][before.done[fix]..].has(line.step) {
        one_step_can_ride(line.step, batch.fixes[fix][before.done[fix]..])
      }
    }
  }

  prove was_due(batch, lines + trip, line)
  prove keeps_waits(batch, lines + trip, line)
  waits_only_end(batch, before, after)

  if has_restarted(lines) or line.step.kind == :restart_later {
    prove every fix in 0..batch.fixes.size { is_closing(batch, after, fix) } by {
      stays_closing(batch, turn, fix)
    }
  }

  prove is_on_schedule(batch, after, lines + trip + [line])
}

// A step that's done for `first` at or below a line was still to come at that line.
proof fn later_step_is_due(lines: [Line], first: Size, then: Size, earlier: Int, later: Int) {
  require 0 <= earlier <= later < lines.size,
    lines[earlier].serves.has(then),
    lines[later].serves.has(first)
  require not is_shared_with(lines, first, lines[earlier].step),
    not is_shared_with(lines, then, lines[later].step)
  require not steps_of(lines[..later + 1], first).any(step => step.kind == :restart_later)
  claim is_due_before(
    steps_of(lines, first),
    steps_of(lines[..earlier], first).size,
    steps_of(lines, then),
  )

  at = steps_of(lines[..later], first).size
  prove steps_of(lines, first)[..at + 1] == steps_of(lines[..later + 1], first)
}

proof fn waits_keep_order(batch: Batch, lines: [Line], wait: Wait) {
  require batch.waits.has(wait), wait.first < batch.fixes.size, wait.then < batch.fixes.size
  require steps_of(lines, wait.first) == batch.fixes[wait.first],
    steps_of(lines, wait.then) == batch.fixes[wait.then]
  require every at, line in lines {
    line.serves.is_empty() or keeps_waits(batch, lines[..at], line)
  }

  claim keeps_order(lines, wait.first, wait.then)

  prove every later in 0..lines.size {
    every earlier in 0..=later {
      if lines[earlier].serves.has(wait.then)
          and lines[later].serves.has(wait.first)
          and not is_shared_with(lines, wait.first, lines[earlier].step)
          and not is_shared_with(lines, wait.then, lines[later].step) {
        steps_of(lines[..later + 1], wait.first).any(step => step.kind == :restart_later)
      }
    }
  } by {
    if not steps_of(lines[..later + 1], wait.first).any(step => step.kind == :restart_later) {
      later_step_is_due(lines, wait.first, wait.then, earlier, later)
    }
  }
}

// Every fix has taken all of its steps, and each line of work was due when it was added.
spec fn is_done_in_turn(batch: Batch, lines: [Line]) -> Bool {
  (every fix in 0..batch.fixes.size { steps_of(lines, fix) == batch.fixes[fix] })
    and every at, line in lines {
      if line.serves.is_empty() {
        not line.step.is_shareable
      } else {
        was_due(batch, lines[..at], line)
      }
    }
}

// What a fix had left at each line is just its steps in the lines from there on.
proof fn steps_around_each_line(fixes: [List<Step>], lines: [Line]) {
  require every fix in 0..fixes.size { steps_of(lines, fix) == fixes[fix] }
  claim every at, line in lines {
    every fix in 0..fixes.size {
      taken = steps_of(lines[..at], fix).size
      taken_after = taken + if line.serves.has(fix) { 1 } else { 0 }
      taken_after <= fixes[fix].size
        and steps_of(lines[at..], fix) == fixes[fix][taken..]
        and steps_of(lines[at + 1..], fix) == fixes[fix][taken_after..]
    }
  }
}

proof fn barred_fix_has_a_wait(batch: Batch, lines: [Line], at: Int, fix: Size) {
  require 0 <= at < lines.size, is_barred(batch, lines[..at], lines[at].step, fix)
  require every other in 0..batch.fixes.size { steps_of(lines, other) == batch.fixes[other] }
  claim any wait in batch.waits {
    wait.then == fix
      and is_pending_at(lines, wait, at)
      and not is_shared_with(lines, wait.first, lines[at].step)
  }
}

proof fn due_lines_merge_where_fixes_meet(batch: Batch, lines: [Line]) {
  require is_done_in_turn(batch, lines)
  claim merges_where_fixes_meet(lines, batch.fixes.size, batch.waits)

  steps_around_each_line(batch.fixes, lines)
  prove every at, line in lines {
    every fix in 0..batch.fixes.size {
      if line.step.is_shareable and steps_of(lines[at..], fix).first() == line.step {
        line.serves.has(fix)
          or is_tied_by_next(steps_of(lines, fix), steps_of(lines[..at], fix).size)
          or any wait in batch.waits {
            wait.then == fix
              and is_pending_at(lines, wait, at)
              and not is_shared_with(lines, wait.first, line.step)
          }
      }
    }
  } by {
    prove was_due(batch, lines[..at], line)
    if is_barred(batch, lines[..at], line.step, fix) {
      barred_fix_has_a_wait(batch, lines, at, fix)
    }
  }
}

proof fn due_lines_merge_last_steps(batch: Batch, lines: [Line]) {
  require is_done_in_turn(batch, lines)
  claim merges_last_steps(lines, batch.fixes.size, batch.waits)

  steps_around_each_line(batch.fixes, lines)
  prove every at in 0..lines.size {
    every wait in batch.waits {
      is_pending_below(batch, wait, lines[..at]) == is_pending_at(lines, wait, at)
    }
  }
}

proof fn due_lines_keep_restarts(batch: Batch, lines: [Line]) {
  require is_done_in_turn(batch, lines)
  claim gathers_restarts(lines) and restarts_promptly(lines, batch.fixes.size)

  steps_around_each_line(batch.fixes, lines)
}

proof fn schedule_keeps_rules(batch: Batch, now: Progress, lines: [Line]) {
  require now.fits(batch), is_on_schedule(batch, now, lines)
  require every fix in 0..batch.fixes.size { steps_of(lines, fix) == batch.fixes[fix] }
  require every line in lines {
    if line.serves.is_empty() { not line.step.is_shareable }
  }

  claim every wait in batch.waits { keeps_order(lines, wait.first, wait.then) }
  claim merges_where_fixes_meet(lines, batch.fixes.size, batch.waits)
  claim merges_last_steps(lines, batch.fixes.size, batch.waits)
  claim finishes_visits(lines, batch.fixes.size)
  claim gathers_restarts(lines)
  claim restarts_promptly(lines, batch.fixes.size)

  due_lines_merge_where_fixes_meet(batch, lines)
  due_lines_merge_last_steps(batch, lines)
  due_lines_keep_restarts(batch, lines)
  prove every wait in batch.waits { keeps_order(lines, wait.first, wait.then) } by {
    waits_keep_order(batch, lines, wait)
  }
}
