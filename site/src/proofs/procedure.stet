// Lemmas about one turn of `assemble`, which adds a trip and then a line of work.
part of procedure

proof fn steps_after_turn(lines: [Line], trip: [Line], line: Line) {
  require every hop in trip { hop.serves.is_empty() }
  claim every fix: Size {
    steps_of(lines + trip, fix) == steps_of(lines, fix)
      and steps_of(lines + trip + [line], fix)
        == steps_of(lines, fix) + if line.serves.has(fix) { [line.step] } else { [] }
  }
}

proof fn trips_after_turn(lines: [Line], trip: [Line], line: Line, panel: Panel) {
  require navigates_only_as_needed(lines, panel)
  require every hop in trip { hop.serves.is_empty() }
  require not line.serves.is_empty()
  require trip.is_empty()
    or (line.step.screen == line.begins_on
      and not is_within(panel, trip[0].begins_on, line.begins_on, trip.size - 1))
  claim navigates_only_as_needed(lines + trip + [line], panel)
}

spec fn steps_left(fixes: [List<Step>], done: [Size]) -> Int {
  opaque

  claim result >= 0

  if fixes.is_empty() or done.is_empty() { return 0 }
  max(fixes[0].size - done[0], 0) + steps_left(fixes[1..], done[1..])
}

proof fn fewer_steps_left(fixes: [List<Step>], before: [Size], after: [Size], leader: Int) {
  require before.size == fixes.size, after.size == fixes.size
  require every fix in 0..fixes.size { before[fix] <= after[fix] <= fixes[fix].size }
  claim steps_left(fixes, after) <= steps_left(fixes, before)
  claim if 0 <= leader < fixes.size and before[leader] < after[leader] {
    steps_left(fixes, after) < steps_left(fixes, before)
  }

  if not fixes.is_empty() {
    fewer_steps_left(fixes[1..], before[1..], after[1..], leader - 1)
  }
}

spec fn has_taken(fixes: [List<Step>], done: [Size], lines: [Line]) -> Bool {
  is_progress(fixes, done)
    and every fix in 0..fixes.size { steps_of(lines, fix) == fixes[fix][..done[fix]] }
}

// The line is the next step of those that it serves, and they alone move on.
spec fn is_turn(fixes: [List<Step>], before: [Size], after: [Size], line: Line) -> Bool {
  is_progress(fixes, before) and is_progress(fixes, after) and every fix in 0..fixes.size {
    if line.serves.has(fix) {
      after[fix] == before[fix] + 1 and fixes[fix].get(before[fix]) == line.step
    } else {
      after[fix] == before[fix]
        and not (line.step.is_shareable and fixes[fix].get(before[fix]) == line.step)
    }
  }
}

// What the rules ask of a line of work, given the lines above it.
spec fn was_due(fixes: [List<Step>], above: [Line], line: Line) -> Bool {
  opaque

  is_gathered = if above.any(other => other.step.kind == :restart_later) {
    any fix in line.serves {
      steps_of(above + [line], fix).any(step => step.kind == :restart_later)
    }
  } else {
    true
  }

  goes_on = any fix in 0..fixes.size {
    line.serves.has(fix) and steps_of(above, fix).size + 1 < fixes[fix].size
  }

  is_gathered and every fix in 0..fixes.size {
    suits(line, fix, fixes[fix], steps_of(above, fix).size, goes_on)
  }
}

// `goes_on` says whether a fix that the line serves has more to do after it.
spec fn suits(line: Line, fix: Size, steps: [Step], taken: Int, goes_on: Bool) -> Bool {
  if not 0 <= taken < steps.size { return true }
  if taken > 0 and steps[taken].kind == :restart_now and line.step.kind != :restart_now {
    return false
  }

  if not line.step.is_shareable { return true }
  if steps[taken] == line.step and not line.serves.has(fix) { return false }
  goes_on or line.step.kind == :restart_now or not steps[taken + 1..].has(line.step)
}

proof fn one_step_can_ride(step: Step, other: [Step]) {
  require step.is_shareable, step.kind != :restart_now, other.has(step)
  claim can_ride([step], other)

  if other[0] != step { one_step_can_ride(step, other[1..]) }
}

// Every line so far was due, and once the restarts have begun, no fix has work that was due before.
spec fn is_on_schedule(fixes: [List<Step>], done: [Size], lines: [Line]) -> Bool {
  opaque

  require is_progress(fixes, done)

  (every at, line in lines { line.serves.is_empty() or was_due(fixes, lines[..at], line) })
    and if lines.any(line => line.step.kind == :restart_later) {
      every fix in 0..fixes.size { is_closing(fixes, done, fix) }
    }
}

proof fn stays_closing(fixes: [List<Step>], before: [Size], after: [Size], line: Line, fix: Int) {
  require is_turn(fixes, before, after, line), 0 <= fix < fixes.size, is_closing(fixes, before, fix)
  claim is_closing(fixes, after, fix)

  if after[fix] == fixes[fix].size { return }
  prove every other in 0..fixes.size {
    if can_ride(fixes[fix][before[fix]..], fixes[other][before[other]..]) {
      can_ride(fixes[fix][after[fix]..], fixes[other][after[other]..])
    }
  } by {
    schedule.rest_can_ride(fixes[fix][before[fix]..], fixes[other][before[other]..])
  }
}

// A leader follows nobody, so if it hasn't come to a restart, it's level with a fix that has.
proof fn serves_a_restarted_fix(
  fixes: [List<Step>],
  before: [Size],
  after: [Size],
  leader: Size,
  line: Line,
) {
  require is_turn(fixes, before, after, line), leader < fixes.size, line.serves.has(leader)
  require is_closing(fixes, before, leader)
  require every fix in 0..fixes.size { not schedule.follows(fixes, before, leader, fix) }
  claim any fix in 0..fixes.size {
    line.serves.has(fix) and has_reached_restart(fixes[fix], before[fix])
  }
}

proof fn schedule_after_turn(
  fixes: [List<Step>],
  before: [Size],
  after: [Size],
  leader: Size,
  lines: [Line],
  trip: [Line],
  line: Line,
) {
  require has_taken(fixes, before, lines), is_on_schedule(fixes, before, lines)
  require may_lead(fixes, before, has_restarted(lines), leader)
  require is_turn(fixes, before, after, line), line.serves.has(leader)
  require every hop in trip { hop.serves.is_empty() and hop.step.kind == :ordinary }
  claim has_taken(fixes, after, lines + trip + [line])
  claim is_on_schedule(fixes, after, lines + trip + [line])

  steps_after_turn(lines, trip, line)
  if has_restarted(lines) { serves_a_restarted_fix(fixes, before, after, leader, line) }

  // If another fix had the leader's last step to come, the leader would be following it.
  if line.step.is_shareable
      and line.step.kind != :restart_now
      and after[leader] == fixes[leader].size {
    prove identical(fixes[leader][before[leader]..], [line.step])
    prove every fix in 0..fixes.size {
      if before[fix] < fixes[fix].size { not fixes[fix][before[fix] + 1..].has(line.step) }
    } by {
      one_step_can_ride(line.step, fixes[fix][before[fix]..])
    }
  }

  prove was_due(fixes, lines + trip, line)

  if has_restarted(lines) or line.step.kind == :restart_later {
    prove every fix in 0..fixes.size { is_closing(fixes, after, fix) } by {
      stays_closing(fixes, before, after, line, fix)
    }
  }
}

// At the end, what a fix had left at each line is just its steps in the lines from there on.
proof fn schedule_keeps_rules(fixes: [List<Step>], done: [Size], lines: [Line]) {
  require is_progress(fixes, done), is_on_schedule(fixes, done, lines)
  require every fix in 0..fixes.size { steps_of(lines, fix) == fixes[fix] }
  require every line in lines {
    if line.serves.is_empty() { not line.step.is_shareable }
  }

  claim merges_where_fixes_meet(lines, fixes.size)
  claim merges_last_steps(lines, fixes.size)
  claim gathers_restarts(lines)
  claim restarts_promptly(lines, fixes.size)

  unfold is_on_schedule(fixes, done, lines)
  prove every at, line in lines {
    every fix in 0..fixes.size {
      taken = steps_of(lines[..at], fix).size
      taken_after = taken + if line.serves.has(fix) { 1 } else { 0 }
      taken_after <= fixes[fix].size
        and steps_of(lines[at..], fix) == fixes[fix][taken..]
        and steps_of(lines[at + 1..], fix) == fixes[fix][taken_after..]
    }
  }
}
