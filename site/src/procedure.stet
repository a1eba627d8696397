// Merges several fixes into one procedure. Here a fix is just a list of steps, known by its
// position.
import ./batch { Batch, Progress, waits_only_end }
import ./routes { route }
import ./schedule { can_ride, has_reached_restart, is_closing, may_lead, rides }
import ./screens { Panel, Screen }
import ./site_map { has_door, is_within }
import ./steps { Step }
import ./turns { Turn, is_fair, is_turn, turns_for }
import ./visits { held_screen, is_loose, is_mid_visit, is_tied_by_next, is_visiting }
import ./waits { Wait, is_due_before }

part proofs/procedure

// A numbered step, and the fixes that it's done for. Navigation serves none.
pub data Line { step: Step, begins_on: Screen, serves: List<Size> = [] }

pub fn Line.ends_on(self) -> Screen { @step.leads_to else @begins_on }

pub fn Line.is_navigation(self) -> Bool { @serves.is_empty() }

pub fn Line.is_merged(self) -> Bool { @serves.size > 1 }

// A customer starts out signed out.
spec fn screen_after(lines: [Line]) -> Screen {
  if lines.is_empty() { :signed_out } else { lines[lines.size - 1].ends_on() }
}

spec fn has_restarted(lines: [Line]) -> Bool { lines.any(line => line.step.kind == :restart_later) }

// Every step begins on the screen where the previous one ended.
pub spec fn is_continuous(lines: [Line]) -> Bool {
  every i in 0..lines.size {
    lines[i].begins_on == if i == 0 { Screen.signed_out } else { lines[i - 1].ends_on() }
  }
}

pub spec fn is_on_its_screens(lines: [Line]) -> Bool {
  every line in lines {
    line.step.screen is none or line.step.screen == line.begins_on
  }
}

// A line that serves no fix takes a door of this panel, in that door's words, and nothing more.
pub spec fn navigates_by_doors(lines: [Line], panel: Panel) -> Bool {
  every line in lines {
    if line.serves.is_empty() {
      has_door(panel, line.begins_on, line.ends_on(), line.step.text)
        and line.step.kind == :ordinary
        and not line.step.is_shareable
    }
  }
}

// The lines from `start` up to `end` are all the navigation that leads to the work at `end`.
spec fn is_trip(lines: [Line], start: Int, end: Int) -> Bool {
  0 <= start < end < lines.size
    and (start == 0 or not lines[start - 1].serves.is_empty())
    and (every at in start..end { lines[at].serves.is_empty() })
    and not lines[end].serves.is_empty()
}

// She's only sent somewhere for a step that asks for that screen, and no way there is shorter.
pub spec fn navigates_only_as_needed(lines: [Line], panel: Panel) -> Bool {
  opaque
  (lines.is_empty() or not lines[lines.size - 1].serves.is_empty()) and every end in 0..lines.size {
    every start in 0..end {
      if is_trip(lines, start, end) {
        lines[end].step.screen == lines[end].begins_on
          and not is_within(panel, lines[start].begins_on, lines[end].begins_on, end - start - 1)
      }
    }
  }
}

pub spec fn merges_only_shareable(lines: [Line]) -> Bool {
  every line in lines { line.serves.size <= 1 or line.step.is_shareable }
}

pub spec fn serves_only(lines: [Line], fix_count: Int) -> Bool {
  every line in lines {
    every fix in line.serves { fix < fix_count }
  }
}

// What a customer would do if she followed just one fix's lines.
pub spec fn steps_of(lines: [Line], fix: Size) -> [Step] {
  lines.filter(line => line.serves.has(fix)).map(line => line.step)
}

// While a fix is in the middle of its work on a screen, she stays there.
pub spec fn finishes_visits(lines: [Line], fix_count: Size) -> Bool {
  opaque

  every at, line in lines {
    every fix in 0..fix_count {
      every screen: Screen {
        if is_visiting(steps_of(lines, fix), steps_of(lines[..at], fix).size, screen) {
          line.begins_on == screen and not line.serves.is_empty()
        }
      }
    }
  }
}

// Once a step has been done for `then`, none is done for `first`, unless either step is a shareable
// one that both have, or `first` has come to a restart that can wait.
pub spec fn keeps_order(lines: [Line], first: Size, then: Size) -> Bool {
  opaque

  every later in 0..lines.size {
    every earlier in 0..=later {
      if lines[earlier].serves.has(then) and lines[later].serves.has(first) {
        is_shared_with(lines, first, lines[earlier].step)
          or is_shared_with(lines, then, lines[later].step)
          or steps_of(lines[..later + 1], first).any(step => step.kind == :restart_later)
      }
    }
  }
}

spec fn is_shared_with(lines: [Line], fix: Size, step: Step) -> Bool {
  step.is_shareable and steps_of(lines, fix).has(step)
}

// Whether, as the line at `at` begins, the first fix of this wait is holding the other back.
spec fn is_pending_at(lines: [Line], wait: Wait, at: Int) -> Bool {
  require 0 <= at <= lines.size

  taken = steps_of(lines[..at], wait.first).size
  is_due_before(steps_of(lines, wait.first), taken, steps_of(lines, wait.then))
}

// A shareable step is done for every fix that has it next, unless it would begin that fix's visit,
// call for its restart that can't wait, or put it ahead of a fix that it goes after.
pub spec fn merges_where_fixes_meet(lines: [Line], fix_count: Size, waits: [Wait]) -> Bool {
  opaque

  every at, line in lines {
    every fix in 0..fix_count {
      if line.step.is_shareable and steps_of(lines[at..], fix).first() == line.step {
        line.serves.has(fix)
          or is_tied_by_next(steps_of(lines, fix), steps_of(lines[..at], fix).size)
          or any wait in waits {
            wait.then == fix
              and is_pending_at(lines, wait, at)
              and not is_shared_with(lines, wait.first, line.step)
          }
      }
    }
  }
}

// A shareable step isn't done while a fix still has it to come, unless it's a restart that can't
// wait, or a fix needs it in order to go on, to finish a visit, or to let one that goes after it
// begin.
pub spec fn merges_last_steps(lines: [Line], fix_count: Size, waits: [Wait]) -> Bool {
  opaque

  every at, line in lines {
    every other in 0..fix_count {
      if line.step.is_shareable and steps_of(lines[at + 1..], other).has(line.step) {
        line.step.kind == :restart_now or any fix in line.serves {
          not steps_of(lines[at + 1..], fix).is_empty()
            or is_mid_visit(steps_of(lines, fix), steps_of(lines[..at], fix).size)
            or any wait in waits { wait.first == fix and is_pending_at(lines, wait, at) }
        }
      }
    }
  }
}

// From the first restart that can wait, each step is such a restart, or one of the fixes that it
// serves has it after one.
pub spec fn gathers_restarts(lines: [Line]) -> Bool {
  opaque

  every at, line in lines {
    if lines[..at].any(above => above.step.kind == :restart_later) and not line.serves.is_empty() {
      any fix in line.serves {
        steps_of(lines[..at + 1], fix).any(step => step.kind == :restart_later)
      }
    }
  }
}

// Once a fix has begun and its next step is a restart that can't wait, no other kind of work is
// done.
pub spec fn restarts_promptly(lines: [Line], fix_count: Size) -> Bool {
  opaque

  every at, line in lines {
    every fix in 0..fix_count {
      if not steps_of(lines[..at], fix).is_empty()
          and steps_of(lines[at..], fix).first()?.kind == :restart_now {
        line.serves.is_empty() or line.step.kind == :restart_now
      }
    }
  }
}

pub proof fn is_among_steps_of(lines: [Line], at: Int, fix: Size) {
  require 0 <= at < lines.size, lines[at].serves.has(fix)
  claim steps_of(lines, fix).has(lines[at].step)
}

pub fn assemble(batch: Batch, panel: Panel) -> List<Line> {
  proved require every steps in batch.fixes {
    every step in steps { step.screen != :signed_out }
  }

  claim every fix in 0..batch.fixes.size { steps_of(result, fix) == batch.fixes[fix] }
  claim every wait in batch.waits { keeps_order(result, wait.first, wait.then) }
  claim merges_only_shareable(result)
  claim merges_where_fixes_meet(result, batch.fixes.size, batch.waits)
  claim merges_last_steps(result, batch.fixes.size, batch.waits)
  claim is_continuous(result) and is_on_its_screens(result)
  claim finishes_visits(result, batch.fixes.size)
  claim serves_only(result, batch.fixes.size)
  claim navigates_by_doors(result, panel) and navigates_only_as_needed(result, panel)
  claim gathers_restarts(result) and restarts_promptly(result, batch.fixes.size)

  turns = turns_for(batch)
  var lines = List<Line>()
  spec start = batch.start()
  for at, turn in turns {
    invariant is_on_its_screens(lines)
    invariant navigates_by_doors(lines, panel) and navigates_only_as_needed(lines, panel)
    invariant has_come_to(batch, if at == 0 { start } else { turns[at - 1].to }, lines)

    line = Line { step: turn.step, begins_on: turn.begins_on(), serves: turn.serves }
    trip = navigation(panel, turn.from.here, line.begins_on)
    proof {
      schedule_after_turn(batch, turn, lines, trip, line)
      trips_after_turn(lines, trip, line, panel)
    }

    lines += trip
    lines.push(line)
  }

  proof schedule_keeps_rules(batch, turns.last()?.to else start, lines)
  lines
}

fn navigation(panel: Panel, start: Screen, goal: Screen) -> List<Line> {
  proved require goal != :signed_out or start == goal
  claim every line in result { line.serves.is_empty() }
  claim navigates_by_doors(result, panel)
  claim result.is_empty() == (start == goal) and not is_within(panel, start, goal, result.size - 1)

  route(panel, start, goal).map(hop => Line {
    step: Step { text: hop.text, screen: hop.begins_on, leads_to: hop.ends_on },
    begins_on: hop.begins_on,
  })
}
