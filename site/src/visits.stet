// A visit is a run of one fix's steps on one screen, such as "change this" and "click Save". If
// she's taken off the screen in the middle of one, what she has opened or typed there is lost.
import ./screens { Screen }
import ./steps { Step }

// The screen that she has to stay on once a fix has taken `done` steps, if it's in mid-visit.
pub fn held_screen(steps: [Step], done: Size) -> Screen? {
  proved require done <= steps.size
  claim every before in 0..done {
    every after in done..steps.size {
      if is_one_visit(steps, before, after) { result == steps[after].screen }
    }
  }

  claim result is none or any before in 0..done {
    any after in done..steps.size { is_one_visit(steps, before, after) }
  }

  previous = steps[try steps[..done].find_last_where(step => not is_aside(step))]
  next = steps[done + (try steps[done..].find_where(step => not is_aside(step)))]
  screen = try next.screen
  if next.kind != :restart_later and (previous.leads_to else previous.screen) == screen {
    screen
  } else {
    none
  }
}

// A step such as "note the old value" can be done in mid-visit, wherever that is.
fn is_aside(step: Step) -> Bool {
  step.screen is none and step.leads_to is none and step.kind != :restart_later
}

// The step at `after` asks for the screen that the one at `before` left her on. Any steps between
// them work from anywhere. A restart that can wait ends a visit, since it may be put off.
spec fn is_one_visit(steps: [Step], before: Int, after: Int) -> Bool {
  0 <= before < after < steps.size
    and steps[after].screen is not none
    and steps[after].screen == (steps[before].leads_to else steps[before].screen)
    and (every at in before + 1..after { steps[at].screen is none and steps[at].leads_to is none })
    and every at in before + 1..=after { steps[at].kind != :restart_later }
}
