// A visit is a run of one fix's steps on one screen, such as "change this" and "click Save". If
// she's taken off the screen in the middle of one, what she has opened or typed there is lost.
import ./screens { Screen }
import ./steps { Step }

// The screen that she has to stay on once a fix has taken `done` steps, if it's in mid-visit.
pub fn held_screen(steps: [Step], done: Size) -> Screen? {
  proved require done <= steps.size
  claim every screen: Screen { (result == screen) == is_visiting(steps, done, screen) }
  claim (result is not none) == is_mid_visit(steps, done)

  previous = steps[try steps[..done].find_last_where(step => not is_aside(step))]
  next = steps[done + (try steps[done..].find_where(step => not is_aside(step)))]
  screen = try next.screen
  if next.kind != :restart_later and (previous.leads_to else previous.screen) == screen {
    screen
  } else {
    none
  }
}

// It has made a change that needs a restart right away.
pub fn is_urgent(steps: [Step], done: Size) -> Bool {
  0 < done < steps.size and steps[done].kind == :restart_now
}

// A fix that's busy limits what the others may do before its next step.
pub fn is_busy(steps: [Step], done: Size) -> Bool {
  done < steps.size and (is_urgent(steps, done) or held_screen(steps, done) is not none)
}

// Whether its next step would make a fix busy, when it isn't yet.
pub fn gets_busy(steps: [Step], done: Size) -> Bool {
  claim result == (done < steps.size and is_tied_by_next(steps, done))

  done < steps.size and not is_busy(steps, done) and is_busy(steps, done + 1)
}

// Whether each step that a fix has left can be done at any time after the one before.
pub fn is_loose(steps: [Step], done: Size) -> Bool {
  claim result == every at in done..steps.size { not is_busy(steps, at) }

  for at in done..steps.size {
    if is_busy(steps, at) { return false }
  }

  true
}

// A step such as "note the old value" can be done in mid-visit, wherever that is.
fn is_aside(step: Step) -> Bool {
  step.screen is none and step.leads_to is none and step.kind != :restart_later
}

// The rest of this file defines the words that the claims use.

// A fix that has taken `done` steps has begun a visit to this screen, and hasn't finished it.
pub spec fn is_visiting(steps: [Step], done: Int, screen: Screen) -> Bool {
  opaque

  any before in 0..done {
    any after in done..steps.size {
      is_one_visit(steps, before, after) and steps[after].screen == screen
    }
  }
}

pub spec fn is_mid_visit(steps: [Step], done: Int) -> Bool {
  opaque

  any screen: Screen { is_visiting(steps, done, screen) }
}

// Its next step begins a visit or calls for a restart right away, and isn't already part of either.
pub spec fn is_tied_by_next(steps: [Step], done: Int) -> Bool {
  opaque

  not is_mid_visit(steps, done)
    and not (done > 0 and steps.get(done)?.kind == :restart_now)
    and (is_mid_visit(steps, done + 1) or steps.get(done + 1)?.kind == :restart_now)
}

// The step at `after` asks for the screen that the one at `before` left her on. Any steps between
// them work from anywhere. A restart that can wait ends a visit, since it may be put off.
spec fn is_one_visit(steps: [Step], before: Int, after: Int) -> Bool {
  0 <= before < after < steps.size
    and steps[after].screen is not none
    and steps[after].screen == (steps[before].leads_to else steps[before].screen)
    and (every at in before + 1..after { steps[at].screen is none and steps[at].leads_to is none })
    and every at in before + 1..=after { steps[at].kind != :restart_later }
}
