// One fix can turn a switch such as Safe mode off while another still needs it on. Nothing marks a
// step as a switch, so that's recognized by its words and its screen.
import ./fixes { Fix }
import ./procedure { Line, steps_of }
import ./reply { Reply }

// A fix, and the number that she sees beside the first step that overtakes it.
pub data Overtaken { fix: Fix, number: Int }

pub fn overtaken_in(reply: Reply) -> List<Overtaken> {
  claim result.is_empty() == not has_overtaken_fix(reply)
  claim every position, fix in reply.fixes {
    every at in 0..reply.lines.size {
      if is_first_to_overtake(reply.lines, at, position) {
        result.has(Overtaken { fix, number: at + 1 })
      }
    }
  }

  claim every found in result {
    any position, fix in reply.fixes {
      found.fix == fix and is_first_to_overtake(reply.lines, found.number - 1, position)
    }
  }

  var found = List<Overtaken>()
  for position, fix in reply.fixes {
    if first_overtaking(reply.lines, position) is some(at) {
      found.push(Overtaken { fix, number: at + 1 })
    }
  }

  found
}

fn first_overtaking(lines: [Line], fix: Size) -> Size? {
  claim match result {
    some(at) => is_first_to_overtake(lines, at, fix)
    none => every at in 0..lines.size { not overtakes(lines, at, fix) }
  }

  steps = lines.filter(line => line.serves.has(fix)).map(line => line.step)
  var done: Size = 0
  for at, line in lines {
    invariant done == steps_of(lines[..at], fix).size

    prove steps == steps_of(lines[..at], fix) + steps_of(lines[at..], fix)
    if line.serves.has(fix) {
      done += 1
    } else if done > 0 and may_be_switch(line) {
      ahead = steps[done..].find_where(
        own => own.text == line.step.text and own.screen == line.step.screen
      )
      if ahead is some(skipped) and skipped > 0 { return at }
    }
  }

  none
}

fn may_be_switch(line: Line) -> Bool {
  not line.is_navigation() and line.step.kind == :ordinary and line.step.screen is not none
}

// The rest of this file defines the words that the claims use.

// The fix has begun, and the line at `at` does one of its remaining steps, but not its next, for
// other fixes alone. Restarts and steps that work from any screen overtake nothing.
spec fn overtakes(lines: [Line], at: Int, fix: Size) -> Bool {
  require 0 <= at < lines.size

  Line { step, serves, .. } = lines[at]
  remaining = steps_of(lines[at..], fix)
  not steps_of(lines[..at], fix).is_empty()
    and not serves.is_empty()
    and not serves.has(fix)
    and step.kind == :ordinary
    and step.screen is not none
    and (any own in remaining { own.text == step.text and own.screen == step.screen })
    and not (remaining[0].text == step.text and remaining[0].screen == step.screen)
}

spec fn is_first_to_overtake(lines: [Line], at: Int, fix: Size) -> Bool {
  0 <= at < lines.size
    and overtakes(lines, at, fix)
    and every earlier in 0..at { not overtakes(lines, earlier, fix) }
}

pub spec fn has_overtaken_fix(reply: Reply) -> Bool {
  any fix in 0..reply.fixes.size {
    any at in 0..reply.lines.size { overtakes(reply.lines, at, fix) }
  }
}
