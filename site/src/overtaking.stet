// One fix can turn a switch such as Safe mode off while another still needs it on. Nothing marks a
// step as a switch, so that's recognized by its words and its screen.
import ./procedure { Line, steps_of }
import ./reply { Reply }
import ./steps { Step }

// The fix has begun, and the line at `at` does one of its remaining steps, but not its next, for
// other fixes alone. Restarts and steps that work from any screen overtake nothing.
pub spec fn overtakes(lines: [Line], at: Int, fix: Size) -> Bool {
  require 0 <= at < lines.size

  Line { step, serves, .. } = lines[at]
  remaining = steps_of(lines[at..], fix)
  not steps_of(lines[..at], fix).is_empty()
    and not serves.is_empty()
    and not serves.has(fix)
    and step.kind == :ordinary
    and step.screen is not none
    and (any own in remaining { own.text == step.text and own.screen == step.screen })
    and not (remaining[0].text == step.text and remaining[0].screen == step.screen)
}

pub spec fn has_overtaken_fix(reply: Reply) -> Bool {
  any fix in 0..reply.fixes.size {
    any at in 0..reply.lines.size { overtakes(reply.lines, at, fix) }
  }
}
