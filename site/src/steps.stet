import json { Json }
import ./screens { Screen }
import ./wording { tidy_lines }

pub table Kind  | label: Str {
  ordinary      | "Ordinary step"
  restart_now   | "Restart right away"
  restart_later | "Restart that can wait"
}

// One thing for the customer to do. No step signs her out.
pub data Step {
  text: Text,
  // Where she has to be, or none for a step such as "reload your site", which works from anywhere.
  screen: Screen?,
  // Where the step itself takes her, or none if she stays put.
  leads_to: Screen? = none,
  kind: Kind = :ordinary,
  is_shareable: Bool = false,
} where leads_to != :signed_out

pub Kind is Json
pub Step is Json

// Two steps are the same if they ask the same of her, though they may be written with other spacing
// or another way of staying put. Their plain forms are then equal, and only equal steps merge.
pub fn Step.plain(self) -> Step { Step { ..@with_plain_ending(), text: tidy_lines(@text) } }

// She stays put if the step works from any screen, or leads to the one where it begins.
pub fn Step.with_plain_ending(self) -> Step {
  if @screen is none or @leads_to == @screen { Step { ..self, leads_to: none } } else { self }
}
