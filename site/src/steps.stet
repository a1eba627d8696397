import json { Json }
import ./screens { Screen }

pub table Kind  | label: Str {
  ordinary      | "Ordinary step"
  restart_now   | "Restart right away"
  restart_later | "Restart that can wait"
}

// One thing for the customer to do. No step signs her out.
pub data Step {
  text: Text,
  // Where she has to be, or none for a step such as "reload your site", which works from anywhere.
  screen: Screen?,
  // Where the step itself takes her, or none if she stays put.
  leads_to: Screen? = none,
  kind: Kind = :ordinary,
  is_shareable: Bool = false,
} where leads_to != :signed_out

pub Kind is Json
pub Step is Json

// A file may say that a step leads to the screen where it begins, which is to stay put.
pub fn Step.simplified(self) -> Step {
  if @leads_to == @screen { Step { ..self, leads_to: none } } else { self }
}
