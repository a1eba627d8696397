import json { Json }
import ./screens { Screen }

pub table Kind  | label: Str {
  ordinary      | "Ordinary step"
  restart_now   | "Restart right away"
  restart_later | "Restart that can wait"
}

// One thing for the customer to do. No step signs her out.
pub data Step {
  text: Text,
  begins_on: Screen,
  ends_on: Screen,
  kind: Kind = :ordinary,
  is_shareable: Bool = false,
} where ends_on != :signed_out

pub Kind is Json
pub Step is Json
