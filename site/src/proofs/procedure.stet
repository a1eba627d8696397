// Lemmas about one turn of `assemble`, which adds a trip and then a line of work.
part of procedure

proof fn steps_after_turn(lines: [Line], trip: [Line], line: Line, fix: Size) {
  require every hop in trip { hop.serves.is_empty() }
  claim steps_of(lines + trip + [line], fix)
    == steps_of(lines, fix) + if line.serves.has(fix) { [line.step] } else { [] }

  filter_none(trip, hop => hop.serves.has(fix))
}
