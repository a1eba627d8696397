// Lemmas about one turn of `assemble`, which adds a trip and then a line of work.
part of procedure

proof fn steps_after_turn(lines: [Line], trip: [Line], line: Line) {
  require every hop in trip { hop.serves.is_empty() }
  claim every fix: Size {
    steps_of(lines + trip + [line], fix)
      == steps_of(lines, fix) + if line.serves.has(fix) { [line.step] } else { [] }
  } by {
    filter_none(trip, hop => hop.serves.has(fix))
  }
}

proof fn trips_after_turn(lines: [Line], trip: [Line], line: Line, panel: Panel) {
  require navigates_only_as_needed(lines, panel)
  require every hop in trip { hop.serves.is_empty() }
  require not line.serves.is_empty()
  require trip.is_empty()
    or (line.step.screen == line.begins_on
      and not is_within(panel, trip[0].begins_on, line.begins_on, trip.size - 1))
  claim navigates_only_as_needed(lines + trip + [line], panel)

  after = lines + trip + [line]
  unfold navigates_only_as_needed(lines, panel)
  unfold navigates_only_as_needed(after, panel)
  prove every end in 0..after.size {
    every start in 0..end {
      if is_trip(after, start, end) {
        if end < lines.size {
          is_trip(lines, start, end)
        } else {
          start == lines.size and end == after.size - 1
        }
      }
    }
  }
}

spec fn steps_left(fixes: [List<Step>], done: [Size]) -> Int {
  opaque

  claim result >= 0

  if fixes.is_empty() or done.is_empty() { return 0 }
  max(fixes[0].size - done[0], 0) + steps_left(fixes[1..], done[1..])
}

proof fn fewer_steps_left(fixes: [List<Step>], before: [Size], after: [Size], leader: Int) {
  require before.size == fixes.size, after.size == fixes.size
  require every fix in 0..fixes.size { before[fix] <= after[fix] <= fixes[fix].size }
  claim steps_left(fixes, after) <= steps_left(fixes, before)
  claim if 0 <= leader < fixes.size and before[leader] < after[leader] {
    steps_left(fixes, after) < steps_left(fixes, before)
  }

  if not fixes.is_empty() {
    fewer_steps_left(fixes[1..], before[1..], after[1..], leader - 1)
  }
}
