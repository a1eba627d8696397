// The table of distances isn't proved by how it's made. The build checks every entry of it, and
// the proofs start from that check.
part of routes

fn is_distance_right(panel: Panel, from: Screen, goal: Screen) -> Bool {
  remaining = distance(panel, from, goal)
  if from == goal { return remaining == 0 }
  remaining > 0
    and not has_door_within(panel, from, goal, remaining - 2)
    and (goal == :signed_out or has_door_within(panel, from, goal, remaining - 1))
}

fn has_door_within(panel: Panel, from: Screen, goal: Screen, most: Int) -> Bool {
  doors(panel).any(door => door.from.has(from) and distance(panel, door.to, goal) <= most)
}

fn holds_for_all_trips(holds: fn(Panel, Screen, Screen) -> Bool) -> Bool {
  Panel.all.all(panel => Screen.all.all(from => Screen.all.all(goal => holds(panel, from, goal))))
}

const is_table_right: Bool = holds_for_all_trips(is_distance_right)

proof fn holds_for_trip(
  holds: fn(Panel, Screen, Screen) -> Bool,
  panel: Panel,
  from: Screen,
  goal: Screen,
) {
  require holds_for_all_trips(holds)
  claim holds(panel, from, goal)

  prove Panel.all.has(panel) and Screen.all.has(from) and Screen.all.has(goal)
}

proof fn distance_is_right(panel: Panel, from: Screen, goal: Screen) {
  claim is_distance_right(panel, from, goal)

  prove is_table_right

  holds_for_trip(is_distance_right, panel, from, goal)
}

// No door gets more than one nearer to the goal, so fewer doors than the distance can't reach it.
proof fn distance_is_least(panel: Panel, from: Screen, goal: Screen, most_doors: Int) {
  require most_doors < distance(panel, from, goal)
  decreases max(most_doors + 1, 0)
  claim not is_within(panel, from, goal, most_doors)

  distance_is_right(panel, from, goal)
  if most_doors >= 0 {
    prove every door in doors(panel) {
      if door.from.has(from) { not is_within(panel, door.to, goal, most_doors - 1) }
    } by {
      distance_is_least(panel, door.to, goal, most_doors - 1)
    }
  }
}
