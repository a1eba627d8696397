// Finds the shortest way from one screen to another.
import ./screens { Panel, Screen }
import ./site_map { Door, has_door, is_within, doors }

part proofs/routes

pub data Hop { text: Text, begins_on: Screen, ends_on: Screen } where ends_on != :signed_out

// No shortest route visits a screen twice, so none is this long.
const unreachable = Screen.all.size

// By panel, then goal, then starting screen. It's worked out when the page is built.
const distances = Panel.all.map(panel => Screen.all.map(goal => distances_to(panel, goal)))

fn distances_to(panel: Panel, goal: Screen) -> List<Int> {
  var found: List<Int> = List.filled(Screen.all.size, unreachable)
  found[Int(goal)] = 0
  for _ in Screen.all {
    for door in doors(panel) {
      for from in door.from {
        found[Int(from)] = min(found[Int(from)], found[Int(door.to)] + 1)
      }
    }
  }

  found
}

fn distance(panel: Panel, from: Screen, goal: Screen) -> Int {
  distances[Int(panel)][Int(goal)][Int(from)]
}

fn first_door(panel: Panel, from: Screen, goal: Screen) -> Door {
  proved require goal != :signed_out and goal != from
  claim never panics

  proof distance_is_right(panel, from, goal)
  remaining = distance(panel, from, goal)
  doors(panel)
      .first_where(door => door.from.has(from) and distance(panel, door.to, goal) < remaining)
    else panic("every screen but the signed-out one can be reached from every other")
}

// The hops that take a customer from `start` to `goal`.
pub fn route(panel: Panel, start: Screen, goal: Screen) -> List<Hop> {
  proved require goal != :signed_out or start == goal
  claim terminates
  claim never panics
  claim result.is_empty() == (start == goal)
  claim if start != goal {
    result[0].begins_on == start and result[result.size - 1].ends_on == goal
  }

  claim every i in 1..result.size { result[i].begins_on == result[i - 1].ends_on }
  claim every hop in result { has_door(panel, hop.begins_on, hop.ends_on, hop.text) }
  claim not is_within(panel, start, goal, result.size - 1)

  var hops = List<Hop>(), here = start
  while here != goal {
    invariant if hops.is_empty() { here == start } else { hops[0].begins_on == start }
    invariant hops.size + distance(panel, here, goal) <= distance(panel, start, goal)
    decreases distance(panel, here, goal)

    door = first_door(panel, here, goal)
    hops.push(Hop { text: door.text, begins_on: here, ends_on: door.to })
    here = door.to
  }

  proof distance_is_least(panel, start, goal, hops.size - 1)
  hops
}
