fn stops(panel: Panel, start: Screen, goal: Screen) -> List<Screen> {
  route(panel, start, goal).map(hop => hop.ends_on)
}

// Counts how often the set of reached screens has to grow before it holds the goal.
fn fewest_doors(panel: Panel, start: Screen, goal: Screen) -> Int? {
  var reached: List<Screen> = [start]
  for count in 0..Screen.all.size {
    if reached.has(goal) { return count }
    reached =
      doors(panel).filter(door => door.from.any(from => reached.has(from))).map(door => door.to)
  }

  none
}

test "the same trip differs from panel to panel" {
  expect stops(:cpanel, :dns, :spam) == [:home, :spam]
  expect stops(:plesk, :dns, :spam) == [:mailboxes, :mailbox, :spam]
  expect stops(:direct_admin, :dns, :spam) == [:spam]
}

test "a route is worded for its panel" {
  expect route(:plesk, :signed_out, :files).map(hop => hop.text) == [
    "Sign in to your client area.",
    "Click “Open Plesk”. It opens in a new tab.",
    "Click “Files” in the sidebar.",
  ]
}

test "no panel's doors name another panel" {
  for panel in Panel.all {
    named = Panel.all.filter(other => doors(panel).any(door => door.text.contains(other.label)))
    expect named == [panel]
  }
}

test "every route takes the panel's doors, and no other is shorter" {
  for panel in Panel.all {
    for start in Screen.all {
      for goal in Screen.all.filter(screen => screen != :signed_out) {
        hops = route(panel, start, goal)
        expect fewest_doors(panel, start, goal) == hops.size
        for hop in hops {
          expect doors(panel).any(door => {
            door.from.has(hop.begins_on) and door.to == hop.ends_on and door.text == hop.text
          })
        }
      }
    }
  }
}
