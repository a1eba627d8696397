test "moving a fix doesn't change the title that it was added under" {
  var ticket = Ticket { fix_ids: ["untitled"] }
  ticket.place("a", "First", none)
  ticket.place("a", "Second", "untitled")
  ticket.place("untitled", "Third", none)
  expect ticket.entries_from([]).map(entry => entry.title) == ["First", "A fix"]
}

test "a reorder skips a fix that has been removed since" {
  var ticket = Ticket { fix_ids: ["a", "gone", "b", "c"] }
  ticket.reorder(["c", "removed", "a", "b"])
  expect ticket.fix_ids == ["c", "gone", "a", "b"]
}

fn needing(id: Str, needs: List<Text>) -> Fix { Fix { id, title: "Fix {id}", needs, steps: [] } }

const linked: List<Fix> = [
  needing("a", []),
  needing("b", ["a"]),
  needing("c", []),
  needing("d", ["c", "gone", "b", "a", "c"]),
  Fix { ..needing("paid", ["b"]), plans: [:vps] },
  Fix { ..needing("e", ["paid"]), after: ["c"] },
]

fn after_choosing(id: Str, fix_ids: List<Text> = [], before: Str? = none) -> Text {
  var ticket = Ticket { fix_ids }
  ticket.choose(id, linked, before)
  ticket.fix_ids.join(" ")
}

test "a fix's needs go just before it, each after its own, and otherwise as listed" {
  expect after_choosing("d") == "c a b d"
  expect after_choosing("d", fix_ids: ["x", "y"], before: "y") == "x c a b d y"
}

test "a need that's on the ticket stays where it is, and what it lacks is added" {
  expect after_choosing("d", fix_ids: ["x", "b"], before: "x") == "c a d x b"
}

test "a fix brings nothing if it's only moved or isn't on her plan, nor what it only goes after" {
  expect after_choosing("d", fix_ids: ["d", "x"]) == "x d"
  expect after_choosing("paid") == "paid"
  expect after_choosing("e") == "paid e"
}

test "a fix that was brought along keeps its title if it leaves the library" {
  var ticket = Ticket {}
  ticket.choose("b", linked, none)
  expect ticket.entries_from([]).map(entry => entry.title) == ["Fix a", "Fix b"]
}
