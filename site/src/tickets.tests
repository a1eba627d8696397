test "moving a fix doesn't change the title that it was added under" {
  var ticket = Ticket { fix_ids: ["untitled"] }
  ticket.place("a", "First", none)
  ticket.place("a", "Second", "untitled")
  ticket.place("untitled", "Third", none)
  expect ticket.entries_from([]).map(entry => entry.title) == ["First", "A fix"]
}

test "a reorder skips a fix that has been removed since" {
  var ticket = Ticket { fix_ids: ["a", "gone", "b", "c"] }
  ticket.reorder(["c", "removed", "a", "b"])
  expect ticket.fix_ids == ["c", "gone", "a", "b"]
}
