fn titled(id: Str, title: Str) -> Fix { Fix { id, title, steps: [] } }

test "a changed fix keeps its place, and a deleted one goes alone" {
  var saved = Library([titled("a", "A"), titled("b", "B"), titled("c", "C")])
  saved.save(titled("a", "New A"))
  saved.delete("b")
  saved.delete("missing")
  expect saved.fixes.map(fix => fix.title) == ["New A", "C"]
}
