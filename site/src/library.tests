import ./steps { Step }

fn titled(id: Str, title: Str) -> Fix { Fix { id, title, steps: [] } }

test "a changed fix keeps its place, and a deleted one goes alone" {
  var saved = Library([titled("a", "A"), titled("b", "B"), titled("c", "C")])
  saved.save(titled("a", "New A"))
  saved.delete("b")
  saved.delete("missing")
  expect saved.fixes.map(fix => fix.title) == ["New A", "C"]
}

test "only shareable steps are offered for reuse, once each" {
  own = SavedStep { step: Step { text: "Change it.", screen: :dns } }
  shared = SavedStep { step: Step { text: "Save it.", screen: :dns, is_shareable: true } }
  first = Fix { id: "a", title: "A", steps: [own, shared] }
  expect Library([first, Fix { ..first, id: "b" }]).shareable_steps() == [shared]
}

test "whatever is exported has only the fields that an import knows" (fixes: List<Fix>) {
  library = Library(fixes)
  expect json.decode_strict<Library>(json.encode(library)) == library
}

test "a link can be reversed by saving both fixes at once, but not one alone" {
  (a, b) = (titled("a", "A"), titled("b", "B"))
  var saved = Library([a, Fix { ..b, after: ["a"] }])
  expect saved.save_all([Fix { ..a, needs: ["b"] }], replacing: [a]) fails links.Loop { .. }
  saved.save_all([Fix { ..a, needs: ["b"] }, b], replacing: copy saved.fixes)
  expect saved.fixes == [Fix { ..a, needs: ["b"] }, b]
}
