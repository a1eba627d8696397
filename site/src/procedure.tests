fn own(text: Str, screen: Screen = :account) -> Step {
  Step { text, begins_on: screen, ends_on: screen }
}

fn shared(text: Str) -> Step { Step { ..own(text), is_shareable: true } }

// The procedure without its navigation.
fn outline(fixes: [List<Step>]) -> Text {
  assemble(fixes, :cpanel)
    .filter(line => not line.is_navigation())
    .map(line => line.step.text)
    .join(" ")
}

test "no fixes make no steps, not even a sign-in" {
  expect assemble([], :cpanel).is_empty()
  expect assemble([[], []], :cpanel).is_empty()
}

test "a shareable step is done once for the fixes that have it" {
  fixes: List<List<Step>> = [[shared("backup"), own("a")], [own("b")], [shared("backup"), own("c")]]
  expect outline(fixes) == "backup a b c"
  expect assemble(fixes, :cpanel)[1].serves == [0, 2]
}

test "equal steps stay apart unless both are shareable" {
  expect outline([[own("save")], [own("save")]]) == "save save"
  expect outline([[shared("save")], [own("save")]]) == "save save"
}

test "a fix that repeats a shareable step still does it twice" {
  expect outline([[shared("purge"), shared("purge")], [shared("purge")]]) == "purge purge"
}

test "navigation starts from where the last step ended" {
  apply = Step { text: "apply", begins_on: :php, ends_on: :home }
  lines = assemble([[apply], [own("a", screen: :dns), own("b", screen: :dns)]], :cpanel)
  expect lines.map(line => line.step.ends_on) == [:account, :home, :php, :home, :dns, :dns, :dns]
}
