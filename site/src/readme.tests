// The README's examples run as they're shown.
import test_tabs { css, open_tab }
import ./helpers { certificate, copied_reply, import_file, memory, new_reply, uploads }

with test_tabs

const readme: [u8] = embed "../../README.md"

// The block of code that's marked with this language.
fn example(language: Str) -> Text {
  text = readme.utf8_lossy()
  rest = text.cut_text("```{language}\n").1 else panic("the README has no such example")
  rest.cut_text("```").0
}

test "following the README's steps copies its letter" {
  tab = open_tab("/")
  tab.click("New reply")
  tab.type("Name", "Ana")
  tab.type("Domain", "ana.example")
  for label in ["Business", "Plesk", "Add {memory}", "Add {uploads}"] { tab.click(label) }
  expect copied_reply(tab) == example("text")
}

test "the README's library file imports" {
  tab = new_reply([])
  import_file(tab, example("json"))
  tab.click("Add Force HTTPS")
  expect tab.texts(css(".contents b")) == [certificate, "Force HTTPS"]
}
