// Import, Export and Restore stock. Their question in two tabs is in two_tabs.tests.
import test_tabs { css, open_tab }
import ./helpers { delete_fix, import_file, rename_fix }

with test_tabs

test "an exported library can be imported by a colleague" {
  mine = open_tab("/")
  rename_fix(mine, "Clear a 500 error", to: "Mend a 500")
  mine.click("Export")
  theirs = open_tab("/", browser: "colleague")
  import_file(theirs, mine.downloads()[0].body)
  expect theirs.is_visible("Replace your version of 1 fix?")
  theirs.click("Replace")
  expect theirs.is_visible("Add Mend a 500") and theirs.count(css(".offered")) == 12
}

test "a file that's wrong in any way changes nothing" {
  tab = open_tab("/")
  import_file(tab, "Dear Sir")
  expect tab.is_visible("Nothing was imported. That file isn’t a fix library.")
  import_file(tab, `{"fixes": [{"id": "a", "title": "Empty", "steps": []}]}`)
  expect tab.is_visible("Nothing was imported. “Empty” is incomplete. Add at least one step.")
  import_file(
    tab,
    `{"fixes": [{"id": "a", "title": "A", "steps": [{"step": {"text": "Go.", "screen": "signed_out"}}]}]}`,
  )
  expect tab.count(css(".offered")) == 12
}

test "a file is refused if two fixes share an id, or if it has a null for a list" {
  tab = open_tab("/")
  fix = `{"id":"a","title":"A","steps":[{"step":{"text":"Sit."}}]}`
  import_file(tab, `{"fixes":[FIX,FIX]}`.replace("FIX", fix))
  expect tab.is_visible("Nothing was imported. That file isn’t a fix library.")
  expect tab.count(css(".offered")) == 12
  import_file(tab, `{"fixes":[FIX]}`.replace("FIX", fix.replace(`"steps"`, `"plans":null,"steps"`)))
  expect tab.is_visible("Nothing was imported. There’s a mistake at “fixes[0].plans”: is null")
  expect tab.count(css(".offered")) == 12
}

test "restoring the stock fixes asks first, and keeps the agent's own" {
  tab = open_tab("/")
  import_file(
    tab,
    `{"fixes": [{"id": "a", "title": "Wait", "steps": [{"step": {"text": "Wait."}}]}]}`,
  )
  rename_fix(tab, "Clear a 500 error", to: "Mend a 500")
  tab.click("Restore stock")
  tab.click("Cancel")
  expect tab.is_visible("Add Mend a 500")
  tab.click("Restore stock")
  tab.click("Replace")
  expect tab.is_visible("Add Clear a 500 error") and tab.is_visible("Add Wait")
  tab.click("Restore stock")
  expect tab.is_visible("You already have all of those fixes.")
}

test "a deleted fix is restored to the library, and not to the reply" {
  tab = open_tab("/")
  delete_fix(tab, "Allow larger uploads")
  tab.click("Restore stock")
  expect tab.is_visible("Add Allow larger uploads") and tab.count(css(".chosen")) == 3
}

test "a file with a misspelled field is refused, and the field is named" {
  tab = open_tab("/")
  tab.click("New reply")
  file = `{"fixes":[{"id":"a","title":"Wait","plans":["vps"],"steps":[{"step":{"text":"Wait."}}]}]}`
  import_file(tab, file.replace("plans", "plan"))
  expect not tab.is_visible("Add Wait") and tab.has_text(css(".toasts"), "“fixes[0].plan”")
  import_file(tab, file.replace(`"text"`, `"shareable":true,"text"`))
  expect not tab.is_visible("Add Wait")
  expect tab.has_text(css(".toasts"), "“fixes[0].steps[0].step.shareable”")
  import_file(tab, file)
  tab.click("Add Wait")
  expect tab.is_visible("Left out. It needs Cloud VPS.")
}

test "an unknown field at any depth keeps the file's other fixes out too" {
  tab = open_tab("/")
  sound = `{"id":"a","title":"Sound","steps":[{"step":{"text":"Sit."}}]}`
  file = `{<1>"fixes":[SOUND,{<2>"id":"b","title":"B","steps":[{<3>"step":{<4>"text":"Go."}}]}]}`
  for depth in 1..=4 {
    var text = file.replace("SOUND", sound).replace("<{depth}>", "\"odd_{depth}\":null,")
    for other in 1..=4 { text = text.replace("<{other}>", "") }
    import_file(tab, text)
    expect tab.count(css(".offered")) == 12 and tab.has_text(css(".toasts"), "odd_{depth}")
  }
}
