// The ticket as a whole: New reply and its Undo.
import test_tabs { css, open_tab }

with test_tabs

test "starting a new reply can be undone" {
  tab = open_tab("/")
  tab.click("New reply")
  expect tab.value("Name") == "" and tab.is_disabled("New reply")
  tab.click("Undo")
  expect tab.value("Name") == "Maya" and tab.count(css(".step")) == 15
}

test "undoing a new reply asks before it replaces what has been entered since" {
  tab = open_tab("/")
  tab.click("New reply")
  tab.type("Closing note", "A note for Ines.")
  tab.click("Undo")
  expect tab.value("Closing note") == "A note for Ines."
  tab.click("Replace")
  expect tab.value("Name") == "Maya" and tab.value("Closing note") == ""
}
