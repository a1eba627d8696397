// The ticket as a whole: New reply, its Undo, and the signature that outlasts it.
import test_tabs { css, open_tab }
import ./helpers { copied_reply }
import ./letter { steps_read }

with test_tabs

test "starting a new reply can be undone" {
  tab = open_tab("/")
  tab.click("New reply")
  expect tab.value("Name") == "" and tab.is_disabled("New reply")
  tab.click("Undo")
  expect tab.value("Name") == "Maya" and tab.count(css(".step")) == 15
}

test "undoing a new reply asks before it replaces what has been entered since" {
  tab = open_tab("/")
  tab.click("New reply")
  tab.type("Closing note", "A note for Ines.")
  tab.click("Undo")
  expect tab.value("Closing note") == "A note for Ines."
  tab.click("Replace")
  expect tab.value("Name") == "Maya" and tab.value("Closing note") == ""
}

test "the signature outlasts New reply and a reload, and the closing note doesn't" {
  tab = open_tab("/")
  tab.type("Signature", "Sam")
  tab.type("Closing note", "Sorry.")
  tab.click("New reply")
  tab.reload()
  expect tab.value("Signature") == "Sam" and tab.value("Closing note") == ""
  expect tab.is_disabled("New reply")

  tab.click("Add Make the www address work")
  copied = copied_reply(tab)
  expect copied.starts_with("Hello,\n") and copied.ends_with("\nSam\n")
  expect steps_read(copied).size == 5
  tab.type("Signature", "")
  expect copied_reply(tab).ends_with("I’ll take it from there.\n")
}
