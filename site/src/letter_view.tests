// The preview, and the notes and tracks in its margins.
import test_tabs { BrowserTab, css, open_tab }

with test_tabs

test "a restart that can't wait is marked, and isn't announced as saved for last" {
  tab = open_tab("/")
  tab.click("New reply")
  tab.click("Cloud VPS")
  tab.click("Add Repair the database")
  expect tab.texts(css(".step:has(.badge.warning) .instruction"))
    == ["Click “Restart” beside the database, to unlock its tables."]
  expect tab.count(css("article h3")) == 0
}

// The numbers of the steps that have this in their margin.
fn steps_with(tab: BrowserTab, selector: Str) -> List<Int> {
  numbers = List.filled_by(tab.count(css(".step")), at => at + 1)
  numbers.filter(number => tab.count(css("ol > li:nth-child({number}) .step {selector}")) > 0)
}

test "each fix's track stops at its steps, and is bridged to those that share them" {
  tab = open_tab("/")
  expect steps_with(tab, ".color-0.shape-stop") == [4, 5, 7, 12]
  expect steps_with(tab, ".color-0.shape-terminus") == [14]
  expect steps_with(tab, ".color-0.shape-blank") == [15]
  expect steps_with(tab, ".color-1.shape-stop") == [4, 6, 7, 12]
  expect steps_with(tab, ".color-1.shape-terminus") == [15]
  expect steps_with(tab, ".color-2.shape-stop") == [9, 13]
  expect steps_with(tab, ".color-0 .bridge") == [4, 7, 12, 14]
  expect steps_with(tab, ".color-1 .bridge") == [14]
  expect steps_with(tab, ".color-2 .bridge") == []
  expect tab.texts(css(".contents li:has(.color-1.shape-origin) b")) == ["Allow larger uploads"]
  expect tab.texts(css(".chosen:has(.color-1) b")) == ["Allow larger uploads"]
}

test "a track that has ended isn't drawn beside the restarts' heading" {
  tab = open_tab("/")
  tab.click("Add Make the www address work")
  expect tab.count(css(".line:has(h3) .shape-passing")) == 3
  expect tab.count(css(".line:has(h3) .color-3.shape-blank")) == 1
}

test "pointing at a chosen fix picks out its steps" {
  tab = open_tab("/")
  tab.hover(css(".chosen b", text: "Renew the SSL certificate"))
  expect tab.texts(css(".step:not(.dimmed) .count")) == ["9.", "13.", "14."]
  tab.hover("Copy reply")
  expect tab.count(css(".dimmed")) == 0
}
