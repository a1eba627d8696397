// An agent works in two tabs at random, and declines every question about replacing her work.
import random
import test_tabs { BrowserTab, css, open_tab }
import ./helpers { rename_fix }

with test_tabs

fn decline(tab: BrowserTab) {
  if tab.is_visible("Replace") { tab.press("escape") }
}

test "what's entered for a customer lasts until it's typed over or a new reply is started" {
  set_time_limit(120s)
  tabs = [open_tab("/"), open_tab("/")]
  var dice = random.new(1)
  for move in 0..60 {
    tab = tabs[dice.below(2)]
    match dice.below(4) {
      0 => tab.type("Closing note", "Note {move}.")
      1 => if not tab.is_disabled("New reply") { tab.click("New reply") }
      else => {
        (note, was_blank) = (tab.value("Closing note"), tab.is_disabled("New reply"))
        tab.click(if tab.is_visible("Undo") { "Undo" } else { "Plain text" })
        decline(tab)
        expect was_blank or tabs.all(each_tab => each_tab.value("Closing note") == note)
      }
    }
  }
}

test "a fix's words are only replaced from an editor that has shown them" {
  set_time_limit(120s)
  tabs = [open_tab("/"), open_tab("/")]
  var dice = random.new(1), saved: Text = "Try your upload again."
  var shown: List<Text?> = [none, none]
  for move in 0..40 {
    at = dice.below(2)
    tab = tabs[at]
    if shown[at] is some(words) {
      tab.type("Step 5", "Words {move}.")
      tab.click("Save fix")
      decline(tab)
      if words == saved {
        saved = "Words {move}."
      } else {
        expect tab.texts(css(".instruction")).last() == saved
        expect tab.value("Step 5") == "Words {move}."
        tab.click("Cancel")
        tab.click("Discard")
      }

      shown[at] = none
    } else if dice.below(4) == 0 {
      tab.click("Restore stock")
      decline(tab)
    } else {
      tab.click("Edit Allow larger uploads")
      shown[at] = tab.value("Step 5")
    }

    expect tabs.all(each_tab => each_tab.texts(css(".instruction")).last() == saved)
  }
}

test "a tab whose save was refused still hears the other's, and doesn't erase it" {
  first = open_tab("/")
  second = open_tab("/")
  first.click("Edit Allow larger uploads")
  first.type("Title", "Allow big photos")
  first.set_storage_full(true)
  first.click("Save fix")
  first.set_storage_full(false)
  rename_fix(second, "Renew the SSL certificate", to: "Renew it")
  expect first.texts(css(".chosen b"))[1..3] == ["Allow larger uploads", "Renew it"]
  first.click("Save fix")
  expect second.texts(css(".chosen b"))[1..3] == ["Allow big photos", "Renew it"]
}
