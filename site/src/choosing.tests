// Putting fixes on the ticket, and flagging those that are left out.
import json
import random
import test_tabs { css, open_tab, wait }
import ./helpers { copied_reply, delete_fix, rename_fix, write_fix }
import ./library { Library }
import ./stock { stock_fixes }

with test_tabs

test "a fix that isn't on her plan is flagged and kept out, until the plan changes" {
  tab = open_tab("/")
  expect tab.texts(css(".chosen small"))
    == ["5 steps", "5 steps", "3 steps", "Left out. It needs Cloud VPS."]
  expect not copied_reply(tab).contains("Redis")
  expect not tab.has_text(css("article"), "Redis")

  tab.click("Cloud VPS")
  expect tab.count(css(".flagged")) == 0
  expect copied_reply(tab).contains("Redis")
  expect tab.has_text(css("article"), "Redis")
}

test "there's nothing to copy while every chosen fix is left out" {
  tab = open_tab("/")
  tab.click("New reply")
  expect tab.is_visible("Nothing to send yet") and tab.is_disabled("Copy reply")
  tab.click("Add Purge the CDN cache")
  expect tab.is_visible("Left out. It needs Business or Cloud VPS.")
    and tab.is_disabled("Copy reply")
  tab.click("Business")
  expect tab.count(css(".step")) == 4 and not tab.is_disabled("Copy reply")
  tab.click("Remove Purge the CDN cache")
  expect tab.is_visible("Nothing to send yet") and tab.is_visible("Add Purge the CDN cache")
}

test "a fix is dragged into the reply, to another place in it, and out again" {
  tab = open_tab("/")
  tab.resize(1440, 1000)
  tab.click("New reply")
  tab.drag(css(".offered b", text: "Allow larger uploads"), css(".tray"))
  expect tab.texts(css(".contents b")) == ["Allow larger uploads"]

  tab.click("Add Clear a 500 error")
  tab.drag(
    css(".chosen b", text: "Clear a 500 error"),
    css(".chosen b", text: "Allow larger uploads"),
  )
  expect tab.texts(css(".contents b")) == ["Clear a 500 error", "Allow larger uploads"]

  wait(1s)
  tab.drag(
    css(".chosen b", text: "Allow larger uploads"),
    css(".offered b", text: "Repair the database"),
  )
  expect tab.texts(css(".contents b")) == ["Clear a 500 error"]
}

const is_missing = "Left out. It’s no longer in the library."

test "a fix that has left the library is flagged in its place, until it's back" {
  tab = open_tab("/")
  tab.click("New reply")
  delete_fix(tab, "Allow larger uploads")
  tab.click("Undo")
  expect tab.count(css(".chosen")) == 4
  expect tab.texts(css(".chosen"))[1] == "Allow larger uploads {is_missing}"
  expect tab.count(css(".flagged")) == 2 and tab.is_visible("2 fixes left out")
  tab.click("Restore stock")
  expect tab.is_visible("1 fix left out") and tab.count(css(".step")) == 15
}

test "a missing fix has the title that it was added under, and can be removed" {
  tab = open_tab("/")
  tab.click("New reply")
  write_fix(tab, "Mine", step: "Wait.")
  tab.click("Add Mine")
  rename_fix(tab, "Mine", to: "Renamed")
  expect tab.texts(css(".chosen b")) == ["Renamed"]
  tab.store(:local, "library", "damaged")
  tab.reload()
  expect tab.texts(css(".chosen")) == ["Mine {is_missing}"] and tab.is_visible("1 fix left out")
  tab.click("Remove Mine")
  expect tab.count(css(".chosen")) == 0 and tab.is_disabled("New reply")
}

test "a missing fix on a ticket without titles is “A fix”, and keeps its place in a reorder" {
  tab = open_tab("/")
  tab.store(:local, "ticket", `{"fix_ids":["permalinks","gone","nameservers"]}`)
  tab.reload()
  tab.click("Reorder to save 1 step")
  expect tab.texts(css(".chosen b"))
    == ["Point your domain to us", "A fix", "Bring back missing pages"]
  expect tab.is_visible(is_missing)
}

test "every fix on the ticket is in the reply or flagged, whatever the library holds" {
  set_time_limit(120s)
  tab = open_tab("/")
  tab.click("Add Purge the CDN cache")
  titles = tab.texts(css(".chosen b"))
  var dice = random.new(1)
  for _ in 0..12 {
    kept = stock_fixes.filter(_ => dice.below(2) == 0)
    tab.store(:local, "library", json.encode(Library(kept)))
    tab.click(["Starter", "Business", "Cloud VPS"][dice.below(3)])
    (sent, flagged) = (tab.texts(css(".contents b")), tab.texts(css(".flagged b")))
    expect (sent + flagged).sorted() == titles.sorted()
    expect tab.texts(css(".chosen b")) == titles
    expect flagged.is_empty() or tab.is_visible("{flagged.size.with_noun("fix", "fixes")} left out")
  }
}

test "a missing fix can be dragged off the ticket" {
  tab = open_tab("/")
  tab.resize(1440, 1000)
  tab.store(:local, "ticket", `{"fix_ids":["gone","memory"]}`)
  tab.drag(css(".chosen b", text: "A fix"), css(".offered b", text: "Repair the database"))
  expect tab.texts(css(".chosen b")) == ["Raise the PHP memory limit"]
}
