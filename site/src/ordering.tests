// Reorder: which order is offered, and that no fix is overtaken in it.
import test_tabs { css, open_tab }
import ./helpers { cdn, new_reply, plugin, workers }
import ./overtaking { Sketch, restore, restore_folder, sketched, unprotected, warnings }
import ./stock { stock_fixes }
import ./tickets { Ticket }

with test_tabs

test "a shorter order is offered, and saves what it says" {
  tab = open_tab("/")
  tab.click("New reply")
  tab.click("Add Bring back missing pages")
  tab.click("Add Point your domain to us")
  expect tab.count(css(".step")) == 12
  tab.click("Reorder to save 1 step")
  expect tab.count(css(".step")) == 11 and not tab.is_visible("Reorder to save 1 step")
  expect tab.texts(css(".chosen b")) == ["Point your domain to us", "Bring back missing pages"]
}

test "an order is offered for eight fixes but not for nine, even if the ninth is left out" {
  set_time_limit(120s)
  tab = open_tab("/")
  for title in [cdn, "Make room in a full mailbox", "Filter more junk mail", "Clear a 500 error"] {
    tab.click("Add {title}")
  }

  expect tab.count(css(".chosen")) == 8 and tab.count(css(".step")) == 35
  expect tab.is_visible("Reorder to save 2 steps")
  tab.click("Add {workers}")
  expect tab.texts(css(".flagged b")).last() == workers and tab.count(css(".step")) == 35
  expect not tab.screen().contains("Reorder")
  tab.click("Remove {workers}")
  expect tab.is_visible("Reorder to save 2 steps")
}

fn in_order(fix_ids: List<Text>) -> List<Fix> {
  Ticket { fix_ids }.chosen_from(stock_fixes + [restore_folder])
}

const customer = Customer { plan: :business, panel: :cpanel }

test "work in the client area is better done before opening the panel" {
  expect find_shortcut(in_order(["permalinks", "cdn"]), customer)
    == Shortcut { order: in_order(["cdn", "permalinks"]), saved_steps: 1 }
}

test "a saving is counted with the links kept" {
  chosen = in_order(["permalinks", "cdn"])
  expect find_shortcut([chosen[0], Fix { ..chosen[1], after: ["permalinks"] }], customer) is none
}

test "nothing is offered when the order is already as good" {
  expect find_shortcut(in_order(["cdn", "permalinks"]), customer) is none
  expect find_shortcut([], customer) is none
}

test "a shorter order isn't offered if it would turn Safe mode off under a fix" {
  tab = new_reply([restore, plugin], plan: "Starter", own_fixes: [restore_folder])
  expect tab.count(css(".step")) == 20 and warnings(tab).is_empty()
  expect not tab.screen().contains("Reorder")
}

fn offer_for(fix_ids: List<Text>) -> Text? {
  offered = try find_shortcut(in_order(fix_ids), customer)
  "{offered.order.map(fix => fix.id).join(" ")} saves {offered.saved_steps}"
}

test "a smaller saving is offered if the larger one has an overtaken fix" {
  expect offer_for(["deliverability", "restore", "cdn", "plugin"])
    == "deliverability restore plugin cdn saves 1"
}

test "an order is offered even if the search reaches it by one that has an overtaken fix" {
  expect offer_for(["plugin", "nameservers", "cron", "permalinks", "restore"])
    == "permalinks nameservers cron restore plugin saves 2"
}

test "no order that's offered has her work with a switch off" (a: Sketch, b: Sketch, c: Sketch) {
  set_time_limit(120s)
  if find_shortcut(sketched([a, b, c]), Customer {}) is some(offered) {
    expect unprotected(Reply(offered.order, Customer {})).map(fix => fix.title) == []
  }
}
