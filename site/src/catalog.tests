// The saved library, when the browser refuses a change or its storage is damaged.
import test_tabs { BrowserTab, css, open_tab, wait }
import ./editor { begin_writing }
import ./helpers { delete_fix, import_file, rename_fix, write_fix }

with test_tabs

test "the editor stays open if the browser can't save" {
  tab = begin_writing()
  tab.set_storage_full(true)
  tab.click("Save fix")
  expect tab.value("Title") == "Let scripts run longer"
  tab.set_storage_full(false)
  tab.click("Save fix")
  tab.reload()
  expect tab.count(css(".offered")) == 13
}

test "a save or a delete that the browser refuses says so, and changes nothing" {
  tab = open_tab("/")
  tab.set_storage_full(true)
  write_fix(tab, "Mine", step: "Wait.")
  tab.click("Cancel")
  tab.click("Discard")
  expect not tab.is_visible("Add Mine") and tab.count(css(".offered")) == 12
  expect tab.has_text(css(".toasts"), "The fix couldn’t be saved.")

  delete_fix(tab, "Allow larger uploads")
  expect tab.has_text(css(".toasts"), "The fix couldn’t be deleted.")
  expect tab.value("Title") == "Allow larger uploads"
  expect tab.count(css(".chosen")) == 4 and tab.count(css(".step")) == 15

  tab.set_storage_full(false)
  wait(10m)
  tab.reload()
  expect tab.stored(:local, "library") is none and tab.browser_messages().is_empty()
}

test "a refused change can be saved later, and isn't taken for another tab's" {
  tab = open_tab("/")
  tab.set_storage_full(true)
  rename_fix(tab, "Allow larger uploads", to: "Allow big photos")
  expect tab.texts(css(".chosen b"))[1] == "Allow larger uploads"
  tab.set_storage_full(false)
  tab.click("Save fix")
  expect tab.count(css("dialog")) == 0 and tab.texts(css(".chosen b"))[1] == "Allow big photos"
}

type Change = write | rename | delete | import_one | restore

fn attempt(tab: BrowserTab, change: Change) {
  match change {
    :write => write_fix(tab, "Mine", step: "Wait.")
    :rename => rename_fix(tab, "Renew the SSL certificate", to: "Mine")
    :delete => delete_fix(tab, "Allow larger uploads")
    :import_one => {
      import_file(tab, `{"fixes":[{"id":"a","title":"Wait","steps":[{"step":{"text":"Wait."}}]}]}`)
    }
    :restore => {
      tab.click("Restore stock")
      tab.click("Replace")
    }
  }
}

test "no refused change to the library shows, or is saved along with a later one" {
  set_time_limit(120s)
  tab = open_tab("/")
  rename_fix(tab, "Clear a 500 error", to: "Mend a 500")
  shown = tab.texts(css(".block"))
  stored = tab.stored(:local, "library")
  tab.set_storage_full(true)
  for at, change in Change.all {
    attempt(tab, change)
    expect tab.texts(css(".block")) == shown
    expect tab.count(css(".toasts [data-kind=error]")) == 1
    expect tab.count(css("dialog.editor")) == if at < 3 { 1 } else { 0 }
    if tab.is_visible("Cancel") { tab.click("Cancel") }
    if tab.is_visible("Discard") { tab.click("Discard") }
    wait(10s)
  }

  tab.set_storage_full(false)
  tab.click("Edit Mend a 500")
  tab.click("Save fix")
  tab.reload()
  expect tab.texts(css(".block")) == shown and tab.stored(:local, "library") == stored
}

test "the agent is told if the saved library is damaged" {
  tab = open_tab("/")
  tab.store(:local, "library", "damaged")
  tab.reload()
  expect tab.is_visible("Your saved library couldn’t be read, so these are the stock fixes.")
}

test "a damaged library outlasts a refused save, and is set aside by one that works" {
  tab = open_tab("/")
  tab.store(:local, "library", "damaged")
  tab.set_storage_full(true)
  rename_fix(tab, "Clear a 500 error", to: "Mend a 500")
  expect tab.stored(:local, "library") == "damaged" and tab.count(css(".library .alert")) == 1
  tab.set_storage_full(false)
  tab.click("Save fix")
  expect tab.stored(:local, "library.unread") == "damaged"
    and tab.count(css(".library .alert")) == 0
}
