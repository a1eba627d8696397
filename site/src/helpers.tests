// What the page tests share: the stock fixes' titles, and things that an agent does in several
// presses.
import json
import test_tabs { BrowserTab, css, open_tab }
import ./fixes { Fix }
import ./library { Library }
import ./stock { stock_fixes }

pub const memory = "Raise the PHP memory limit"
pub const uploads = "Allow larger uploads"
pub const certificate = "Renew the SSL certificate"
pub const cdn = "Purge the CDN cache"
pub const workers = "Add PHP workers"
pub const plugin = "Turn off a broken plugin"
pub const redis = "Speed up WordPress with Redis"
pub const nameservers = "Point your domain to us"

// Opens a tab on a new ticket that has these fixes. `own_fixes` join the stock ones in the library.
pub fn new_reply(titles: [Str], plan: Str = "Business", own_fixes: List<Fix> = []) -> BrowserTab {
  tab = open_tab("/")
  if not own_fixes.is_empty() {
    tab.store(:local, "library", json.encode(Library(stock_fixes + own_fixes)))
  }

  tab.click("New reply")
  tab.click(plan)
  for title in titles { tab.click("Add {title}") }
  tab
}

pub fn copied_reply(tab: BrowserTab) -> Text {
  tab.click("Copy reply")
  tab.copied() else panic("nothing was copied")
}

pub fn import_file(tab: BrowserTab, contents: [u8]) {
  tab.add_file("fixes.json", "application/json", contents)
  tab.type(css("input[type=file]"), "fixes.json")
}

pub fn write_fix(tab: BrowserTab, title: Str, step: Str) {
  tab.click("New fix")
  tab.type("Title", title)
  tab.type("Step 1", step)
  tab.click("Save fix")
}

pub fn rename_fix(tab: BrowserTab, title: Str, to: Str) {
  tab.click("Edit {title}")
  tab.type("Title", to)
  tab.click("Save fix")
}

// Leaves the question open.
pub fn ask_to_delete(tab: BrowserTab, title: Str) {
  tab.click("Edit {title}")
  tab.click("Delete fix")
}

pub fn delete_fix(tab: BrowserTab, title: Str) {
  ask_to_delete(tab, title)
  tab.click("Delete")
}
