import test_tabs { BrowserTab, css, open_tab }
import ./helpers { copied_reply }

with test_tabs

test "the first visit shows three fixes as one procedure" {
  tab = open_tab("/")
  expect tab.texts(css(".instruction")) == [
    "Sign in to your client area.",
    "Click “Open cPanel”. It opens in a new tab.",
    "Under Software, open “Select PHP Version”.",
    "Expand the “Options” section.",
    "Set “memory_limit” to 512M, the most that Business allows.",
    "Set “upload_max_filesize” and “post_max_size” to 256M.",
    "Click “Apply”. This takes you back to the panel’s home.",
    "Under Security, open “SSL/TLS Status”.",
    "Tick mayabakes.example, and click “Run AutoSSL”.",
    "Close the cPanel tab to return to your client area.",
    "Click “Services” in the top bar.",
    "Click “Restart” beside PHP, and wait for it to show “Running”.",
    "Click “Restart” beside the web server, and wait for it to show “Running”.",
    "Open mayabakes.example in a private window, and check that all is well.",
    "Try your upload again.",
  ]
  expect tab.texts(css(".count")) == List.filled_by(15, at => "{at + 1}.")
  expect tab.texts(css(".contents li")) == [
    "Raise the PHP memory limit (steps 4–5, 7, 12, 14)",
    "Allow larger uploads (steps 4, 6–7, 12, 15)",
    "Renew the SSL certificate (steps 9, 13–14)",
  ]
  expect tab.texts(css(".step .badge")) == ["2 merged", "2 merged", "2 merged", "2 merged"]
  expect tab.count(css("article li:nth-child(10) h3")) == 1
}

test "the steps and their screens follow the plan and the panel" {
  tab = open_tab("/")
  tab.click("Starter")
  tab.click("Plesk")
  expect tab.is_visible("Set “memory_limit” to 256M, the most that Starter allows.")
  expect tab.count(css("article h3")) == 0
  expect tab.texts(css(".screen")) == [
    "→ Client area", "→ Panel home", "→ PHP settings", "PHP settings", "PHP settings",
    "→ Panel home", "Panel home", "→ Certificates", "Certificates", "Certificates",
  ]
}

test "a restart that can't wait is marked, and isn't announced as saved for last" {
  tab = open_tab("/")
  tab.click("New reply")
  tab.click("Cloud VPS")
  tab.click("Add Repair the database")
  expect tab.texts(css(".step:has(.badge.warning) .instruction"))
    == ["Click “Restart” beside the database, to unlock its tables."]
  expect tab.count(css("article h3")) == 0
}

test "what's copied is what's shown" {
  tab = open_tab("/")
  tab.type("Name", "Ines")
  tab.type("Closing note", "Sorry for the wait.")
  tab.type("Signature", "Sam")
  copied = copied_reply(tab)
  expect tab.is_visible("The reply is copied.")
  expect copied.starts_with("Hi Ines,\n") and copied.ends_with("\nSam\n")
  expect tab.count(css("article p")) == 5
  for paragraph in tab.texts(css("article p")) { expect copied.contains(paragraph) }
  for at, text in tab.texts(css(".instruction")) { expect copied.contains("\n{at + 1}. {text}\n") }
  for entry in tab.texts(css(".contents li")) { expect copied.contains("\n- {entry}\n") }
  expect copied.contains("\n\n{tab.texts(css("article h3"))[0]}\n\n10. ")

  tab.click("Plain text")
  expect tab.texts(css("pre"))[0].words().list() == copied.words().list()
}

// The numbers of the steps that have this in their margin.
fn steps_with(tab: BrowserTab, selector: Str) -> List<Int> {
  numbers = List.filled_by(tab.count(css(".step")), at => at + 1)
  numbers.filter(number => tab.count(css("ol > li:nth-child({number}) .step {selector}")) > 0)
}

test "each fix's track stops at its steps, and is bridged to those that share them" {
  tab = open_tab("/")
  expect steps_with(tab, ".color-0.shape-stop") == [4, 5, 7, 12]
  expect steps_with(tab, ".color-0.shape-terminus") == [14]
  expect steps_with(tab, ".color-0.shape-blank") == [15]
  expect steps_with(tab, ".color-1.shape-stop") == [4, 6, 7, 12]
  expect steps_with(tab, ".color-1.shape-terminus") == [15]
  expect steps_with(tab, ".color-2.shape-stop") == [9, 13]
  expect steps_with(tab, ".color-0 .bridge") == [4, 7, 12, 14]
  expect steps_with(tab, ".color-1 .bridge") == [14]
  expect steps_with(tab, ".color-2 .bridge") == []
  expect tab.texts(css(".contents li:has(.color-1.shape-origin) b")) == ["Allow larger uploads"]
  expect tab.texts(css(".chosen:has(.color-1) b")) == ["Allow larger uploads"]
}

test "a track that has ended isn't drawn beside the restarts' heading" {
  tab = open_tab("/")
  tab.click("Add Make the www address work")
  expect tab.count(css(".line:has(h3) .shape-passing")) == 3
  expect tab.count(css(".line:has(h3) .color-3.shape-blank")) == 1
}

test "pointing at a chosen fix picks out its steps" {
  tab = open_tab("/")
  tab.hover(css(".chosen b", text: "Renew the SSL certificate"))
  expect tab.texts(css(".step:not(.dimmed) .count")) == ["9.", "13.", "14."]
  tab.hover("Copy reply")
  expect tab.count(css(".dimmed")) == 0
}

test "the reply is compared with pasting its fixes one by one" {
  tab = open_tab("/")
  expect tab.is_visible("1 fix left out")
  expect tab.texts(css(".savings b")) == ["28 steps", "15 steps"]
  expect tab.texts(css(".savings li"))
    == ["Sign-ins 3 → 1", "Navigation 12 → 5", "Shareable 9 → 5", "Other steps 4 → 4"]
  tiles = [".sign-in", ".travel", ".shareable", ".own", "i"]
  expect tiles.map(tile => tab.count(css(".strip:nth-child(3) {tile}"))) == [3, 12, 9, 4, 28]
  expect tiles.map(tile => tab.count(css(".strip:nth-child(6) {tile}"))) == [1, 5, 5, 4, 28]
}

test "the whole library fits in one reply, at any width" {
  set_time_limit(120s)
  tab = open_tab("/")
  tab.click("Cloud VPS")
  for title in tab.texts(css(".offered b")) { tab.click("Add {title}") }
  expect tab.is_visible("There are no more fixes to add.") and tab.is_visible("Sign-ins 16 → 1")
  for width in [360, 800, 1200] {
    tab.resize(width, 800)
    expect not tab.overflows_horizontally(css("html"))
    expect not tab.overflows_horizontally(css(".reply"))
  }
}

test "random use doesn't break the page" {
  set_time_limit(120s)
  open_tab("/").run_random_steps(150)
}
