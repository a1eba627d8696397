// The page as a whole.
import test_tabs { css, open_tab }

with test_tabs

test "the first visit shows three fixes as one procedure" {
  tab = open_tab("/")
  expect tab.texts(css(".instruction")) == [
    "Sign in to your client area.",
    "Click “Open cPanel”. It opens in a new tab.",
    "Under Software, open “Select PHP Version”.",
    "Expand the “Options” section.",
    "Set “memory_limit” to 512M, the most that Business allows.",
    "Set “upload_max_filesize” and “post_max_size” to 256M.",
    "Click “Apply”. This takes you back to the panel’s home.",
    "Under Security, open “SSL/TLS Status”.",
    "Tick mayabakes.example, and click “Run AutoSSL”.",
    "Close the cPanel tab to return to your client area.",
    "Click “Services” in the top bar.",
    "Click “Restart” beside PHP, and wait for it to show “Running”.",
    "Click “Restart” beside the web server, and wait for it to show “Running”.",
    "Open mayabakes.example in a private window, and check that all is well.",
    "Try your upload again.",
  ]
  expect tab.texts(css(".count")) == List.filled_by(15, at => "{at + 1}.")
  expect tab.texts(css(".contents li")) == [
    "Raise the PHP memory limit (steps 4–5, 7, 12, 14)",
    "Allow larger uploads (steps 4, 6–7, 12, 15)",
    "Renew the SSL certificate (steps 9, 13–14)",
  ]
  expect tab.texts(css(".step .badge")) == ["2 merged", "2 merged", "2 merged", "2 merged"]
  expect tab.count(css("article li:nth-child(10) h3")) == 1
}

test "the steps and their screens follow the plan and the panel" {
  tab = open_tab("/")
  tab.click("Starter")
  tab.click("Plesk")
  expect tab.is_visible("Set “memory_limit” to 256M, the most that Starter allows.")
  expect tab.count(css("article h3")) == 0
  expect tab.texts(css(".screen")) == [
    "→ Client area", "→ Panel home", "→ PHP settings", "PHP settings", "PHP settings",
    "→ Panel home", "Panel home", "→ Certificates", "Certificates", "Certificates",
  ]
}

test "the whole library fits in one reply, at any width" {
  set_time_limit(120s)
  tab = open_tab("/")
  tab.click("Cloud VPS")
  for title in tab.texts(css(".offered b")) { tab.click("Add {title}") }
  expect tab.is_visible("There are no more fixes to add.") and tab.is_visible("Sign-ins 16 → 1")
  for width in [360, 800, 1200] {
    tab.resize(width, 800)
    expect not tab.overflows_horizontally(css("html"))
    expect not tab.overflows_horizontally(css(".reply"))
  }
}

test "random use doesn't break the page" {
  set_time_limit(120s)
  open_tab("/").run_random_steps(150)
}
