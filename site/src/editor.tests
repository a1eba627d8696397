// Writing, changing and deleting a fix.
import test_tabs { BrowserTab, css, open_tab }
import ./helpers { delete_fix, rename_fix }

with test_tabs

pub fn begin_writing() -> BrowserTab {
  tab = open_tab("/")
  tab.click("New fix")
  tab.type("Title", "Let scripts run longer")
  tab.type("Step 1", `Give {domain} 120 seconds.`)
  tab.type("Step 1 begins on", "PHP settings")
  tab
}

test "a new fix is kept, and its reused steps merge with the stock ones" {
  tab = begin_writing()
  tab.type("Suggest it when a message says", "shop")
  tab.press("enter")
  tab.click("Reuse a shareable step")
  tab.click(
    css(
      "[role=menuitem]",
      text: "Click “Apply”. This takes you back to the panel’s home. PHP settings",
    )
  )
  tab.click("Save fix")
  tab.reload()
  tab.click("Add suggested fix: Let scripts run longer")
  expect tab.texts(css(".instruction"))[6] == "Give mayabakes.example 120 seconds."
  expect tab.texts(css(".contents li")).last() == "Let scripts run longer (steps 7–8)"
  expect tab.count(css(".step")) == 16 and tab.is_visible("3 merged")
}

test "a step that's no longer shareable is no longer merged" {
  tab = open_tab("/")
  tab.click("Edit Allow larger uploads")
  tab.click("Step 4 is shareable")
  tab.click("Save fix")
  expect tab.texts(css(".instruction")).count(text => text.contains("beside PHP")) == 2
}

test "navigation goes on from the screen that a step is said to end on" {
  tab = open_tab("/")
  tab.click("Edit Renew the SSL certificate")
  tab.type("Step 1 ends on", "Client area")
  tab.click("Save fix")
  expect tab.texts(css(".screen"))[7..11]
    == ["→ Certificates", "→ Client area", "→ Services", "Services"]
}

test "a restart that can't wait stays beside its change" {
  tab = open_tab("/")
  tab.click("Edit Allow larger uploads")
  tab.type("Step 4 kind", "Restart right away")
  tab.click("Save fix")
  expect tab.texts(css(".contents li"))[1] == "Allow larger uploads (steps 4, 6–7, 10–11)"
  expect tab.is_visible("Can’t wait")
}

test "a fix is left out once it's taken off her plan, or has no step for her panel" {
  tab = begin_writing()
  tab.click("Step 1 is for cPanel")
  tab.click("Save fix")
  tab.click("Add Let scripts run longer")
  expect tab.is_visible("Left out. It has no steps for Business with cPanel.")
  tab.click("Edit Allow larger uploads")
  tab.click("Available on Business")
  tab.click("Save fix")
  expect tab.is_visible("Left out. It needs Starter or Cloud VPS.")
    and tab.is_visible("3 fixes left out")
}

test "steps can be added, moved and removed, and a blank one isn't saved" {
  tab = begin_writing()
  tab.resize(1200, 1200)
  tab.click("Add a step")
  tab.click("Add a step")
  tab.type("Step 3", "Take a breath.")
  tab.type("Step 3 begins on", "Any screen")
  tab.click("Save fix")
  expect tab.is_visible("Step 2 needs some words.")
  tab.click("Remove step 2")
  tab.press_in(css("dialog li:nth-child(2):has(.step-editor) > button"), "space")
  tab.press("up")
  tab.press("space")
  tab.click("Save fix")
  tab.click("Add Let scripts run longer")
  expect tab.texts(css(".instruction"))[..2] == ["Take a breath.", "Sign in to your client area."]
  expect tab.is_visible("Sign-ins 4 → 1")
}

test "a half-written fix is only thrown away after asking" {
  tab = begin_writing()
  tab.press("escape")
  tab.click("Keep editing")
  expect tab.value("Title") == "Let scripts run longer"
  tab.click("Cancel")
  tab.click("Discard")
  expect tab.count(css("dialog")) == 0 and tab.count(css(".offered")) == 12
}

test "the browser asks before a reload loses a half-written fix, and only then" {
  tab = begin_writing()
  tab.reload()
  expect tab.browser_messages() == ["Leave site?"]
  tab.click("Edit Allow larger uploads")
  tab.reload()
  rename_fix(tab, "Allow larger uploads", to: "Allow big photos")
  tab.reload()
  expect tab.browser_messages() == ["Leave site?"]
}

test "a deleted fix leaves both the library and the reply" {
  tab = open_tab("/")
  delete_fix(tab, "Allow larger uploads")
  expect tab.count(css(".chosen")) == 3 and tab.count(css(".offered")) == 12
  expect tab.texts(css(".contents b"))
    == ["Raise the PHP memory limit", "Renew the SSL certificate"]
}

test "a long fix's steps don't cover the buttons below them" {
  tab = open_tab("/")
  tab.resize(1440, 900)
  tab.click("Edit Allow larger uploads")
  expect not tab.overflows_horizontally(css(".fields"))
  tab.click("Add a step")
  expect tab.value("Step 6") == ""
}
