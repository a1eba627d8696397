import test_tabs { BrowserTab, css, open_tab, wait }
import ./helpers { copied_reply, delete_fix, rename_fix, write_fix }

with test_tabs

pub fn begin_writing() -> BrowserTab {
  tab = open_tab("/")
  tab.click("New fix")
  tab.type("Title", "Let scripts run longer")
  tab.type("Step 1", `Give {domain} 120 seconds.`)
  tab.type("Step 1 begins on", "PHP settings")
  tab
}

test "a new fix is kept, and its reused steps merge with the stock ones" {
  tab = begin_writing()
  tab.type("Suggest it when a message says", "shop")
  tab.press("enter")
  tab.click("Reuse a shareable step")
  tab.click(
    css(
      "[role=menuitem]",
      text: "Click “Apply”. This takes you back to the panel’s home. PHP settings",
    )
  )
  tab.click("Save fix")
  tab.reload()
  tab.click("Add suggested fix: Let scripts run longer")
  expect tab.texts(css(".instruction"))[6] == "Give mayabakes.example 120 seconds."
  expect tab.texts(css(".contents li")).last() == "Let scripts run longer (steps 7–8)"
  expect tab.count(css(".step")) == 16 and tab.is_visible("3 merged")
}

test "a step that's no longer shareable is no longer merged" {
  tab = open_tab("/")
  tab.click("Edit Allow larger uploads")
  tab.click("Step 4 is shareable")
  tab.click("Save fix")
  expect tab.texts(css(".instruction")).count(text => text.contains("beside PHP")) == 2
}

test "navigation goes on from the screen that a step is said to end on" {
  tab = open_tab("/")
  tab.click("Edit Renew the SSL certificate")
  tab.type("Step 1 ends on", "Client area")
  tab.click("Save fix")
  expect tab.texts(css(".screen"))[7..11]
    == ["→ Certificates", "→ Client area", "→ Services", "Services"]
}

test "a restart that can't wait stays beside its change" {
  tab = open_tab("/")
  tab.click("Edit Allow larger uploads")
  tab.type("Step 4 kind", "Restart right away")
  tab.click("Save fix")
  expect tab.texts(css(".contents li"))[1] == "Allow larger uploads (steps 4, 6–7, 10–11)"
  expect tab.is_visible("Can’t wait")
}

test "a fix is left out once it's taken off her plan, or has no step for her panel" {
  tab = begin_writing()
  tab.click("Step 1 is for cPanel")
  tab.click("Save fix")
  tab.click("Add Let scripts run longer")
  expect tab.is_visible("Left out. It has no steps for Business with cPanel.")
  tab.click("Edit Allow larger uploads")
  tab.click("Available on Business")
  tab.click("Save fix")
  expect tab.is_visible("Left out. It needs Starter or Cloud VPS.")
    and tab.is_visible("3 fixes left out")
}

test "steps can be added, moved and removed, and a blank one isn't saved" {
  tab = begin_writing()
  tab.resize(1200, 1200)
  tab.click("Add a step")
  tab.click("Add a step")
  tab.type("Step 3", "Take a breath.")
  tab.type("Step 3 begins on", "Any screen")
  tab.click("Save fix")
  expect tab.is_visible("Step 2 needs some words.")
  tab.click("Remove step 2")
  tab.press_in(css("dialog li:nth-child(2):has(.step-editor) > button"), "space")
  tab.press("up")
  tab.press("space")
  tab.click("Save fix")
  tab.click("Add Let scripts run longer")
  expect tab.texts(css(".instruction"))[..2] == ["Take a breath.", "Sign in to your client area."]
  expect tab.is_visible("Sign-ins 4 → 1")
}

test "a half-written fix is only thrown away after asking" {
  tab = begin_writing()
  tab.press("escape")
  tab.click("Keep editing")
  expect tab.value("Title") == "Let scripts run longer"
  tab.click("Cancel")
  tab.click("Discard")
  expect tab.count(css("dialog")) == 0 and tab.count(css(".offered")) == 12
}

test "the browser asks before a reload loses a half-written fix, and only then" {
  tab = begin_writing()
  tab.reload()
  expect tab.browser_messages() == ["Leave site?"]
  tab.click("Edit Allow larger uploads")
  tab.reload()
  rename_fix(tab, "Allow larger uploads", to: "Allow big photos")
  tab.reload()
  expect tab.browser_messages() == ["Leave site?"]
}

test "the editor stays open if the browser can't save" {
  tab = begin_writing()
  tab.set_storage_full(true)
  tab.click("Save fix")
  expect tab.value("Title") == "Let scripts run longer"
  tab.set_storage_full(false)
  tab.click("Save fix")
  tab.reload()
  expect tab.count(css(".offered")) == 13
}

test "a save or a delete that the browser refuses says so, and changes nothing" {
  tab = open_tab("/")
  tab.set_storage_full(true)
  write_fix(tab, "Mine", step: "Wait.")
  tab.click("Cancel")
  tab.click("Discard")
  expect not tab.is_visible("Add Mine") and tab.count(css(".offered")) == 12
  expect tab.has_text(css(".toasts"), "The fix couldn’t be saved.")

  delete_fix(tab, "Allow larger uploads")
  expect tab.has_text(css(".toasts"), "The fix couldn’t be deleted.")
  expect tab.value("Title") == "Allow larger uploads"
  expect tab.count(css(".chosen")) == 4 and tab.count(css(".step")) == 15

  tab.set_storage_full(false)
  wait(10m)
  tab.reload()
  expect tab.stored(:local, "library") is none and tab.browser_messages().is_empty()
}

test "a refused change can be saved later, and isn't taken for another tab's" {
  tab = open_tab("/")
  tab.set_storage_full(true)
  rename_fix(tab, "Allow larger uploads", to: "Allow big photos")
  expect tab.texts(css(".chosen b"))[1] == "Allow larger uploads"
  tab.set_storage_full(false)
  tab.click("Save fix")
  expect tab.count(css("dialog")) == 0 and tab.texts(css(".chosen b"))[1] == "Allow big photos"
}

test "a deleted fix leaves both the library and the reply" {
  tab = open_tab("/")
  delete_fix(tab, "Allow larger uploads")
  expect tab.count(css(".chosen")) == 3 and tab.count(css(".offered")) == 12
  expect tab.texts(css(".contents b"))
    == ["Raise the PHP memory limit", "Renew the SSL certificate"]
}

test "a long fix's steps don't cover the buttons below them" {
  tab = open_tab("/")
  tab.resize(1440, 900)
  tab.click("Edit Allow larger uploads")
  expect not tab.overflows_horizontally(css(".fields"))
  tab.click("Add a step")
  expect tab.value("Step 6") == ""
}

test "the editor and the preview show each of a step's lines" {
  tab = begin_writing()
  tab.resize(1440, 900)
  one_line = tab.bounding_box("Step 1").height
  tab.type("Step 1", "Paste:\n\na\nb")
  expect tab.bounding_box("Step 1").height > 2.0 * one_line
  tab.click("Save fix")
  tab.click("Add Let scripts run longer")
  expect tab.bounding_box(css(".instruction", text: "Paste: a b")).height
    > 3.0 * tab.bounding_box(css(".instruction", text: "Try your upload again.")).height
  tab.click("Edit Let scripts run longer")
  expect tab.value("Step 1") == "Paste:\na\nb"
}

test "a title's blanks are filled, and the agent is warned of one that's mistyped" {
  tab = open_tab("/")
  tab.click("New reply")
  tab.type("Domain", "a.example")
  tab.click("New fix")
  tab.type("Title", `Secure {domain}`)
  tab.type("Step 1", `Send %{HTTP_HOST} and ${HOME} to {Domain}, not {domain}.`)
  tab.type("Step 1 begins on", "Any screen")
  warning = `{Domain} isn’t a blank, so it’s sent as written.`
  expect tab.texts(css("dialog .false-blanks")) == [warning]
  tab.click("Save fix")
  tab.click(`Add Secure {domain}`)
  expect tab.texts(css(".chosen .false-blanks")) == [warning]
  expect tab.texts(css(".contents li")) == ["Secure a.example (step 1)"]
  rows = copied_reply(tab).lines().map(row => "{row}")
  expect rows.has("- Secure a.example (step 1)")
  expect rows.has(`1. Send %{HTTP_HOST} and ${HOME} to {Domain}, not a.example.`)
}

test "a chosen fix only has a warning for what would be in this reply" {
  tab = begin_writing()
  tab.type("Title", `Mend {domian}`)
  tab.click("Available on Starter")
  tab.click("Add a step")
  tab.type("Step 2", `Open {Panel}.`)
  tab.click("Step 2 is for cPanel")
  both = `{domian} and {Panel} aren’t blanks, so they’re sent as written.`
  expect tab.texts(css(".false-blanks")) == [both]
  tab.click("Save fix")
  tab.click(`Add Mend {domian}`)
  expect tab.texts(css(".false-blanks")) == [`{domian} isn’t a blank, so it’s sent as written.`]
  tab.click("Plesk")
  expect tab.texts(css(".false-blanks")) == [both]
  tab.click("Starter")
  expect tab.count(css(".false-blanks")) == 0
}
