import test_tabs { BrowserTab, css, open_tab, wait }
import ./helpers { copied_reply, delete_fix, import_file, rename_fix, write_fix }

with test_tabs

test "an exported library can be imported by a colleague" {
  mine = open_tab("/")
  rename_fix(mine, "Clear a 500 error", to: "Mend a 500")
  mine.click("Export")
  theirs = open_tab("/", browser: "colleague")
  import_file(theirs, mine.downloads()[0].body)
  expect theirs.is_visible("Replace your version of 1 fix?")
  theirs.click("Replace")
  expect theirs.is_visible("Add Mend a 500") and theirs.count(css(".offered")) == 12
}

test "a file that's wrong in any way changes nothing" {
  tab = open_tab("/")
  import_file(tab, "Dear Sir")
  expect tab.is_visible("Nothing was imported. That file isn’t a fix library.")
  import_file(tab, `{"fixes": [{"id": "a", "title": "Empty", "steps": []}]}`)
  expect tab.is_visible("Nothing was imported. “Empty” is incomplete. Add at least one step.")
  import_file(
    tab,
    `{"fixes": [{"id": "a", "title": "A", "steps": [{"step": {"text": "Go.", "screen": "signed_out"}}]}]}`,
  )
  expect tab.count(css(".offered")) == 12
}

test "restoring the stock fixes asks first, and keeps the agent's own" {
  tab = open_tab("/")
  import_file(
    tab,
    `{"fixes": [{"id": "a", "title": "Wait", "steps": [{"step": {"text": "Wait."}}]}]}`,
  )
  rename_fix(tab, "Clear a 500 error", to: "Mend a 500")
  tab.click("Restore stock")
  tab.click("Cancel")
  expect tab.is_visible("Add Mend a 500")
  tab.click("Restore stock")
  tab.click("Replace")
  expect tab.is_visible("Add Clear a 500 error") and tab.is_visible("Add Wait")
  tab.click("Restore stock")
  expect tab.is_visible("You already have all of those fixes.")
}

test "a deleted fix is restored to the library, and not to the reply" {
  tab = open_tab("/")
  delete_fix(tab, "Allow larger uploads")
  tab.click("Restore stock")
  expect tab.is_visible("Add Allow larger uploads") and tab.count(css(".chosen")) == 3
}

test "the agent is told if the saved library is damaged" {
  tab = open_tab("/")
  tab.store(:local, "library", "damaged")
  tab.reload()
  expect tab.is_visible("Your saved library couldn’t be read, so these are the stock fixes.")
}

test "a damaged library outlasts a refused save, and is set aside by one that works" {
  tab = open_tab("/")
  tab.store(:local, "library", "damaged")
  tab.set_storage_full(true)
  rename_fix(tab, "Clear a 500 error", to: "Mend a 500")
  expect tab.stored(:local, "library") == "damaged" and tab.count(css(".library .alert")) == 1
  tab.set_storage_full(false)
  tab.click("Save fix")
  expect tab.stored(:local, "library.unread") == "damaged"
    and tab.count(css(".library .alert")) == 0
}

test "line breaks in an imported fix don't add steps to the reply" {
  tab = open_tab("/")
  import_file(
    tab,
    `{"fixes": [{"id": "a", "title": "Wait\n1. Go", "steps": [{"step": {"text": "Sit.\r\n2. Stand."}}]}]}`,
  )
  tab.click("New reply")
  tab.click("Add Wait 1. Go")
  expect copied_reply(tab).contains("\n\n- Wait 1. Go (step 1)\n\n1. Sit.\n    2. Stand.\n\n")
}

test "a step keeps its lines when it's written, reloaded, exported and imported" {
  mine = open_tab("/")
  mine.click("New reply")
  mine.click("New fix")
  mine.type("Title", "Block bots")
  mine.type("Step 1", "Add these lines:\n\n# Block   bots\n2. Deny from all\n- end")
  mine.type("Step 1 begins on", "Files")
  mine.click("Save fix")
  mine.click("Add Block bots")
  reply = copied_reply(mine)
  expect reply.contains(
    "\n4. Add these lines:\n    # Block bots\n    2. Deny from all\n    - end\n\nIf anything"
  )
  mine.reload()
  expect copied_reply(mine) == reply

  mine.click("Export")
  theirs = open_tab("/", browser: "colleague")
  import_file(theirs, mine.downloads()[0].body)
  theirs.click("New reply")
  theirs.click("Add Block bots")
  expect copied_reply(theirs) == reply
}

test "a file with a misspelled field is refused, and the field is named" {
  tab = open_tab("/")
  tab.click("New reply")
  file = `{"fixes":[{"id":"a","title":"Wait","plans":["vps"],"steps":[{"step":{"text":"Wait."}}]}]}`
  import_file(tab, file.replace("plans", "plan"))
  expect not tab.is_visible("Add Wait") and tab.has_text(css(".toasts"), "“fixes[0].plan”")
  import_file(tab, file.replace(`"text"`, `"shareable":true,"text"`))
  expect not tab.is_visible("Add Wait")
  expect tab.has_text(css(".toasts"), "“fixes[0].steps[0].step.shareable”")
  import_file(tab, file)
  tab.click("Add Wait")
  expect tab.is_visible("Left out. It needs Cloud VPS.")
}

test "an unknown field at any depth keeps the file's other fixes out too" {
  tab = open_tab("/")
  sound = `{"id":"a","title":"Sound","steps":[{"step":{"text":"Sit."}}]}`
  file = `{<1>"fixes":[SOUND,{<2>"id":"b","title":"B","steps":[{<3>"step":{<4>"text":"Go."}}]}]}`
  for depth in 1..=4 {
    var text = file.replace("SOUND", sound).replace("<{depth}>", "\"odd_{depth}\":null,")
    for other in 1..=4 { text = text.replace("<{other}>", "") }
    import_file(tab, text)
    expect tab.count(css(".offered")) == 12 and tab.has_text(css(".toasts"), "odd_{depth}")
  }
}

type Change = write | rename | delete | import_one | restore

fn attempt(tab: BrowserTab, change: Change) {
  match change {
    :write => write_fix(tab, "Mine", step: "Wait.")
    :rename => rename_fix(tab, "Renew the SSL certificate", to: "Mine")
    :delete => delete_fix(tab, "Allow larger uploads")
    :import_one => {
      import_file(tab, `{"fixes":[{"id":"a","title":"Wait","steps":[{"step":{"text":"Wait."}}]}]}`)
    }
    :restore => {
      tab.click("Restore stock")
      tab.click("Replace")
    }
  }
}

test "no refused change to the library shows, or is saved along with a later one" {
  set_time_limit(120s)
  tab = open_tab("/")
  rename_fix(tab, "Clear a 500 error", to: "Mend a 500")
  shown = tab.texts(css(".block"))
  stored = tab.stored(:local, "library")
  tab.set_storage_full(true)
  for at, change in Change.all {
    attempt(tab, change)
    expect tab.texts(css(".block")) == shown
    expect tab.count(css(".toasts [data-kind=error]")) == 1
    expect tab.count(css("dialog.editor")) == if at < 3 { 1 } else { 0 }
    if tab.is_visible("Cancel") { tab.click("Cancel") }
    if tab.is_visible("Discard") { tab.click("Discard") }
    wait(10s)
  }

  tab.set_storage_full(false)
  tab.click("Edit Mend a 500")
  tab.click("Save fix")
  tab.reload()
  expect tab.texts(css(".block")) == shown and tab.stored(:local, "library") == stored
}

const backs_up_twice = `{"fixes":[`
  + `{"id":"a","title":"A","steps":[{"step":{"text":"Back up.","screen":"backups","leads_to":"backups","is_shareable":true}},{"step":{"text":"Edit the file.","screen":"files"}}]},`
  + `{"id":"b","title":"B","steps":[{"step":{"text":"Back up.","screen":"backups","is_shareable":true}},{"step":{"text":"Add the job.","screen":"cron"}}]}]}`

test "a step that ends where it begins merges with one that stays on the same screen" {
  set_time_limit(120s)
  tab = open_tab("/")
  if each(true, false) {
    import_file(tab, backs_up_twice)
  } else {
    tab.store(:local, "library", backs_up_twice)
    tab.reload()
  }

  tab.click("New reply")
  tab.click("Add A")
  tab.click("Add B")
  steps = tab.texts(css(".instruction"))
  expect steps.size == 10 and steps[3] == "Back up." and steps.count(it => it == "Back up.") == 1
  reply = copied_reply(tab)
  expect reply.contains("\n- A (steps 4, 7)\n- B (steps 4, 10)\n")

  tab.click("Edit A")
  tab.click("Save fix")
  expect copied_reply(tab) == reply
}
