// When two steps are the same. When those are merged is in procedure.tests.
import test_tabs { css, open_tab }
import ./customers { Customer }
import ./fixes { Fix, SavedStep }
import ./helpers { cdn, copied_reply, import_file }
import ./letter { more_memory, restart }
import ./library { Library }
import ./reply { Reply }

with test_tabs

const customer = Customer { plan: :business, panel: :plesk }

test "steps that differ only in their spaces are merged" {
  pasted = SavedStep { step: Step { ..restart, text: " Restart\u{a0}\u{2028}PHP." } }
  reply = Reply([more_memory, Fix { id: "pasted", title: "Pasted", steps: [pasted] }], customer)
  expect reply.lines.filter(line => line.step.kind == :restart_later).map(line => line.serves)
    == [[0, 1]]
}

fn pasting(text: Str) -> Fix {
  step = Step { text, screen: :files, is_shareable: true }
  Fix { id: text, title: "Paste", steps: [SavedStep { step }] }
}

test "steps merge only if their lines match" {
  work = Reply(
    [pasting("Paste:\nabc"), pasting("Paste: \r\n\n abc"), pasting("Paste: abc")],
    customer,
  ).lines.filter(line => not line.is_navigation())
  expect work.map(line => line.step.text) == ["Paste:\nabc", "Paste: abc"]
  expect work.map(line => line.serves) == [[0, 1], [2]]
}

const backs_up_twice = `{"fixes":[`
  + `{"id":"a","title":"A","steps":[{"step":{"text":"Back up.","screen":"backups","leads_to":"backups","is_shareable":true}},{"step":{"text":"Edit the file.","screen":"files"}}]},`
  + `{"id":"b","title":"B","steps":[{"step":{"text":"Back up.","screen":"backups","is_shareable":true}},{"step":{"text":"Add the job.","screen":"cron"}}]}]}`

test "a step that ends where it begins merges with one that stays on the same screen" {
  set_time_limit(120s)
  tab = open_tab("/")
  if each(true, false) {
    import_file(tab, backs_up_twice)
  } else {
    tab.store(:local, "library", backs_up_twice)
    tab.reload()
  }

  tab.click("New reply")
  tab.click("Add A")
  tab.click("Add B")
  steps = tab.texts(css(".instruction"))
  expect steps.size == 10 and steps[3] == "Back up." and steps.count(it => it == "Back up.") == 1
  reply = copied_reply(tab)
  expect reply.contains("\n- A (steps 4, 7)\n- B (steps 4, 10)\n")

  tab.click("Edit A")
  tab.click("Save fix")
  expect copied_reply(tab) == reply
}

test "a step that ends where it begins isn't offered as another step" {
  stays = SavedStep { step: Step { text: "Save it.", screen: :dns, is_shareable: true } }
  ends_there = SavedStep { step: Step { ..stays.step, leads_to: :dns } }
  fix = Fix { id: "a", title: "A", steps: [ends_there, stays] }
  expect Library([fix]).shareable_steps() == [stays]
}

const flushes_twice = `{"fixes":[`
  + `{"id":"a","title":"A","steps":[{"step":{"text":"Flush it.","screen":"cdn","is_shareable":true},"plans":["vps"]},{"step":{"text":"Sit."}}]},`
  + `{"id":"b","title":"B","steps":[{"step":{"text":"Flush it.","screen":"cdn","leads_to":"cdn","is_shareable":true}}]}]}`

test "a step is listed for reuse once, and brings its first copy's plans" {
  tab = open_tab("/")
  import_file(tab, flushes_twice)
  tab.click("New fix")
  tab.type("Title", "C")
  tab.type("Step 1", "Wait.")
  tab.click("Reuse a shareable step")
  expect tab.texts(css("[role=menuitem]")).count(item => item.contains("Flush it.")) == 1
  tab.click(css("[role=menuitem]", text: "Flush it. CDN"))
  tab.click("Save fix")
  expect tab.texts(css(".offered")).last() == "C Website · 1 step"
  tab.click("Cloud VPS")
  expect tab.texts(css(".offered")).last() == "C Website · 2 steps"
}

test "setting a step to end where it begins leaves a stock fix as it was" {
  tab = open_tab("/")
  tab.click("Edit {cdn}")
  tab.type("Step 1 ends on", "CDN")
  expect tab.value("Step 1 ends on") == "cdn"
  tab.click("Save fix")
  tab.click("Restore stock")
  expect tab.is_visible("You already have all of those fixes.")
  tab.click("Edit {cdn}")
  expect tab.value("Step 1 ends on") == ""  // That's the value of "The same screen".
}
