// A step's lines, from the editor or a file to the copied letter.
import test_tabs { css, open_tab }
import ./customers { Customer }
import ./drafts { DraftFix }
import ./editor { begin_writing }
import ./fixes { Fix, SavedStep }
import ./helpers { copied_reply, import_file }
import ./letter { Letter, steps_read }
import ./reply { Reply }
import ./steps { Step }

with test_tabs

const customer = Customer { plan: :business, panel: :plesk }

test "the editor and the preview show each of a step's lines" {
  tab = begin_writing()
  tab.resize(1440, 900)
  one_line = tab.bounding_box("Step 1").height
  tab.type("Step 1", "Paste:\n\na\nb")
  expect tab.bounding_box("Step 1").height > 2.0 * one_line
  tab.click("Save fix")
  tab.click("Add Let scripts run longer")
  expect tab.bounding_box(css(".instruction", text: "Paste: a b")).height
    > 3.0 * tab.bounding_box(css(".instruction", text: "Try your upload again.")).height
  tab.click("Edit Let scripts run longer")
  expect tab.value("Step 1") == "Paste:\na\nb"
}

test "a step keeps its lines when it's written, reloaded, exported and imported" {
  mine = open_tab("/")
  mine.click("New reply")
  mine.click("New fix")
  mine.type("Title", "Block bots")
  mine.type("Step 1", "Add these lines:\n\n# Block   bots\n2. Deny from all\n- end")
  mine.type("Step 1 begins on", "Files")
  mine.click("Save fix")
  mine.click("Add Block bots")
  reply = copied_reply(mine)
  expect reply.contains(
    "\n4. Add these lines:\n    # Block bots\n    2. Deny from all\n    - end\n\nIf anything"
  )
  mine.reload()
  expect copied_reply(mine) == reply

  mine.click("Export")
  theirs = open_tab("/", browser: "colleague")
  import_file(theirs, mine.downloads()[0].body)
  theirs.click("New reply")
  theirs.click("Add Block bots")
  expect copied_reply(theirs) == reply
}

test "line breaks in an imported fix don't add steps to the reply" {
  tab = open_tab("/")
  import_file(
    tab,
    `{"fixes": [{"id": "a", "title": "Wait\n1. Go", "steps": [{"step": {"text": "Sit.\r\n2. Stand."}}]}]}`,
  )
  tab.click("New reply")
  tab.click("Add Wait 1. Go")
  expect copied_reply(tab).contains("\n\n- Wait 1. Go (step 1)\n\n1. Sit.\n    2. Stand.\n\n")
}

// A line of a step as it's typed, and as she should get it, if at all.
table Typed | text: Str               | sent: Str? {
  plain     | "Deny from all"         | "Deny from all"
  comment   | "# Block   bots"        | "# Block bots"
  numbered  | "2. Sit."               | "2. Sit."
  listed    | "\t- More (steps 1–2) " | "- More (steps 1–2)"
  filled    | `  memory = {memory}`   | "memory = 512M"
  empty     | ""                      | none
  spaces    | " \u{a0}\t"             | none
}

table Break | text: Str {
  unix      | "\n"
  windows   | "\r\n"
  old_mac   | "\r"
}

test "she reads every line of every step, in order, however it was typed" (
  typed: List<List<(Typed, Break)>>,
) {
  written = typed.filter(lines => lines.any(((line, _)) => line.sent is not none))
  steps = written.map(lines => SavedStep {
    step: Step { text: lines.map(((line, end)) => "{line.text}{end.text}").join(""), screen: none },
  })

  imported = Fix { id: "a", title: "A", steps }
  for fix in [imported, DraftFix.of(imported).finished()] {
    expect steps_read(Letter { reply: Reply([fix], customer) }.text())
      == written.map(lines => lines.filter_map(((line, _)) => line.sent.map(sent => "{sent}")))
  }
}
