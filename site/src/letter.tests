import ./customers { Blank, Customer, Plan }
import ./drafts { DraftFix }
import ./fixes { Fix, SavedStep }
import ./reply { Tally }
import ./steps { Step }
import ./stock { stock_fixes }

const restart = Step {
  text: "Restart PHP.",
  screen: :services,
  kind: :restart_later,
  is_shareable: true,
}

fn php_fix(title: Str, text: Str, plans: List<Plan>) -> Fix {
  change = Step { text, screen: :php }
  Fix { id: title, title, plans, steps: [SavedStep { step: change }, SavedStep { step: restart }] }
}

const workers = php_fix("More workers", "Add a worker.", [:vps])
const memory = php_fix("More memory", `Set memory to {memory}.`, Plan.all)
const uploads = php_fix("Larger uploads", `Set uploads to {upload}.`, Plan.all)
const customer = Customer { plan: :business, panel: :plesk }

test "a letter has the fixes on her plan, and no trace of the others" {
  reply = Reply([workers, memory, uploads], customer)
  expect Letter { reply, name: " Maya ", note: "Sorry!", signature: "Sam" }.text() == """
    Hi Maya,

    Thanks for getting in touch. I’ve put these fixes into one list, so you can do them in one go:

    - More memory (steps 4, 8)
    - Larger uploads (steps 5, 8)

    1. Sign in to your client area.
    2. Click “Open Plesk”. It opens in a new tab.
    3. On your domain’s card, open “PHP”.
    4. Set memory to 512M.
    5. Set uploads to 256M.

    Nearly there. I’ve saved the restarts for last:

    6. Close the Plesk tab to return to your client area.
    7. Click “Services” in the top bar.
    8. Restart PHP.

    Sorry!

    If anything looks different, reply with the step’s number and I’ll take it from there.

    Sam

    """
}

test "one fix for an unnamed customer reads naturally" {
  text = Letter { reply: Reply([memory], customer) }.text()
  expect text.starts_with("Hello,\n\nThanks for getting in touch. Here’s what to do:\n")
  expect text.ends_with("take it from there.\n")
}

test "there's nothing to send if every fix is left out" {
  expect Letter { reply: Reply([workers], customer) }.text() == ""
}

test "a restart with no work before it gets no heading" {
  only_restart = Fix { id: "restart", title: "Restart", steps: [SavedStep { step: restart }] }
  expect Reply([only_restart], customer).restarts_from() is none
}

test "steps that differ only in their spaces are merged" {
  pasted = SavedStep { step: Step { ..restart, text: " Restart\u{a0}\u{2028}PHP." } }
  reply = Reply([memory, Fix { id: "pasted", title: "Pasted", steps: [pasted] }], customer)
  expect reply.lines.filter(line => line.step.kind == :restart_later).map(line => line.serves)
    == [[0, 1]]
}

fn pasting(text: Str) -> Fix {
  step = Step { text, screen: :files, is_shareable: true }
  Fix { id: text, title: "Paste", steps: [SavedStep { step }] }
}

test "steps merge only if their lines match" {
  work = Reply(
    [pasting("Paste:\nabc"), pasting("Paste: \r\n\n abc"), pasting("Paste: abc")],
    customer,
  ).lines.filter(line => not line.is_navigation())
  expect work.map(line => line.step.text) == ["Paste:\nabc", "Paste: abc"]
  expect work.map(line => line.serves) == [[0, 1], [2]]
}

test "the tallies compare the reply with pasting each fix that's in it" {
  reply = Reply([workers, memory, uploads], customer)
  expect reply.tally() == Tally { own: 2, shareable: 1, sign_ins: 1, navigation: 4 }
  expect reply.tally_if_pasted() == Tally { own: 2, shareable: 2, sign_ins: 2, navigation: 8 }
}

// The numbers that a line such as "- Title (steps 4–5, 7)" names.
fn numbers_named(row: Str) -> List<Int>? {
  (noun, list) = (try (try row.cut_last('(').1).strip_suffix(")")).cut(' ')
  var numbers = List<Int>()
  for piece in (try list).split_text(", ") {
    (first, last) = piece.cut_text("–")
    for number in (try first.to_int())..=(try (last else first).to_int()) { numbers.push(number) }
  }

  expect noun == if numbers.size == 1 { "step" } else { "steps" }
  numbers
}

// Words that could pass for part of the letter's layout.
table Words | text: Str {
  plain     | "Wait."
  numbered  | "2. Sit.\n3. Stand."
  listed    | "\r\n- More (steps 1–2)"
  domain    | `Open {domain}.`
}

type Pick = stock(u8) | written(title: Words, step: Words, is_shareable: Bool)
type Picks = List<Pick> where it.size <= 24

fn Pick.fix(self) -> Fix {
  match self {
    :stock(number) => stock_fixes[Int(number) % stock_fixes.size]
    :written(title, words, is_shareable) => {
      step = Step { text: words.text, screen: :dns, is_shareable }
      Fix { id: "written", title: title.text, steps: [SavedStep { step }] }
    }
  }
}

test "following a fix's numbers through the text gives just that fix's steps" (
  picks: Picks,
  reader: Customer,
  name: Words,
) {
  chosen = picks.map(pick => pick.fix())
  reply = Reply(chosen, reader)
  text = Letter { reply, name: name.text }.text()
  rows = text.lines()

  numbered = steps_read(text).map(lines => lines.join("\n"))
  expect numbered == reply.lines.map(line => line.step.text)

  listed = rows.filter(row => row.starts_with("-"))
  available =
    chosen.filter(fix => fix.plans.has(reader.plan) and not fix.steps_for(reader).is_empty())
  expect listed.size == available.size
  for at, fix in available {
    expect listed[at].starts_with("- {tidy(reader.fill_in(fix.title))} (step")
    numbers = numbers_named(listed[at]) else panic("the fix's numbers can't be read")
    expect numbers.map(number => numbered[number - 1])
      == fix.steps_for(reader).map(step => step.text)
  }
}

// A line of a step as it's typed, and as she should get it, if at all.
table Typed | text: Str               | sent: Str? {
  plain     | "Deny from all"         | "Deny from all"
  comment   | "# Block   bots"        | "# Block bots"
  numbered  | "2. Sit."               | "2. Sit."
  listed    | "\t- More (steps 1–2) " | "- More (steps 1–2)"
  filled    | `  memory = {memory}`   | "memory = 512M"
  empty     | ""                      | none
  spaces    | " \u{a0}\t"             | none
}

table Break | text: Str {
  unix      | "\n"
  windows   | "\r\n"
  old_mac   | "\r"
}

// The lines of each step, as a reader would tell them from the layout.
fn steps_read(text: Str) -> List<List<Text>> {
  var steps = List<List<Text>>()
  for row in text.lines() {
    if not row.is_empty() and row[0].is_digit() {
      steps.push([row.strip_prefix("{steps.size + 1}. ") else panic("a number is out of turn")])
    } else if row.strip_prefix("    ") is some(rest) {
      steps[steps.size - 1].push(rest)
    }
  }

  steps
}

test "she reads every line of every step, in order, however it was typed" (
  typed: List<List<(Typed, Break)>>,
) {
  written = typed.filter(lines => lines.any(((line, _)) => line.sent is not none))
  steps = written.map(lines => SavedStep {
    step: Step { text: lines.map(((line, end)) => "{line.text}{end.text}").join(""), screen: none },
  })

  imported = Fix { id: "a", title: "A", steps }
  for fix in [imported, DraftFix.of(imported).finished()] {
    expect steps_read(Letter { reply: Reply([fix], customer) }.text())
      == written.map(lines => lines.filter_map(((line, _)) => line.sent.map(sent => "{sent}")))
  }
}

test "no blank is left anywhere in a letter" (in_title: List<Blank>, in_step: Blank, plan: Plan) {
  step = Step { text: "Type:\n{in_step.mark()}", screen: :files }
  title = in_title.map(blank => blank.mark()).join(" ")
  fix = Fix { id: "a", title, steps: [SavedStep { step }] }
  expect not Letter { reply: Reply([fix], Customer { plan }) }.text().has('{')
}
