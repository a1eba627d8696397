// The letter as she reads it.
import test_tabs { css, open_tab }
import ./customers { Customer, Plan }
import ./fixes { Fix, SavedStep }
import ./helpers { copied_reply }
import ./steps { Step }
import ./stock { stock_fixes }

pub const restart = Step {
  text: "Restart PHP.",
  screen: :services,
  kind: :restart_later,
  is_shareable: true,
}

fn php_fix(title: Str, text: Str, plans: List<Plan>) -> Fix {
  change = Step { text, screen: :php }
  Fix { id: title, title, plans, steps: [SavedStep { step: change }, SavedStep { step: restart }] }
}

pub const more_workers = php_fix("More workers", "Add a worker.", [:vps])
pub const more_memory = php_fix("More memory", `Set memory to {memory}.`, Plan.all)
pub const larger_uploads = php_fix("Larger uploads", `Set uploads to {upload}.`, Plan.all)
const customer = Customer { plan: :business, panel: :plesk }

test "a letter has the fixes on her plan, and no trace of the others" {
  reply = Reply([more_workers, more_memory, larger_uploads], customer)
  expect Letter { reply, name: " Maya ", note: "Sorry!", signature: "Sam" }.text() == """
    Hi Maya,

    Thanks for getting in touch. I’ve put these fixes into one list, so you can do them in one go:

    - More memory (steps 4, 8)
    - Larger uploads (steps 5, 8)

    1. Sign in to your client area.
    2. Click “Open Plesk”. It opens in a new tab.
    3. On your domain’s card, open “PHP”.
    4. Set memory to 512M.
    5. Set uploads to 256M.

    Nearly there. I’ve saved the restarts for last:

    6. Close the Plesk tab to return to your client area.
    7. Click “Services” in the top bar.
    8. Restart PHP.

    Sorry!

    If anything looks different, reply with the step’s number and I’ll take it from there.

    Sam

    """
}

test "one fix for an unnamed customer reads naturally" {
  text = Letter { reply: Reply([more_memory], customer) }.text()
  expect text.starts_with("Hello,\n\nThanks for getting in touch. Here’s what to do:\n")
  expect text.ends_with("take it from there.\n")
}

test "there's nothing to send if every fix is left out" {
  expect Letter { reply: Reply([more_workers], customer) }.text() == ""
}

test "a restart with no work before it gets no heading" {
  only_restart = Fix { id: "restart", title: "Restart", steps: [SavedStep { step: restart }] }
  expect Reply([only_restart], customer).restarts_from() is none
}

// The numbers that a line such as "- Title (steps 4–5, 7)" names.
fn numbers_named(row: Str) -> List<Int>? {
  (noun, list) = (try (try row.cut_last('(').1).strip_suffix(")")).cut(' ')
  var numbers = List<Int>()
  for piece in (try list).split_text(", ") {
    (first, last) = piece.cut_text("–")
    for number in (try first.to_int())..=(try (last else first).to_int()) { numbers.push(number) }
  }

  expect noun == if numbers.size == 1 { "step" } else { "steps" }
  numbers
}

// The lines of each step, as a reader would tell them from the layout.
pub fn steps_read(text: Str) -> List<List<Text>> {
  var steps = List<List<Text>>()
  for row in text.lines() {
    if not row.is_empty() and row[0].is_digit() {
      steps.push([row.strip_prefix("{steps.size + 1}. ") else panic("a number is out of turn")])
    } else if row.strip_prefix("    ") is some(rest) {
      steps[steps.size - 1].push(rest)
    }
  }

  steps
}

// Words that could pass for part of the letter's layout.
table Words | text: Str {
  plain     | "Wait."
  numbered  | "2. Sit.\n3. Stand."
  listed    | "\r\n- More (steps 1–2)"
  domain    | `Open {domain}.`
}

type Pick = stock(u8) | written(title: Words, step: Words, is_shareable: Bool)
type Picks = List<Pick> where it.size <= 24

fn Pick.fix(self) -> Fix {
  match self {
    :stock(number) => stock_fixes[Int(number) % stock_fixes.size]
    :written(title, words, is_shareable) => {
      step = Step { text: words.text, screen: :dns, is_shareable }
      Fix { id: "written", title: title.text, steps: [SavedStep { step }] }
    }
  }
}

test "following a fix's numbers through the text gives just that fix's steps" (
  picks: Picks,
  reader: Customer,
  name: Words,
) {
  chosen = picks.map(pick => pick.fix())
  reply = Reply(chosen, reader)
  text = Letter { reply, name: name.text }.text()
  rows = text.lines()

  numbered = steps_read(text).map(lines => lines.join("\n"))
  expect numbered == reply.lines.map(line => line.step.text)

  listed = rows.filter(row => row.starts_with("-"))
  available =
    chosen.filter(fix => fix.plans.has(reader.plan) and not fix.steps_for(reader).is_empty())
  expect listed.size == available.size
  for at, fix in available {
    expect listed[at].starts_with("- {tidy(reader.fill_in(fix.title))} (step")
    numbers = numbers_named(listed[at]) else panic("the fix's numbers can't be read")
    expect numbers.map(number => numbered[number - 1])
      == fix.steps_for(reader).map(step => step.text)
  }
}

test "what's copied is what's shown" with test_tabs {
  tab = open_tab("/")
  tab.type("Name", "Ines")
  tab.type("Closing note", "Sorry for the wait.")
  tab.type("Signature", "Sam")
  copied = copied_reply(tab)
  expect tab.is_visible("The reply is copied.")
  expect copied.starts_with("Hi Ines,\n") and copied.ends_with("\nSam\n")
  expect tab.count(css("article p")) == 5
  for paragraph in tab.texts(css("article p")) { expect copied.contains(paragraph) }
  for at, text in tab.texts(css(".instruction")) { expect copied.contains("\n{at + 1}. {text}\n") }
  for entry in tab.texts(css(".contents li")) { expect copied.contains("\n- {entry}\n") }
  expect copied.contains("\n\n{tab.texts(css("article h3"))[0]}\n\n10. ")

  tab.click("Plain text")
  expect tab.texts(css("pre"))[0].words().list() == copied.words().list()
}
