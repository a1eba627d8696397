// The warning that one fix overtakes another.
import random
import test_tabs { BrowserTab, css }
import ./customers { Customer }
import ./fixes { Fix, SavedStep }
import ./helpers { copied_reply, new_reply, plugin }
import ./screens { Screen }
import ./steps { Step }
import ./stock { stock_fixes }

with test_tabs

pub const restore = "Restore a folder"

fn on(screen: Screen?, text: Str, is_shareable: Bool = false) -> SavedStep {
  SavedStep { step: Step { text, screen, is_shareable } }
}

pub const restore_folder = Fix {
  id: "restore",
  title: restore,
  steps: [
    on(:installs, "Turn on “Safe mode” for your site."),
    on(:files, "Restore the folder."),
    on(:installs, "Turn “Safe mode” off again."),
  ],
}

pub fn warnings(tab: BrowserTab) -> List<Text> { tab.texts(css(".reply .alert")) }

test "the agent is warned when Safe mode goes off too soon, until a link mends it" {
  set_time_limit(120s)
  tab = new_reply([plugin, restore], plan: "Starter", own_fixes: [restore_folder])
  steps = tab.texts(css(".instruction"))
  expect steps.size == 18
  expect steps[11] == "Turn “Safe mode” off again." and steps[15] == "Restore the folder."
  warning = "Check step 12. It’s done for another fix before “Restore a folder” is ready for it."
  expect warnings(tab) == [warning]
  tab.click("Plain text")
  expect warnings(tab) == [warning] and not tab.has_text(css("pre"), "Check step")
  copied = copied_reply(tab)
  expect copied.contains("\n16. Restore the folder.\n") and not copied.contains("Check step")

  tab.click("Edit {restore}")
  tab.type("Goes after", "broken plugin")
  tab.click(css("[role=option]", text: plugin))
  tab.click("Save fix")
  expect tab.has_text(css("pre"), "- {restore} (steps 13, 16, 18)") and warnings(tab).is_empty()
}

fn in_maintenance(title: Str, work: SavedStep) -> Fix {
  turn_on = on(:installs, "Turn on maintenance mode.", is_shareable: true)
  turn_off = on(:installs, "Turn maintenance mode off.", is_shareable: true)
  Fix { id: title, title, steps: [turn_on, work, turn_off] }
}

const update = in_maintenance("A", on(:plugins, "Update the plugin."))
const update_and_check = Fix { ..update, steps: update.steps + [on(none, "Check the site.")] }
const convert = Fix { ..in_maintenance("B", on(:databases, "Convert the tables.")), after: ["A"] }
const too_soon_for_b = "Check step 9. It’s done for another fix before “B” is ready for it."

test "a shareable switch is warned of too, in the letter that's shown" {
  set_time_limit(120s)
  tab = new_reply(["A", "B"], plan: "Starter", own_fixes: [update_and_check, convert])
  expect tab.count(css(".step")) == 15 and warnings(tab) == [too_soon_for_b]
  tab.click("Only this: B")
  expect warnings(tab).is_empty()
  tab.click("Show all")
  expect warnings(tab) == [too_soon_for_b]

  tab.click("Edit A")
  tab.click("Remove step 4")
  tab.click("Save fix")
  steps = tab.texts(css(".instruction"))
  expect steps.size == 13 and steps.find("Turn maintenance mode off.") == 12
  expect warnings(tab).is_empty()
}

test "a narrowed letter is warned of by its own step numbers" {
  tab = new_reply(["Point your domain to us", "B"], plan: "Starter", own_fixes: [
    update_and_check,
    Fix { ..convert, needs: ["A"] },
  ])
  expect warnings(tab) == [too_soon_for_b.replace("step 9", "step 13")]
  tab.click("Only this: B")
  expect warnings(tab) == [too_soon_for_b]
}

test "each overtaken fix has a warning of its own" {
  tab = new_reply(["A", "B", "C"], plan: "Starter", own_fixes: [
    update_and_check,
    convert,
    Fix { ..convert, id: "C", title: "C" },
  ])

  expect warnings(tab) == [too_soon_for_b, too_soon_for_b.replace("“B”", "“C”")]
}

pub table Place | screen: Screen {
  client        | :cdn
  panel         | :files
  wordpress     | :plugins
}

// A fix that does its work with a switch on, perhaps after a backup.
pub data Sketch { backs_up: Bool, shares_switch: Bool, works_in: Place }

pub fn sketched(sketches: [Sketch]) -> List<Fix> {
  List.filled_by(sketches.size, at => {
    Sketch { backs_up, shares_switch, works_in } = sketches[at]
    steps: List<SavedStep> = [
      on(:backups, "Back up."),
      on(:installs, "On.", is_shareable: shares_switch),
      on(works_in.screen, "Work."),
      on(:installs, "Off.", is_shareable: shares_switch),
    ]

    Fix { id: "{at}", title: "Fix {at}", steps: steps[if backs_up { 0 } else { 1 }..] }
  })
}

// Follows the letter as she would, and gives the fixes whose work she does with the switch off.
pub fn unprotected(reply: Reply) -> List<Fix> {
  var is_on = false, found = List<Fix>()
  for line in reply.lines {
    if line.step.text is "On." | "Off." { is_on = line.step.text == "On." }
    if line.step.text == "Work." and not is_on { found.push(reply.fixes[line.serves[0]]) }
  }

  found
}

test "every fix that she'd do with its switch off is warned of" (sketches: List<Sketch>) {
  set_time_limit(120s)
  reply = Reply(sketched(sketches), Customer {})
  warned_of = overtaken_in(reply).map(found => found.fix)
  for fix in unprotected(reply) { expect warned_of.has(fix) }
}

fn titled(title: Str, steps: List<SavedStep>) -> Fix { Fix { id: title, title, steps } }

// A's last step comes between B's first, which they share, and the rest of B's.
fn overtakes_b(last: SavedStep, rest: List<SavedStep>) -> Bool {
  start = on(:backups, "Back up.", is_shareable: true)
  fixes = [titled("A", [start, last, on(:cron, "Finish.")]), titled("B", [start] + rest)]
  overtaken_in(Reply(fixes, Customer {})).any(found => found.fix.id == "B")
}

test "a step overtakes by its words and screen, unless it's a restart or works anywhere" {
  (work, off) = (on(:files, "Work."), on(:installs, "Off."))
  restart = SavedStep { step: Step { ..off.step, kind: :restart_now } }
  expect overtakes_b(off, [work, off]) and overtakes_b(off, [work, restart])
  expect not overtakes_b(off, [off, work, off])
  expect not overtakes_b(on(:installs, "Other."), [work, off])
  expect not overtakes_b(on(:php, "Off."), [work, off])
  expect not overtakes_b(restart, [work, restart])
  expect not overtakes_b(on(none, "Off."), [work, on(none, "Off.")])
}

test "the stock fixes don't overtake each other" (seed: u32, customer: Customer) {
  var fixes = stock_fixes, dice = random.new(seed)
  dice.shuffle(edit fixes)
  expect overtaken_in(Reply(fixes[..dice.below(fixes.size + 1)], customer)).is_empty()
}
