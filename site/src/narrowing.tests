// Only this, on the page and then as a rule.
import test_tabs { BrowserTab, css, open_tab }
import ./customers { Customer, Plan }
import ./fixes { SavedStep }
import ./helpers {
  cdn, certificate, copied_reply, import_file, memory, nameservers, new_reply, redis, uploads,
}
import ./links { secure_file }
import ./screens { Panel }
import ./steps { Step }
import ./stock { stock_fixes }

with test_tabs

pub fn narrowed_to(title: Str) -> BrowserTab {
  tab = open_tab("/")
  tab.click("Only this: {title}")
  tab
}

pub fn is_whole(tab: BrowserTab, steps: Int) -> Bool {
  tab.count(css(".step")) == steps and not tab.is_visible("Show all")
}

pub fn shows_only(tab: BrowserTab, title: Str, steps: Int) -> Bool {
  tab.count(css(".step")) == steps and tab.is_visible("Showing only “{title}”.")
}

const uploads_letter = """
  Hi Maya,

  Thanks for getting in touch. Here’s what to do:

  - Allow larger uploads (steps 4–6, 9–10)

  1. Sign in to your client area.
  2. Click “Open cPanel”. It opens in a new tab.
  3. Under Software, open “Select PHP Version”.
  4. Expand the “Options” section.
  5. Set “upload_max_filesize” and “post_max_size” to 256M.
  6. Click “Apply”. This takes you back to the panel’s home.

  Nearly there. I’ve saved the restarts for last:

  7. Close the cPanel tab to return to your client area.
  8. Click “Services” in the top bar.
  9. Click “Restart” beside PHP, and wait for it to show “Running”.
  10. Try your upload again.

  If anything looks different, reply with the step’s number and I’ll take it from there.

  The support team

  """

test "Only this gives a letter of its own, and leaves the ticket's list as it was" {
  tab = open_tab("/")
  listed = tab.texts(css(".chosen"))
  expect tab.texts(css(".only-this")) == ["Only this", "Only this", "Only this"]
  expect tab.count(css(".flagged .only-this")) == 0 and tab.is_visible("Pasted one by one")
  tab.click("Only this: {uploads}")
  expect shows_only(tab, uploads, 10)
  expect tab.texts(css(".showing-only")) == ["Showing only “{uploads}”. Show all"]
  expect listed.size == 4 and tab.texts(css(".chosen")) == listed
  expect tab.is_visible("1 fix left out") and not tab.is_visible("Pasted one by one")
  expect copied_reply(tab) == uploads_letter
  for at, text in tab.texts(css(".instruction")) {
    expect uploads_letter.contains("\n{at + 1}. {text}\n")
  }

  tab.click("Plain text")
  expect tab.texts(css("pre"))[0].words().list() == uploads_letter.words().list()
}

test "Only this switches between fixes, and Show all gives the first letter again" {
  tab = open_tab("/")
  whole = copied_reply(tab)
  tab.click("Only this: {uploads}")
  tab.click("Only this: {certificate}")
  expect shows_only(tab, certificate, 8)
  expect tab.texts(css(".contents li")) == ["{certificate} (steps 4, 7–8)"]
  expect tab.count(css(".track")) == 11 and tab.count(css(".track.color-2")) == 11
  expect tab.texts(css(".chosen:has(.color-2) b")) == [certificate]
  tab.click("Show all")
  expect is_whole(tab, 15) and copied_reply(tab) == whole
  expect tab.stored(:local, "ticket") is none
}

test "a narrowed letter follows the customer, the sign-off and the fix" {
  set_time_limit(120s)
  tab = narrowed_to(uploads)
  tab.click("Starter")
  tab.click("Plesk")
  expect shows_only(tab, uploads, 6) and not copied_reply(tab).contains("estart")
  expect tab.texts(css(".instruction"))[3]
    == "Set “upload_max_filesize” and “post_max_size” to 64M."
  expect tab.texts(css(".contents li")) == ["{uploads} (steps 4–6)"]

  tab.type("Name", "Ana")
  tab.type("Closing note", "Sorry about that.")
  tab.type("Signature", "Sam")
  tab.click("Edit {uploads}")
  tab.type("Title", "Allow big photos")
  tab.type("Step 5", "Try again.")
  tab.click("Save fix")
  copied = copied_reply(tab)
  expect shows_only(tab, "Allow big photos", 6)
  expect copied.starts_with("Hi Ana,\n") and copied.ends_with("\nSam\n")
  expect copied.contains("\n6. Try again.\n\nSorry about that.\n")
}

test "the whole reply comes back when the fix is left out, and stays" {
  tab = open_tab("/")
  tab.click("Cloud VPS")
  expect is_whole(tab, 28)
  tab.click("Only this: {redis}")
  expect shows_only(tab, redis, 18)
  expect tab.texts(css(".contents li")) == ["{redis} (steps 4, 7, 13, 17–18)"]
  tab.click("Business")
  expect is_whole(tab, 15)
  tab.click("Cloud VPS")
  expect is_whole(tab, 28)
}

test "removing a fix ends narrowing, and a reply of one fix has no Only this" {
  tab = narrowed_to(memory)
  tab.click("Remove {uploads}")
  expect is_whole(tab, 13) and tab.count(css(".only-this")) == 2
  tab.click("Remove {certificate}")
  expect is_whole(tab, 10) and tab.count(css(".only-this")) == 0
}

test "no other order is offered while the letter is narrowed" {
  tab = open_tab("/")
  tab.click("Add {cdn}")
  tab.click("Add Make room in a full mailbox")
  expect is_whole(tab, 24) and tab.is_visible("Reorder to save 2 steps")
  tab.click("Only this: {cdn}")
  expect shows_only(tab, cdn, 4) and not tab.screen().contains("Reorder")
  expect tab.texts(css(".contents li")) == ["{cdn} (steps 3–4)"]
  tab.click("Show all")
  expect is_whole(tab, 24) and tab.is_visible("Reorder to save 2 steps")
}

test "New reply ends narrowing, even if it's undone" {
  tab = narrowed_to(uploads)
  tab.click("New reply")
  expect is_whole(tab, 0)
  tab.click("Undo")
  expect is_whole(tab, 15)
}

test "narrowing outlasts a new order, and the other fixes' being left out" {
  tab = narrowed_to(uploads)
  tab.store(:local, "ticket", `{"fix_ids":["redis","certificate","uploads","memory"]}`)
  expect shows_only(tab, uploads, 7)
  tab.store(:local, "ticket", `{"fix_ids":["redis","certificate","memory","uploads"]}`)
  expect tab.texts(css(".contents li:has(.color-2) b")) == [uploads]
  tab.store(:local, "ticket", `{"fix_ids":["cdn","uploads"]}`)
  tab.click("Business")
  tab.click("Only this: {uploads}")
  tab.click("Starter")
  expect shows_only(tab, uploads, 7) and tab.count(css(".only-this")) == 0
  tab.click("Business")
  expect shows_only(tab, uploads, 10)
}

test "pointing at a fix picks out its steps in a narrowed letter, if it has any there" {
  tab = narrowed_to(certificate)
  tab.hover(css(".chosen b", text: certificate))
  expect tab.texts(css(".step:not(.dimmed) .count")) == ["4.", "7.", "8."]
  tab.hover(css(".chosen b", text: memory))
  expect tab.count(css(".dimmed")) == 0
}

test "Only this keeps what a fix needs and says so, until a need is left out" {
  tab = new_reply([nameservers])
  import_file(tab, secure_file)
  tab.click("Add Turn on HSTS")
  tab.click("Only this: Force HTTPS")
  expect tab.is_visible("Showing only “Force HTTPS”.")
  expect tab.is_visible("What it needs stays in the letter: “{certificate}”.")
  expect tab.texts(css(".contents b")) == [certificate, "Force HTTPS"]
  expect tab.texts(css(".contents li:has(.color-1.shape-origin) b")) == [certificate]
  expect tab.texts(css(".contents li:has(.color-2.shape-origin) b")) == ["Force HTTPS"]
  expect tab.count(css(".goes-after")) == 4 and not tab.is_visible("Pasted one by one")

  tab.click("Only this: Turn on HSTS")
  expect tab.texts(css(".contents b")) == tab.texts(css(".chosen b"))[1..]
  tab.click("Starter")
  expect tab.texts(css(".contents b")) == [nameservers, certificate, "Force HTTPS"]
  expect not tab.is_visible("Show all")
}

test "each stock fix is sent as if it were the only one chosen" (plan: Plan, panel: Panel) {
  customer = Customer { plan, panel }
  whole = Reply(stock_fixes, customer)
  for fix in whole.fixes { expect narrow(whole, fix) == Reply([fix], customer) }
}

fn linked(id: Str, needs: List<Text> = [], after: List<Text> = []) -> Fix {
  Fix { id, title: id, needs, after, steps: [SavedStep { step: Step { text: id, screen: none } }] }
}

test "a fix keeps its chain of needs, but not what it goes after or what needs it" {
  only = linked("only", needs: ["near"], after: ["earlier"])
  others = [linked("near", needs: ["far"]), linked("far"), linked("earlier")]
  narrowed = narrow(Reply([only, linked("later", needs: ["only"])] + others, Customer {}), only)
  expect narrowed.fixes.map(fix => fix.id) == ["only", "near", "far"]
  expect narrowed.lines.map(line => line.step.text) == ["far", "near", "only"]
}

// There are few ids, so that generated needs make chains, and loops as in a hand-written library.
type Id = a | b | c | d | e

test "a narrowed reply has just the fixes that a chain of needs leads to" (pairs: List<(Id, Id)>) {
  fixes = Id.all.map(
    id => linked(id.name, needs: pairs.filter(it => it.0 == id).map(it => "{it.1.name}"))
  )

  whole = Reply(fixes, Customer {})
  for only in fixes {
    var reached: Set<Text> = Set.of([only.id])
    for _ in fixes {
      for id in fixes.filter(fix => reached.has(fix.id)).flat_map(fix => fix.needs) {
        reached.add(id)
      }
    }

    expect narrow(whole, only).fixes == fixes.filter(fix => reached.has(fix.id))
  }
}
