// Fixes that go after others or need them. How that orders single steps is in procedure.tests.
import test_tabs { BrowserTab, css, open_tab }
import ./customers { Customer }
import ./fixes { SavedStep }
import ./helpers {
  ask_to_delete, cdn, certificate, copied_reply, import_file, nameservers, new_reply, rename_fix,
}
import ./library { Library }
import ./reply { Reply }
import ./steps { Step }

with test_tabs

// The numbers of the steps that have these words.
fn numbers_of(tab: BrowserTab, words: Str) -> List<Int> {
  steps = tab.texts(css(".instruction"))
  List.filled_by(steps.size, at => at + 1).filter(number => steps[number - 1].contains(words))
}

test "the certificate is renewed after the domain points to us, whatever the ticket's order" {
  tab = new_reply([certificate, nameservers])
  steps = tab.texts(css(".instruction"))
  expect steps.size == 12 and tab.texts(css(".chosen b")) == [certificate, nameservers]
  expect copied_reply(tab)
    .contains("\n- {certificate} (steps 8, 11–12)\n- {nameservers} (steps 3–4)\n")
  expect tab.texts(css(".chosen")) == [
    "{certificate} 3 steps Goes after “{nameservers}”. Only this",
    "{nameservers} 2 steps Only this",
  ]
  expect not tab.screen().contains("Reorder")

  tab.click("Remove {certificate}")
  tab.click("Add {certificate}")
  expect tab.texts(css(".instruction")) == steps and not tab.screen().contains("Reorder")

  tab.click("Remove {nameservers}")
  expect tab.texts(css(".chosen")) == ["{certificate} 3 steps"]
  expect tab.count(css(".step")) == 8 and not tab.screen().contains("left out")
}

test "a restart that can wait doesn't hold back the fix that goes after it" {
  tab = new_reply(["Bring back missing pages", "Clear a 500 error"])
  expect tab.count(css(".step")) == 17
  expect [".htaccess", "rebuild your links", "beside the web server", "all is well"].map(
    words => numbers_of(tab, words)
  ) == [[8], [12], [16], [17]]
}

test "Redis is only started once Safe mode is off, and the backup still merges" {
  tab = new_reply(["Speed up WordPress with Redis", "Turn off a broken plugin"], plan: "Cloud VPS")
  expect tab.count(css(".step")) == 25
  expect [
    "Back up now",
    "Safe mode",
    "“Start” beside Redis",
    "“Activate”",
    "beside PHP",
    "all is well",
  ].map(words => numbers_of(tab, words)) == [[4], [6, 11], [14], [20], [24], [25]]
  expect tab.texts(css(".step:has(.badge.primary) .count")) == ["4.", "25."]
}

test "there's a note for each fix that one goes after, while both are in the reply" {
  tab = new_reply([certificate, nameservers, "Make the www address work"])
  expect tab.texts(css(".goes-after"))
    == ["Goes after “{nameservers}”.", "Goes after “Make the www address work”."]
  tab.click("Add Speed up WordPress with Redis")
  tab.click("Add Turn off a broken plugin")
  expect tab.count(css(".goes-after")) == 2
  tab.click("Cloud VPS")
  expect tab.count(css(".goes-after")) == 3
}

pub const secure_file = `{"fixes":[`
  + `{"id":"https","title":"Force HTTPS","needs":["certificate"],"steps":[{"step":{"text":"Add the redirect.","screen":"files"}}]},`
  + `{"id":"hsts","title":"Turn on HSTS","needs":["https","cdn"],"steps":[{"step":{"text":"Add the header.","screen":"files"}}]}]}`

const needs_certificate = "Left out. It needs “{certificate}”."
const needs_missing = "Left out. It needs a fix that isn’t in the library."

test "a fix brings its chain of needs, and is left out while any of it is" {
  tab = new_reply([])
  import_file(tab, secure_file)
  tab.click("Add Turn on HSTS")
  all_four: List<Text> = [certificate, "Force HTTPS", "Purge the CDN cache", "Turn on HSTS"]
  expect tab.texts(css(".chosen b")) == all_four and tab.count(css(".flagged")) == 0
  expect tab.texts(css(".savings b"))[0] == "20 steps"
  expect tab.texts(css(".goes-after")) == all_four[..3].map(title => "Goes after “{title}”.")

  tab.click("Starter")
  expect tab.is_visible("2 fixes left out") and tab.count(css(".add-need")) == 0
  expect tab.texts(css(".flagged small"))[1] == "Left out. It needs “Purge the CDN cache”."

  tab.click("Business")
  tab.click("Remove {certificate}")
  expect tab.texts(css(".contents b")) == ["Purge the CDN cache"]
  expect tab.texts(css(".flagged"))
    == ["Force HTTPS {needs_certificate} Add", "Turn on HSTS Left out. It needs “Force HTTPS”."]

  tab.click("Add needed fix: {certificate}")
  expect tab.texts(css(".chosen b")) == all_four and tab.texts(css(".contents b")) == all_four
}

test "a fix brings its needs when it's dragged in or suggested" {
  tab = new_reply([nameservers])
  tab.resize(1440, 1400)
  import_file(tab, secure_file.replace(`"needs"`, `"cues":["http"],"needs"`))
  tab.type("Search fixes", "force")
  tab.drag(css(".offered b", text: "Force HTTPS"), css(".chosen b", text: nameservers))
  expect tab.texts(css(".chosen b")) == [certificate, "Force HTTPS", nameservers]
  tab.type("Message", "It opens over http.")
  tab.click("Add suggested fix: Turn on HSTS")
  expect tab.texts(css(".chosen b"))[3..] == ["Purge the CDN cache", "Turn on HSTS"]
}

test "a link to a deleted fix is kept, and works again when that fix is back" {
  tab = new_reply([])
  import_file(tab, secure_file)
  tab.click("Add Force HTTPS")
  ask_to_delete(tab, certificate)
  expect tab.is_visible("It’s needed by “Force HTTPS”.")
  tab.click("Delete")
  expect tab.texts(css(".chosen")) == ["Force HTTPS {needs_missing}"]
    and tab.is_disabled("Copy reply")

  rename_fix(tab, "Force HTTPS", to: "Always HTTPS")
  tab.reload()
  expect tab.texts(css(".chosen")) == ["Always HTTPS {needs_missing}"]
  tab.click("Restore stock")
  expect tab.texts(css(".chosen")) == ["Always HTTPS {needs_certificate} Add"]
}

const needy_file = `{"fixes":[`
  + `{"id":"a","title":"A","needs":["cdn","www"],"steps":[{"step":{"text":"Sit."}}]},`
  + `{"id":"b","title":"B","needs":["cdn"],"steps":[{"step":{"text":"Stand."},"panels":["plesk"]}]},`
  + `{"id":"c","title":"C","needs":["a"],"steps":[{"step":{"text":"Go."}}]}]}`

test "Only this names each need of a fix, and Delete names each fix that needs one directly" {
  set_time_limit(120s)
  www = "Make the www address work"
  tab = open_tab("/")
  import_file(tab, needy_file)
  expect tab.texts(css(".offered")).has("B Website · No steps apply")
  tab.click("Add A")
  tab.click("Only this: A")
  expect tab.is_visible("What it needs stays in the letter: “{cdn}” and “{www}”.")
  expect tab.count(css(".step")) == 10
  expect tab.texts(css(".contents li")) == ["{cdn} (steps 3–4)", "{www} (steps 8–9)", "A (step 10)"]
  ask_to_delete(tab, cdn)
  expect tab.is_visible("It’s needed by “A” and “B”.") and not tab.screen().contains("“C”")
}

const looping_file = `{"fixes":[`
  + `{"id":"wait","title":"Wait","steps":[{"step":{"text":"Wait."}}]},`
  + `{"id":"https","title":"Force HTTPS","after":["hsts"],"steps":[{"step":{"text":"Add the redirect.","screen":"files"}}]}]}`

test "an import that would leave a loop is refused whole, and names its fixes" {
  tab = new_reply([])
  import_file(tab, secure_file)
  stored = tab.stored(:local, "library")
  import_file(tab, looping_file)
  expect tab.is_visible(
    "Nothing was imported. The links make a loop: “Force HTTPS” goes after “Turn on HSTS”, which goes after “Force HTTPS”."
  )
  import_file(tab, looping_file.replace("hsts", "https"))
  expect tab.has_text(css(".toasts"), "loop: “Force HTTPS” goes after “Force HTTPS”.")
  expect not tab.is_visible("Add Wait") and tab.stored(:local, "library") == stored
}

fn link(tab: BrowserTab, field: Str, title: Str) {
  tab.type(field, title)
  tab.click(css("[role=option]", text: title))
}

test "a fix that's edited to go after another still shares its steps with it" {
  tab = new_reply([])
  tab.click("Edit Raise the PHP memory limit")
  link(tab, "Goes after", "Allow larger uploads")
  tab.click("Save fix")
  tab.click("Add Raise the PHP memory limit")
  tab.click("Add Allow larger uploads")
  expect tab.count(css(".step")) == 12
  expect ["“Options”", "upload_max", "memory_limit", "“Apply”", "“Restart”"].map(
    words => numbers_of(tab, words)
  ) == [[4], [5], [6], [7], [10]]
  expect tab.texts(css(".step:has(.badge.primary) .count")) == ["4.", "7.", "10."]
  expect numbers_of(tab, "Try your upload again.")[0] > 10
}

test "keeping the order comes before merging" {
  tab = new_reply([])
  backup = `{"step":{"text":"Back up.","screen":"backups","is_shareable":true}}`
  import_file(
    tab,
    (
      `{"fixes":[`
        + `{"id":"a","title":"A","steps":[BACKUP,{"step":{"text":"Edit the file.","screen":"files"}}]},`
        + `{"id":"b","title":"B","steps":[{"step":{"text":"Add the job.","screen":"cron"}},BACKUP]}]}`
    ).replace("BACKUP", backup),
  )
  tab.click("Add A")
  tab.click("Add B")
  expect tab.count(css(".step")) == 10 and numbers_of(tab, "Back up.").size == 1
  tab.click("Edit B")
  link(tab, "Goes after", "A")
  tab.click("Save fix")
  expect tab.count(css(".step")) == 13
  expect ["Back up.", "Edit the file.", "Add the job."].map(words => numbers_of(tab, words))
    == [[4, 13], [7], [10]]
}

test "a save that would leave a loop is refused, and the editor stays open" {
  tab = new_reply([])
  import_file(tab, secure_file)
  stored = tab.stored(:local, "library")
  tab.click("Edit {nameservers}")
  link(tab, "Goes after", "Force HTTPS")
  tab.click("Save fix")
  expect tab.texts(css("dialog footer [role=alert]")) == [
    "The links make a loop: “{certificate}” goes after “{nameservers}”, which goes after “Force HTTPS”, which goes after “{certificate}”.",
  ]
  tab.click("Cancel")
  tab.click("Discard")
  expect tab.stored(:local, "library") == stored
}

test "links outlast a new title, a reload, and an export and import" {
  set_time_limit(120s)
  mine = new_reply([])
  mine.click("Edit Allow larger uploads")
  link(mine, "Needs", nameservers)
  link(mine, "Goes after", "Repair the database")
  mine.click("Save fix")
  rename_fix(mine, nameservers, to: "Move the domain")
  mine.reload()
  mine.click("Export")

  theirs = open_tab("/", browser: "colleague")
  import_file(theirs, mine.downloads()[0].body)
  theirs.click("Replace")
  theirs.click("New reply")
  theirs.click("Add Allow larger uploads")
  expect theirs.texts(css(".chosen b")) == ["Move the domain", "Allow larger uploads"]
  theirs.click("Add Repair the database")
  expect theirs.texts(css(".goes-after"))
    == ["Goes after “Move the domain”.", "Goes after “Repair the database”."]
}

test "the editor shows a link to a missing fix, even a repeated one, and can remove it" {
  tab = new_reply([])
  import_file(tab, secure_file.replace(`["certificate"]`, `["gone","gone"]`))
  tab.click("Add Force HTTPS")
  tab.click("Edit Force HTTPS")
  expect tab.texts(css(".links")) == ["Goes after Needs A fix that isn’t in the library (gone) ×"]
  tab.click(css(".links span", text: "×"))
  tab.click("Save fix")
  expect tab.texts(css(".chosen")) == ["Force HTTPS 1 step"]
}

test "the editor offers the other fixes whose titles match, and not the fix itself" {
  tab = new_reply([])
  tab.click("Edit Add PHP workers")
  tab.type("Needs", "php")
  expect tab.texts(css("[role=option]")) == ["Raise the PHP memory limit"]
}

test "a library from before links opens without them, and gets the stock ones by Restore stock" {
  tab = new_reply([certificate, nameservers])
  tab.store(
    :local,
    "library",
    `{"fixes":[`
      + `{"id":"certificate","title":"Renew it","steps":[{"step":{"text":"Renew."}}]},`
      + `{"id":"nameservers","title":"Point it","steps":[{"step":{"text":"Point."}}]}]}`,
  )
  tab.reload()
  expect tab.texts(css(".instruction")) == ["Renew.", "Point."]
  tab.click("Restore stock")
  tab.click("Replace")
  expect tab.texts(css(".goes-after")) == ["Goes after “{nameservers}”."]
}

test "a fix's own obstacle is given before its needs, and one that's left out has no warning" {
  tab = new_reply([])
  import_file(
    tab,
    `{"fixes":[{"id":"a","title":"Mend {x}","plans":["business"],"needs":["gone","cdn"],`
      + `"steps":[{"step":{"text":"Wait."},"panels":["cpanel"]}]}]}`,
  )
  tab.click(`Add Mend {x}`)
  expect tab.texts(css(".flagged small")) == [needs_missing]
  expect tab.is_visible("1 fix left out") and tab.count(css(".false-blanks")) == 0
  tab.click("Plesk")
  expect tab.texts(css(".flagged small")) == ["Left out. It has no steps for Business with Plesk."]
  tab.click("Cloud VPS")
  expect tab.texts(css(".flagged small")) == ["Left out. It needs Business."]
}

// There are few ids, so that generated links often meet a fix, and often make a loop.
type Id = a | b | c | d | e | f

data Outline { id: Id, after: Id?, needs: List<Id>, is_on_plan: Bool }

fn Outline.fix(self) -> Fix {
  Fix {
    id: @id.name,
    title: @id.name,
    plans: if @is_on_plan { [:starter] } else { [:vps] },
    after: Id.all.filter(id => @after == id).map(id => "{id.name}"),
    needs: @needs[..min(@needs.size, 2)].map(id => "{id.name}"),
    steps: [SavedStep { step: Step { text: @id.name, screen: none } }],
  }
}

// Keeps only the links to earlier letters, so there's no loop.
fn without_loops(outlines: [Outline]) -> List<Fix> {
  Library(outlines.map(it => it.fix()).map(fix => Fix {
    ..fix,
    after: fix.after.filter(id => id < fix.id),
    needs: fix.needs.filter(id => id < fix.id),
  })).fixes
}

fn can_be_sent(id: Str, chosen: [Fix]) -> Bool {
  chosen.any(
    fix => fix.id == id
      and fix.plans.has(:starter)
      and fix.needs.all(need => can_be_sent(need, chosen))
  )
}

test "a reply has the fixes whose chains of needs are met, each after those that it names" (
  outlines: List<Outline>,
) {
  chosen = without_loops(outlines)
  reply = Reply(chosen, Customer {})
  expect reply.fixes == chosen.filter(fix => can_be_sent(fix.id, chosen))
  done = reply.lines.map(line => line.step.text)
  for fix in reply.fixes {
    at = done.find(fix.id) else panic("its step is lost")
    expect (fix.after + fix.needs).all(id => not done[at..].has(id))
  }
}

test "a library that was given a loop by hand still makes a whole reply" (outlines: List<Outline>) {
  reply = Reply(outlines.map(it => it.fix()), Customer {})
  expect reply.lines.size == reply.fixes.size
}

test "a loop is found just when there is one, and has no bystander" (outlines: List<Outline>) {
  fixes = Library(outlines.map(it => it.fix())).fixes
  looped = fixes.filter(fix => {
    var reached = fix.after + fix.needs
    for _ in fixes {
      reached += fixes.filter(it => reached.has(it.id)).flat_map(it => it.after + it.needs)
    }

    reached.has(fix.id)
  })

  named = find_loop(fixes)?.fixes else []
  expect named.is_empty() == looped.is_empty() and named.all(fix => looped.has(fix))
  expect Set.of(named.map(fix => fix.id)).size == named.size
}
