// Every test in which two tabs share one browser's storage: the ticket, then saves to the library,
// then the question before Replace, and last Only this.
import random
import test_tabs { BrowserTab, css, open_tab }
import ./editor { begin_writing }
import ./helpers { cdn, certificate, delete_fix, import_file, redis, rename_fix, uploads, workers }
import ./narrowing { is_whole, narrowed_to, shows_only }

with test_tabs

test "the ticket outlasts a reload, and two tabs don't undo each other's changes" {
  first = open_tab("/")
  second = open_tab("/")
  first.type("Name", "Ines")
  second.type("Domain", "ines.example")
  first.reload()
  expect first.is_visible("Hi Ines,")
  expect first.is_visible("Tick ines.example, and click “Run AutoSSL”.")
}

// An agent who works at random declines every question about replacing her work.
fn decline(tab: BrowserTab) {
  if tab.is_visible("Replace") { tab.press("escape") }
}

test "what's entered for a customer lasts until it's typed over or a new reply is started" {
  set_time_limit(120s)
  tabs = [open_tab("/"), open_tab("/")]
  var dice = random.new(1)
  for move in 0..60 {
    tab = tabs[dice.below(2)]
    match dice.below(4) {
      0 => tab.type("Closing note", "Note {move}.")
      1 => if not tab.is_disabled("New reply") { tab.click("New reply") }
      else => {
        (note, was_blank) = (tab.value("Closing note"), tab.is_disabled("New reply"))
        tab.click(if tab.is_visible("Undo") { "Undo" } else { "Plain text" })
        decline(tab)
        expect was_blank or tabs.all(each_tab => each_tab.value("Closing note") == note)
      }
    }
  }
}

test "fixes that are edited in two tabs at once are both kept" {
  first = begin_writing()
  second = open_tab("/")
  second.click("Edit Clear a 500 error")
  second.type("Title", "Mend a 500")
  first.click("Save fix")
  second.click("Save fix")
  first.reload()
  expect first.is_visible("Add Mend a 500") and first.is_visible("Add Let scripts run longer")
}

test "a tab whose save was refused still hears the other's, and doesn't erase it" {
  first = open_tab("/")
  second = open_tab("/")
  first.click("Edit Allow larger uploads")
  first.type("Title", "Allow big photos")
  first.set_storage_full(true)
  first.click("Save fix")
  first.set_storage_full(false)
  rename_fix(second, "Renew the SSL certificate", to: "Renew it")
  expect first.texts(css(".chosen b"))[1..3] == ["Allow larger uploads", "Renew it"]
  first.click("Save fix")
  expect second.texts(css(".chosen b"))[1..3] == ["Allow big photos", "Renew it"]
}

test "a fix that another tab deletes while it's being edited is saved as a new one" {
  set_time_limit(120s)
  (first, second) = (open_tab("/"), open_tab("/"))
  first.click("Edit {uploads}")
  first.type("Step 5", "Upload a photo.")
  expect first.is_visible("Edit this fix") and first.is_visible("Delete fix")
  delete_fix(second, uploads)
  expect first.is_visible("Write a fix") and not first.is_visible("Delete fix")
  first.click("Save fix")
  expect first.count(css("dialog")) == 0 and first.is_visible("Saved “{uploads}”.")
  expect first.texts(css(".offered b")).last() == uploads
  expect not first.texts(css(".chosen b")).has(uploads) and first.count(css(".step")) == 13
}

test "an import is refused if another tab has completed its loop while it was asking" {
  (first, second) = (open_tab("/"), open_tab("/"))
  file = `{"fixes":[{"id":"<1>","title":"<1>","after":["<2>"],"steps":[{"step":{"text":"Go."}}]}]}`
  import_file(first, file.replace("<1>", "cdn").replace("<2>", "mine"))
  import_file(second, file.replace("<1>", "mine").replace("<2>", "cdn"))
  stored = second.stored(:local, "library")
  first.click("Replace")
  expect first.is_visible(
    "1 fix couldn’t be saved. The links make a loop: “cdn” goes after “mine”, which goes after “cdn”."
  )
  expect second.stored(:local, "library") == stored
}

test "saving a fix asks before it replaces a change that another tab made to it" {
  first = open_tab("/")
  second = open_tab("/")
  first.click("Edit Allow larger uploads")
  second.click("Edit Allow larger uploads")
  first.type("Step 5", "Upload a photo.")
  second.type("Title", "Allow big photos")
  first.click("Save fix")
  second.click("Save fix")
  expect first.is_visible("Upload a photo.")

  second.click("Keep editing")
  expect second.value("Title") == "Allow big photos"
  second.click("Save fix")
  second.click("Replace")
  expect first.is_visible("Edit Allow big photos") and first.is_visible("Try your upload again.")
}

test "a fix's words are only replaced from an editor that has shown them" {
  set_time_limit(120s)
  tabs = [open_tab("/"), open_tab("/")]
  var dice = random.new(1), saved: Text = "Try your upload again."
  var shown: List<Text?> = [none, none]
  for move in 0..40 {
    at = dice.below(2)
    tab = tabs[at]
    if shown[at] is some(words) {
      tab.type("Step 5", "Words {move}.")
      tab.click("Save fix")
      decline(tab)
      if words == saved {
        saved = "Words {move}."
      } else {
        expect tab.texts(css(".instruction")).last() == saved
        expect tab.value("Step 5") == "Words {move}."
        tab.click("Cancel")
        tab.click("Discard")
      }

      shown[at] = none
    } else if dice.below(4) == 0 {
      tab.click("Restore stock")
      decline(tab)
    } else {
      tab.click("Edit Allow larger uploads")
      shown[at] = tab.value("Step 5")
    }

    expect tabs.all(each_tab => each_tab.texts(css(".instruction")).last() == saved)
  }
}

fn reword(tab: BrowserTab, title: Str, words: Str) {
  tab.click("Edit {title}")
  tab.type("Step 1", words)
  tab.click("Save fix")
}

fn first_step_of(tab: BrowserTab, title: Str) -> Text {
  tab.click("Edit {title}")
  words = tab.value("Step 1")
  tab.click("Cancel")
  words
}

fn asks_about(tab: BrowserTab, titles: [Str]) -> Bool {
  tab.is_visible("Replace your version of {titles.size.with_noun("fix", "fixes")}?")
    and tab.has_text(css("dialog"), titles.join(", "))
}

test "the editor asks again if the fix is saved once more while its question is open" {
  set_time_limit(120s)
  (first, second) = (open_tab("/"), open_tab("/"))
  first.click("Edit {cdn}")
  first.type("Step 1", "My words.")
  reword(second, cdn, "Newer words.")
  first.click("Save fix")
  reword(second, cdn, "Newest words.")
  first.click("Replace")
  expect first.is_visible("Replace the newer version of this fix?")
  expect first_step_of(second, cdn) == "Newest words."
  first.click("Replace")
  expect first_step_of(second, cdn) == "My words."
}

test "Replace asks again if another tab has since saved a fix that it would overwrite" {
  set_time_limit(120s)
  (imports, agrees) = (each(false, true), each(false, true))
  first = open_tab("/")
  first.click("Export")
  reword(first, cdn, "My words.")
  delete_fix(first, workers)
  if imports { import_file(first, first.downloads()[0].body) } else { first.click("Restore stock") }
  expect asks_about(first, [cdn])

  second = open_tab("/")
  second.click("Restore stock")
  second.click("Replace")
  reword(second, workers, "My new words.")
  stored = second.stored(:local, "library")
  first.click("Replace")
  expect asks_about(first, [workers]) and first.stored(:local, "library") == stored
  first.click(if agrees { "Replace" } else { "Cancel" })
  expect first_step_of(second, workers)
    == if agrees { "Expand the “Options” section." } else { "My new words." }
}

test "Replace asks again about a fix that it named, if that has changed since" {
  set_time_limit(120s)
  (first, second) = (open_tab("/"), open_tab("/"))
  reword(first, cdn, "My words.")
  reword(first, workers, "My words.")
  first.click("Restore stock")
  reword(second, cdn, "My new words.")
  first.click("Replace")
  expect asks_about(first, [cdn, workers])
  first.click("Replace")
  expect first.is_visible("Saved 2 fixes.")
}

test "Replace goes ahead if what another tab has saved since won't be overwritten" {
  set_time_limit(120s)
  (first, second) = (open_tab("/"), open_tab("/"))
  reword(first, cdn, "My words.")
  first.click("Restore stock")
  reword(second, workers, "My new words.")
  first.click("Replace")
  expect first.is_visible("Saved 1 fix.") and first_step_of(first, workers) == "My new words."
}

test "a double click on Replace doesn't answer the question that follows it" {
  set_time_limit(120s)
  (first, second) = (open_tab("/"), open_tab("/"))
  reword(first, cdn, "My words.")
  first.click("Restore stock")
  reword(second, cdn, "My new words.")
  first.double_click("Replace")
  expect asks_about(first, [cdn]) and first_step_of(second, cdn) == "My new words."
}

test "a save that this tab hasn't heard of isn't overwritten without a question" {
  imports = each(false, true)
  tab = open_tab("/")
  theirs = `{"fixes":[{"id":"cdn","title":"Theirs","steps":[{"step":{"text":"Wait."}}]}]}`
  if imports {
    tab.store(:local, "library", `{"fixes":[]}`)
    tab.store(:local, "library", theirs, is_heard: false)
    import_file(tab, theirs.replace("Theirs", "Mine"))
  } else {
    tab.click("Edit {cdn}")
    tab.store(:local, "library", theirs, is_heard: false)
    tab.click("Save fix")
  }

  expect tab.stored(:local, "library") == theirs
  tab.click("Replace")
  expect tab.stored(:local, "library")?.contains("Theirs") == false
}

test "narrowing stays in its tab, and ends on a reload or when a fix is added" {
  tab = narrowed_to(uploads)
  expect is_whole(open_tab("/"), 15) and shows_only(tab, uploads, 10)
  tab.reload()
  expect is_whole(tab, 15)
  tab.click("Only this: {uploads}")
  tab.click("Add {cdn}")
  expect is_whole(tab, 17)
  tab.click("Remove {cdn}")
  expect is_whole(tab, 15)
}

test "two tabs narrow by themselves, and a fix that either removes ends both" {
  (first, second) = (narrowed_to(uploads), narrowed_to(certificate))
  second.type("Name", "Ana")
  expect shows_only(first, uploads, 10) and first.is_visible("Hi Ana,")
  expect shows_only(second, certificate, 8)
  second.click("Remove {redis}")
  expect is_whole(first, 15) and is_whole(second, 15)
  second.click("Add {redis}")
  expect is_whole(first, 15) and is_whole(second, 15)
}
