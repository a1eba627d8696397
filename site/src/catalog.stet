// The agent's own library, and the fix that's open in the editor.
import page
import storage
import widgets/toasts
import ./drafts { DraftFix }
import ./fixes { Fix, fix_with_id }
import ./library { Library }
import ./links { Loop }
import ./stock { stock_fixes }

// A slot goes on showing a change that the browser has refused. So one slot does the writing, and
// the page shows another, which only hears of what has been stored.
live saved = storage.slot("library", Library(stock_fixes))
live writer = storage.slot("library", Library(stock_fixes), shows_notice: false)

pub live all_fixes = @saved.value.fixes
pub live is_unreadable = @saved.is_unreadable
pub live shareable_steps = @saved.value.shareable_steps()

pub fn find(id: Str) -> Fix? { fix_with_id(@all_fixes, id) }

// The fix as it was when the editor opened.
pub var opened: DraftFix? = none

pub fn open(fix: Fix) { @opened = DraftFix.of(fix) }
pub fn open_new() { @opened = DraftFix { id: page.uuid() } }
pub fn close() { @opened = none }

// Describes the loop of links that saving these fixes would leave, if any.
pub fn loop_from(incoming: [Fix]) -> Text? { @saved.value.loop_from(incoming)?.message() }

// If the save is refused, the editor stays open so that nothing typed is lost. This and `save_all`
// fail with Unasked if another tab has saved a version that `replacing` lacks.
pub fn save(fix: Fix, replacing: [Fix]) {
  if store_fixes([fix], replacing, "The fix couldn’t be saved.") { finish("Saved “{fix.title}”.") }
}

pub fn save_all(incoming: [Fix], replacing: [Fix]) {
  count = incoming.size.with_noun("fix", "fixes")
  if store_fixes(incoming, replacing, "{count} couldn’t be saved.") {
    toasts.show("Saved {count}.", kind: :success)
  }
}

// Another tab may have added a link since these were checked, so a loop can still turn up here.
fn store_fixes(incoming: [Fix], replacing: [Fix], bad_news: Str) -> Bool {
  is_stored = store(it => it.save_all(incoming, replacing)) catch Loop(found) {
    toasts.show("{bad_news} {found.message()}", kind: :error)
    return false
  }

  if not is_stored { refuse(bad_news) }
  is_stored
}

// Returns false if the browser refuses.
pub fn delete(id: Str) -> Bool {
  is_stored = store(it => it.delete(id))
  if is_stored { finish("The fix is deleted.") } else { refuse("The fix couldn’t be deleted.") }
  is_stored
}

// Makes a change to the newest stored library, or returns false if the browser refuses it.
fn store<E>(change: fn(edit Library) fails E) -> Bool {
  @saved.read_again()
  var library = copy @saved.value
  change(edit library)
  @writer.set(library)
  not @writer.has_failed
}

fn finish(news: Str) {
  close()
  toasts.show(news, kind: :success)
}

fn refuse(news: Str) {
  toasts.show("{news} The browser refused, and its storage may be full.", kind: :error)
}
