// The agent's own library, and the fix that's open in the editor.
import page
import storage
import widgets/toasts
import ./drafts { DraftFix }
import ./fixes { Fix }
import ./library { Library }
import ./stock { stock_fixes }

live saved = storage.slot("library", Library(stock_fixes))

pub live all_fixes = @saved.value.fixes
pub live is_unreadable = @saved.is_unreadable
pub live shareable_steps = @saved.value.shareable_steps()

// The fix as it was when the editor opened.
pub var opened: DraftFix? = none

pub fn open(fix: Fix) { @opened = DraftFix.of(fix) }
pub fn open_new() { @opened = DraftFix { id: page.uuid() } }
pub fn close() { @opened = none }

pub fn save(fix: Fix) {
  @saved.change(it => it.save(fix))
  finish("Saved “{fix.title}”.")
}

pub fn save_all(incoming: [Fix]) {
  @saved.change(it => {
    for fix in incoming { it.save(fix) }
  })

  if not @saved.has_failed {
    toasts.show("Saved {incoming.size.with_noun("fix", "fixes")}.", kind: :success)
  }
}

pub fn delete(id: Str) {
  @saved.change(it => it.delete(id))
  finish("The fix is deleted.")
}

// If the browser refused to save, the editor stays open so that nothing typed is lost.
fn finish(news: Str) {
  if @saved.has_failed { return }
  close()
  toasts.show(news, kind: :success)
}
