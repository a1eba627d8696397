// Saves fixes to the library, and asks before that replaces a version which the agent may want.
import widgets/dialog
import widgets/toasts
import ./catalog
import ./fixes { Fix }
import ./library { Library, Unasked }

pub type Incoming =
  | edited(fix: Fix, based_on: Fix?)  // `based_on` is the version that the editor opened.
  | library(Library)                  // It comes from Import or Restore stock.

// Another tab may save a fix before the agent has answered. Then nothing is overwritten, and this
// starts again from the library as it now is.
pub fn save(incoming: Incoming) {
  loop {
    fixes = incoming.fixes_to_save()
    if fixes.is_empty() { return toasts.show("You already have all of those fixes.") }

    replaced = catalog.all_fixes.filter(own => fixes.any(fix => fix.id == own.id))
    if replaced.is_empty() or await incoming.may_replace(replaced) {
      incoming.store(fixes, replaced) catch Unasked(_) { continue }
    }

    return
  }
}

fn Incoming.fixes_to_save(self) -> List<Fix> {
  match self {
    :edited(fix, _) => [fix]
    :library(library) => library.fixes.filter(fix => not catalog.all_fixes.has(fix))
  }
}

fn Incoming.may_replace(self, replaced: [Fix]) -> Bool {
  match self {
    :edited(_, based_on) => replaced.first() == based_on
      or await dialog.confirm(
        "Replace the newer version of this fix?",
        detail: "It was changed in another tab after you opened it here.",
        accept: "Replace",
        decline: "Keep editing",
        is_destructive: true,
      )
    :library(_) => await dialog.confirm(
      "Replace your version of {replaced.size.with_noun("fix", "fixes")}?",
      detail: replaced.map(own => own.title).join(", "),
      accept: "Replace",
      is_destructive: true,
    )
  }
}

fn Incoming.store(self, fixes: [Fix], replaced: [Fix]) {
  match self {
    :edited(fix, _) => catalog.save(fix, replacing: replaced)
    :library(_) => catalog.save_all(fixes, replacing: replaced)
  }
}
