// Passes a library between colleagues as a file, and brings back the stock fixes.
import browser
import icons { Icon }
import json
import uploads
import widgets/toasts
import ./catalog
import ./drafts { problem_with }
import ./library { Library }
import ./replacing
import ./stock { stock_fixes }

var files_to_import: List<File> = []

pub view Transfers() {
  <footer class="row">
    <button class="small ghost" on.click={export_fixes()}>
      <Icon name={icons.download}/>"Export"
    </button>
    <uploads.FileButton
      class="small ghost"
      accept=".json"
      multiple={false}
      on.files={@files_to_import += value}
    >
      <Icon name={icons.upload}/>"Import"
    </uploads.FileButton>
    <button class="small ghost" on.click={restore_stock()}>
      <Icon name={icons.rotate_ccw}/>"Restore stock"
    </button>
  </footer>
}

fn export_fixes() {
  Files.download(File([json.encode(Library(catalog.all_fixes))], "fix-library.json"))
}

// This is a task because, on a page that uses the router, a question that's asked from the file
// button's own handler is withdrawn at once.
task import_files {
  run while not @files_to_import.is_empty()

  while @files_to_import.first() is some(file) {
    await import_fixes(file)
    _ = @files_to_import.remove(0)
  }
}

fn import_fixes(file: File) {
  text = await Files.read_text(file) else return refuse("That file couldn’t be read as text.")

  // A misspelled field would otherwise be skipped, and leave a default such as "every plan".
  incoming = json.decode_strict<Library>(text) catch e {
    if e.path.is_empty() { return refuse("That file isn’t a fix library.") }
    return refuse("There’s a mistake at “{e.path}”: {e.reason}")
  }

  for fix in incoming.fixes {
    if problem_with(fix) is some(problem) {
      return refuse("“{fix.title}” is incomplete. {problem}")
    }
  }

  if catalog.loop_from(incoming.fixes) is some(problem) { return refuse(problem) }
  await replacing.save(:library(incoming))
}

fn refuse(reason: Str) { toasts.show("Nothing was imported. {reason}", kind: :error) }

action restore_stock() {
  skip if running

  await replacing.save(:library(Library(stock_fixes)))
}
