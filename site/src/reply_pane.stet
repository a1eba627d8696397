import icons { Icon }
import widgets/tabs
import ./desk
import ./fixes { Fix }
import ./letter_view { LetterView }
import ./overtaking
import ./savings { Savings }
import ./shelf
import ./tracks

table Format | label: Str {
  preview    | "Preview"
  plain      | "Plain text"
}

pub view ReplyPane() {
  var format = Format.preview
  live left_out = desk.entries.size - desk.assembled.fixes.size
  live is_empty = desk.assembled.lines.is_empty()
  live colors = tracks.colors(desk.shown, desk.assembled)
  live overtaken = overtaking.overtaken_in(desk.shown)

  <section class="pane reply" aria-label="Reply" tabindex="-1">
    <header>
      <tabs.Tabs
        id="format"
        aria-label="Format"
        items={Format.all}
        selected={@format}
        on.select={@format = value}
      >
        view label(tab) { {tab.label} }
      </tabs.Tabs>
      if @left_out > 0 {
        <span class="badge warning">"{@left_out.with_noun("fix", "fixes")} left out"</span>
      }
      <button class="primary" disabled={@is_empty} on.click={desk.copy_reply()}>
        <Icon name={icons.clipboard}/>"Copy reply"
      </button>
    </header>
    if desk.only_fix is some(fix) {
      <ShowingOnly fix={fix}/>
    } else if desk.assembled.fixes.size > 1 {
      <Savings assembled={desk.assembled}/>
    }
    for found in @overtaken key found.fix.id {
      <p class="alert warning" role="status">
        "Check step {found.number}. "
        "It’s done for another fix before “{found.fix.title}” is ready for it."
      </p>
    }
    <tabs.Panel id="format" class="paper">
      if @is_empty {
        <div class="empty">
          <Icon name={icons.route}/>
          <h3>"Nothing to send yet"</h3>
          <p>
            "Add a fix that works on the {desk.customer.plan.label} plan, and its steps appear here."
          </p>
        </div>
      } else if @format == :preview {
        <LetterView letter={desk.letter} colors={@colors} traced={shelf.traced}/>
      } else {
        <pre>{desk.letter.text()}</pre>
      }
    </tabs.Panel>
  </section>
}

view ShowingOnly(fix: Fix) {
  live needed = desk.shown.fixes.filter(other => other.id != fix.id).map(other => "“{other.title}”")

  <div class="showing-only">
    <div role="status">
      <b>"Showing only “{fix.title}”."</b>
      if not @needed.is_empty() {
        <small class="muted">"What it needs stays in the letter: {@needed.join(" and ")}."</small>
      }
    </div>
    <button class="small" on.click={desk.show_all()}>"Show all"</button>
  </div>
}
