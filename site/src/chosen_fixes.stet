import icons { Icon }
import extra/sortable
import ./catalog
import ./desk
import ./edit_button { EditButton }
import ./false_blanks { FalseBlanks }
import ./fixes { Fix }
import ./ordering
import ./shelf
import ./tickets { Entry }
import ./tracks_view { Swatch }

pub view ChosenFixes() {
  live shortcut = ordering.find_shortcut(desk.chosen, desk.customer)

  <div class="tray" tabindex="-1" on.pointerleave={shelf.point_at(none)}>
    <sortable.Column
      board={shelf.board}
      index={shelf.chosen_list}
      label="Fixes for this reply"
      class="blocks"
    >
      view row(entry) { <ChosenFix entry={entry}/> }
    </sortable.Column>
    <p class="muted">"Drop fixes here from the library"</p>
  </div>
  if desk.only_fix is none and @shortcut is some(shortcut) {
    <button on.click={desk.reorder(shortcut.order.map(fix => fix.id))}>
      <Icon name={icons.arrow_down_up}/>
      "Reorder to save {shortcut.saved_steps.with_noun("step", "steps")}"
    </button>
  }
}

view ChosenFix(entry: Entry) {
  live position = desk.assembled.fixes.find_where(fix => fix.id == entry.id)

  <div
    class="block chosen"
    class.flagged={@position is none}
    on.pointerenter={shelf.point_at(entry.id)}
  >
    match @position {
      some(at) => <Swatch fix={at}/>
      none => <Icon name={icons.triangle_alert}/>
    }
    <div>
      <b>{entry.title}</b>
      match entry.fix {
        some(fix) => <Standing fix={fix}/>
        none => <small>"Left out. It’s no longer in the library."</small>
      }
    </div>
    if entry.fix is some(fix) { <EditButton fix={fix}/> }
    <button
      class="icon small ghost"
      aria-label="Remove {entry.title}"
      data-tip="Remove from the reply"
      on.click={desk.remove(entry.id)}
    >
      <Icon name={icons.x}/>
    </button>
  </div>
}

// What a fix adds to this reply, or why it's left out.
view Standing(fix: Fix) {
  match fix.obstacle(desk.customer) {
    some(:not_on_plan) => <small>
      "Left out. It needs {fix.plans.map(plan => plan.label).join(" or ")}."
    </small>
    some(:no_steps) => <small>
      "Left out. It has no steps for {desk.customer.plan.label} with {desk.customer.panel.label}."
    </small>
    none => match fix.unmet_need(desk.assembled.fixes) {
      some(id) => <UnmetNeed fix={fix} id={id}/>
      none => <Included fix={fix}/>
    }
  }
}

view Included(fix: Fix) {
  <small>{fix.steps_for(desk.customer).size.with_noun("step", "steps")}</small>
  for other in desk.assembled.fixes if fix.goes_after(other) {
    <small class="goes-after">"Goes after “{other.title}”."</small>
  }
  <FalseBlanks marks={fix.false_blanks_for(desk.customer)}/>
  if desk.assembled.fixes.size > 1 {
    <button
      class="small only-this"
      aria-label="Only this: {fix.title}"
      on.click={desk.show_only(fix.id)}
    >
      "Only this"
    </button>
  }
}

view UnmetNeed(fix: Fix, id: Str) {
  match catalog.find(id) {
    some(needed) => {
      <small>"Left out. It needs “{needed.title}”."</small>
      if not desk.ticket.fix_ids.has(id) {
        <button
          class="small add-need"
          aria-label="Add needed fix: {needed.title}"
          on.click={desk.choose(id, before: fix.id)}
        >
          <Icon name={icons.plus}/>"Add"
        </button>
      }
    }
    none => <small>"Left out. It needs a fix that isn’t in the library."</small>
  }
}
