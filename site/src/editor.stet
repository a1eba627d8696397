import icons { Icon }
import router
import unicode
import extra/sortable { Sortable }
import widgets/combobox
import widgets/dialog
import widgets/menus
import ./catalog
import ./customers { Blank, Plan }
import ./desk
import ./drafts { DraftFix, problem_with }
import ./false_blanks { FalseBlanks }
import ./fixes { Topic }
import ./replacing
import ./step_editor { StepEditor, Toggles }

pub view Editor(original: DraftFix) {
  var draft = original
  var has_tried_saving = false
  live problem = problem_with(@draft.finished()) else catalog.loop_from([@draft.finished()])
  live is_new = catalog.find(original.id) is none

  // The library's version when the editor opened. It has another once a second tab has saved one.
  var based_on = catalog.find(original.id)

  // The draft isn't stored anywhere until it's saved.
  task guard_draft {
    run while @draft != original

    await router.ask_before_leaving("Discard your changes?")
  }

  action save() {
    skip if running

    @has_tried_saving = true
    if @problem is none { await replacing.save(:edited(@draft.finished(), @based_on)) }
  }

  action leave() {
    skip if running

    if @draft == original
        or await dialog.confirm(
          "Discard your changes?",
          accept: "Discard",
          decline: "Keep editing",
          is_destructive: true,
        ) {
      catalog.close()
    }
  }

  action delete() {
    skip if running

    needing =
      catalog.all_fixes.filter(fix => fix.needs.has(original.id)).map(fix => "“{fix.title}”")
    detail = if needing.is_empty() { "" } else { "It’s needed by {needing.join(" and ")}." }
    if await dialog.confirm(
      "Delete “{original.title}”?",
      detail: detail,
      accept: "Delete",
      is_destructive: true,
    ) {
      if catalog.delete(original.id) { desk.remove(original.id) }
    }
  }

  <dialog.AlertDialog class="editor" aria-labelledby="editor-title" on.close={leave()}>
    <h2 id="editor-title">
      if @is_new { "Write a fix" } else { "Edit this fix" }
    </h2>
    <div class="fields">
      <Details draft={edit @draft}/>
      <Steps draft={edit @draft}/>
    </div>
    <footer>
      <div role="status"><FalseBlanks marks={@draft.finished().false_blanks()}/></div>
      if not @is_new {
        <button class="ghost danger" on.click={delete()}>"Delete fix"</button>
      }
      <p class="danger" role="alert">
        if @has_tried_saving { "{@problem else ""}" }
      </p>
      <button on.click={leave()}>"Cancel"</button>
      <button class="primary" on.click={save()}>"Save fix"</button>
    </footer>
  </dialog.AlertDialog>
}

view Details(edit draft: DraftFix) {
  <div class="naming">
    <label>"Title" <input autocomplete="off" value={edit @draft.title}/></label>
    <label>
      "Topic"
      <select value={edit @draft.topic}>
        for topic in Topic.all { <option value={topic.name}>{topic.label}</option> }
      </select>
    </label>
  </div>
  <div class="cues">
    <label for="cues">"Suggest it when a message says"</label>
    <combobox.MultiSelect
      id="cues"
      allows_custom={true}
      options={[]}
      no_options=""
      chosen={@draft.cues.map(cue => combobox.Option { value: cue, label: cue })}
      on.change={@draft.cues = value.map(option => option.value)}
    />
  </div>
  <div class="links">
    <LinkField id="after" label="Goes after" own_id={@draft.id} ids={edit @draft.after}/>
    <LinkField id="needs" label="Needs" own_id={@draft.id} ids={edit @draft.needs}/>
  </div>
  <div class="row">
    <b>"Available on"</b>
    <Toggles
      label="Available on"
      choices={Plan.all}
      name={plan => "{plan.label}"}
      chosen={edit @draft.plans}
    />
  </div>
}

view LinkField(id: HtmlName, label: Str, own_id: Str, edit ids: List<Text>) {
  var search = ""
  live matching = catalog.all_fixes.filter(
    fix => fix.id != own_id and unicode.lower(fix.title).contains(unicode.lower(@search.trim()))
  )

  <div>
    <label for={id}>{label}</label>
    <combobox.MultiSelect
      id={id}
      options={@matching.map(fix => combobox.Option { value: fix.id, label: fix.title })}
      no_options="No other fix matches that."
      chosen={Set.of(@ids)
        .map(linked => combobox.Option { value: linked, label: link_label(linked) })}
      on.search={@search = value}
      on.change={@ids = value.map(option => option.value)}
    />
  </div>
}

fn link_label(id: Str) -> Text {
  catalog.find(id)?.title else "A fix that isn’t in the library ({id})"
}

view Steps(edit draft: DraftFix) {
  <div>
    <h3>"Steps"</h3>
    <small class="muted">
      "Navigation is added for you, and these blanks are filled in: "
      {Blank.all.map(blank => blank.mark()).join(" ")}
    </small>
  </div>
  <Sortable
    items={@draft.steps}
    id={step => step.id}
    name={step => step.text}
    label="Steps"
    by_handle_only={true}
    on.move={value.apply(edit @draft.steps, step => step.id)}
  >
    view row(step) {
      at = @draft.steps.find_where(other => other.id == step.id) else return
      <StepEditor
        number={at + 1}
        step={edit @draft.steps[at]}
        on.remove={@draft.steps.retain(other => other.id != step.id)}
      />
    }
  </Sortable>
  <div class="row">
    <button on.click={@draft.add_blank()}><Icon name={icons.plus}/>"Add a step"</button>
    <menus.Menu popup_class="shared-steps" disabled={catalog.shareable_steps.is_empty()}>
      view label() { <Icon name={icons.git_merge}/>"Reuse a shareable step" }
      for at, saved in catalog.shareable_steps key at {
        <menus.MenuItem on.click={@draft.add(saved)}>
          {saved.step.text}
          <small class="muted">{saved.step.screen?.label else "Any screen"}</small>
        </menus.MenuItem>
      }
    </menus.Menu>
    <small class="muted">"Shareable steps merge if their words, screens and kind match."</small>
  </div>
}
