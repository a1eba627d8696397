import icons { Icon }
import ./customers { Plan }
import ./drafts { DraftStep }
import ./screens { Area, Panel, Screen }
import ./steps { Kind }

pub view StepEditor(number: Int, edit step: DraftStep, on.remove) {
  <div class="step-editor">
    <div class="wording">
      <b>"{number}."</b>
      <textarea
        rows="1"
        aria-label="Step {number}"
        placeholder="What the customer should do"
        value={edit @step.text}
      ></textarea>
      <button class="icon ghost" aria-label="Remove step {number}" on.click={on.remove()}>
        <Icon name={icons.x}/>
      </button>
    </div>
    <div class="settings">
      <label>
        "Begins on"
        <ScreenSelect
          label="Step {number} begins on"
          if_none="Any screen"
          screen={edit @step.screen}
        />
      </label>
      <label>
        "Ends on"
        if @step.screen is none {
          <select disabled><option>"The same screen"</option></select>
        } else {
          <ScreenSelect
            label="Step {number} ends on"
            if_none="The same screen"
            screen={edit @step.leads_to}
          />
        }
      </label>
      <label>
        "Kind"
        <select aria-label="Step {number} kind" value={edit @step.kind}>
          for kind in Kind.all { <option value={kind.name}>{kind.label}</option> }
        </select>
      </label>
      <label class="sharing">
        <input
          type="checkbox"
          role="switch"
          aria-label="Step {number} is shareable"
          checked={edit @step.is_shareable}
        />
        "Shareable"
      </label>
    </div>
    <div class="row setups">
      <Toggles
        label="Step {number} is for"
        choices={Plan.all}
        name={plan => "{plan.label}"}
        chosen={edit @step.plans}
      />
      <Toggles
        label="Step {number} is for"
        choices={Panel.all}
        name={panel => "{panel.label}"}
        chosen={edit @step.panels}
      />
    </div>
  </div>
}

view ScreenSelect(label: Str, if_none: Str, edit screen: Screen?) {
  <select aria-label={label} value={edit @screen}>
    <option value="">{if_none}</option>
    for area in Area.all if area != :outside {
      <optgroup label={area.label}>
        for choice in area.screens() { <option value={choice.name}>{choice.label}</option> }
      </optgroup>
    }
  </select>
}

// A checkbox for each choice. `chosen` stays in the order of `choices`.
pub view Toggles<T: Equal + Owned + Copy>(
  label: Str,
  choices: [T],
  name: fn(T) -> Text,
  edit chosen: List<T>,
) {
  <div class="row toggles">
    for at, choice in choices key at {
      <label>
        <input
          type="checkbox"
          aria-label="{label} {name(choice)}"
          checked={@chosen.has(choice)}
          on.change={@chosen =
            choices.filter(other => if other == choice { checked } else { @chosen.has(other) })}
        />
        {name(choice)}
      </label>
    }
  </div>
}
