import ./customers { Customer }
import ./letter { Letter }
import ./reply { Reply }
import ./stock { stock_fixes }

test "a stock fix comes through the editor unchanged, with no problems" {
  for fix in stock_fixes {
    expect DraftFix.of(fix).finished() == fix
    expect problem_with(fix) is none
  }
}

// A file can say things in ways that the editor wouldn't. There are few, so that steps often match.
table Piece | text: Str {
  word      | "Go."
  blank     | `{domain}`
  space     | " "
  wide      | "\u{a0}\t"
  new_line  | "\r\n"
  mark      | "\u{feff}"
}

table Way    | screen: Screen? | leads_to: Screen? {
  anywhere   | none            | none
  stays      | :dns            | none
  ends_there | :dns            | :dns
  moves_on   | :dns            | :home
}

data Written { words: List<Piece>, way: Way, kind: Kind, is_shareable: Bool }
type FewSteps = List<Written> where it.size <= 8

fn from_file(id: Str, written: [Written]) -> Fix {
  steps = written.map(it => SavedStep {
    step: Step {
      text: it.words.map(piece => piece.text).join(""),
      screen: it.way.screen,
      leads_to: it.way.leads_to,
      kind: it.kind,
      is_shareable: it.is_shareable,
    },
  })

  Fix { id, title: steps.first()?.step.text else id, steps }
}

test "opening a fix and saving it unchanged changes no reply" (
  written: FewSteps,
  others: FewSteps,
  customer: Customer,
) {
  (fix, other) = (from_file("a", written), from_file("b", written + others))
  before = Reply([fix, other], customer)
  after = Reply([DraftFix.of(fix).finished(), other], customer)
  expect Letter { reply: after }.text() == Letter { reply: before }.text()
  expect after.lines == before.lines
}

test "a step is saved with its lines tidied, and only leads somewhere if it starts somewhere else" {
  typed = DraftStep { id: 0, text: " Click\n Save. ", screen: :dns, leads_to: :dns }
  expect typed.finished().step == Step { text: "Click\nSave.", screen: :dns }
  expect DraftStep { ..typed, screen: none }.finished().step.leads_to is none
  expect DraftStep { ..typed, screen: :php }.finished().step.leads_to == :dns
}

test "a new step starts where the last one ended" {
  var draft = DraftFix { id: "a", steps: [DraftStep { id: 4, screen: :php, leads_to: :dns }] }
  draft.add_blank()
  expect draft.steps[1] == DraftStep { id: 5, screen: :dns }
}

test "each problem is reported in turn" {
  var draft = DraftFix { id: "a", title: " ", plans: [], steps: [] }
  expect problem_with(draft.finished()) == "Give the fix a title."
  draft.title = "A"
  expect problem_with(draft.finished()) == "Choose at least one plan that has this fix."
  draft.plans = [:vps]
  expect problem_with(draft.finished()) == "Add at least one step."
  draft.steps = [DraftStep { id: 0, screen: :dns, plans: [:starter], panels: [] }]
  expect problem_with(draft.finished()) == "Step 1 needs some words."
  draft.steps[0].text = "Save."
  expect problem_with(draft.finished()) == "Step 1 isn’t for any of this fix’s plans."
  draft.steps[0].plans = [:vps]
  expect problem_with(draft.finished()) == "Step 1 isn’t for any panel."
}
