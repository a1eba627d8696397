// A fix while it's being edited, when it may be half written.
import ./customers { Plan }
import ./fixes { Fix, SavedStep, Topic }
import ./screens { Panel, Screen }
import ./steps { Kind, Step }
import ./wording { tidy }

pub data DraftStep {
  key id: Int,
  text: Text = "",
  screen: Screen?,
  leads_to: Screen? = none,
  kind: Kind = :ordinary,
  is_shareable: Bool = false,
  plans: List<Plan> = Plan.all,
  panels: List<Panel> = Panel.all,
}

pub data DraftFix {
  id: Text,
  title: Text = "",
  topic: Topic = :website,
  cues: List<Text> = [],
  plans: List<Plan> = Plan.all,
  after: List<Text> = [],
  needs: List<Text> = [],
  steps: List<DraftStep> = [DraftStep { id: 0, screen: :home }],
}

pub fn DraftFix.of(fix: Fix) -> DraftFix {
  var draft = DraftFix {
    id: fix.id,
    title: fix.title,
    topic: fix.topic,
    cues: fix.cues,
    plans: fix.plans,
    after: fix.after,
    needs: fix.needs,
    steps: [],
  }

  for saved in fix.steps { draft.add(saved) }
  draft
}

fn DraftFix.unused_id(self) -> Int { (@steps.map(step => step.id).max() else 0) + 1 }

pub fn DraftFix.add(edit self, saved: SavedStep) {
  Step { text, screen, leads_to, kind, is_shareable } = saved.step
  @steps.push(DraftStep {
    id: @unused_id(),
    text,
    screen,
    leads_to,
    kind,
    is_shareable,
    plans: saved.plans,
    panels: saved.panels,
  })
}

// A new step starts out on the screen where the last one ends.
pub fn DraftFix.add_blank(edit self) {
  screen = @steps.filter_map(step => step.ends_on()).last() else Screen.home
  @steps.push(DraftStep { id: @unused_id(), screen })
}

fn DraftStep.ends_on(self) -> Screen? {
  begins_on = try @screen
  @leads_to else begins_on
}

// It's saved in its plain form, so that an edit which makes no difference leaves the fix as it was.
fn DraftStep.finished(self) -> SavedStep {
  step = Step {
    text: @text,
    screen: @screen,
    leads_to: @leads_to,
    kind: @kind,
    is_shareable: @is_shareable,
  }

  SavedStep { step: step.plain(), plans: @plans, panels: @panels }
}

pub fn DraftFix.finished(self) -> Fix {
  steps = @steps.map(step => step.finished())
  Fix {
    id: @id,
    title: tidy(@title),
    topic: @topic,
    cues: @cues,
    plans: @plans,
    after: @after,
    needs: @needs,
    steps,
  }
}

// The first thing to mend before this fix can be saved.
pub fn problem_with(fix: Fix) -> Text? {
  if fix.title.is_blank() { return "Give the fix a title." }
  if fix.plans.is_empty() { return "Choose at least one plan that has this fix." }
  if fix.steps.is_empty() { return "Add at least one step." }
  for at, saved in fix.steps {
    if step_problem(saved, fix.plans) is some(problem) { return "Step {at + 1} {problem}." }
  }

  none
}

fn step_problem(saved: SavedStep, plans: [Plan]) -> Text? {
  if saved.step.text.is_blank() { return "needs some words" }
  if not saved.plans.any(plan => plans.has(plan)) { return "isn’t for any of this fix’s plans" }
  if saved.panels.is_empty() { return "isn’t for any panel" }
  none
}
