// Saved fixes, and what each one becomes for a particular customer.
import json { Json }
import ./customers { Customer, Plan, false_blanks_in }
import ./screens { Panel }
import ./steps { Step }

pub table Topic | label: Str {
  website       | "Website"
  wordpress     | "WordPress"
  email         | "Email"
  domains       | "Domains"
}

// A step as it's kept in the library, with its blanks unfilled and the setups that it's for.
// One that works from anywhere can't lead to a screen, since she may not have signed in yet.
pub data SavedStep { step: Step, plans: List<Plan> = Plan.all, panels: List<Panel> = Panel.all }
  where step.screen != :signed_out and (step.screen is not none or step.leads_to is none)

pub data Fix {
  key id: Text,
  title: Text,
  topic: Topic = :website,
  // Words or phrases in a customer's message that suggest this fix.
  cues: List<Text> = [],
  plans: List<Plan> = Plan.all,
  // The ids of the fixes that it goes after, and of those that it needs. The library may lack them.
  after: List<Text> = [],
  needs: List<Text> = [],
  steps: List<SavedStep>,
}

pub Topic is Json
pub SavedStep is Json
pub Fix is Json

pub fn fix_with_id(fixes: [Fix], id: Str) -> read Fix? { fixes.first_where(fix => fix.id == id) }

fn SavedStep.is_for(self, customer: Customer) -> Bool {
  @plans.has(customer.plan) and @panels.has(customer.panel)
}

// Every step in a reply comes this way, so merging never depends on how one was saved.
fn SavedStep.worded_for(self, customer: Customer) -> Step {
  claim Step { ..result, text: @step.text, leads_to: @step.leads_to } == @step
  claim (result.leads_to else result.screen) == (@step.leads_to else @step.screen)

  Step { ..@step, text: customer.fill_in(@step.text) }.plain()
}

// Only equal steps merge, so two that ask the same of her have to reach a reply as one.
pub proof fn twins_are_equal(a: SavedStep, b: SavedStep, customer: Customer) {
  require a.step.text == b.step.text, a.step.screen == b.step.screen
  require (a.step.leads_to else a.step.screen) == (b.step.leads_to else b.step.screen)
  require a.step.kind == b.step.kind, a.step.is_shareable == b.step.is_shareable
  claim a.worded_for(customer) == b.worded_for(customer)
}

// The steps that apply to this customer's plan and panel, in their saved order.
pub fn Fix.steps_for(self, customer: Customer) -> List<Step> {
  claim result
    == @steps
      .filter(saved => saved.plans.has(customer.plan) and saved.panels.has(customer.panel))
      .map(saved => saved.worded_for(customer))

  @steps.filter(saved => saved.is_for(customer)).map(saved => saved.worded_for(customer))
}

// A fix also goes after each one that it needs.
pub fn Fix.goes_after(self, other: Fix) -> Bool { @after.has(other.id) or @needs.has(other.id) }

// The id of the first fix that it needs and that isn't one of these.
pub fn Fix.unmet_need(self, fixes: [Fix]) -> Text? {
  claim (result is none) == every id in @needs { fixes.any(fix => fix.id == id) }

  @needs.first_where(id => not fixes.any(fix => fix.id == id))
}

pub type Obstacle = not_on_plan | no_steps

// Why this fix can't go in the customer's reply, or none if it can.
pub fn Fix.obstacle(self, customer: Customer) -> Obstacle? {
  claim (result == :not_on_plan) == not @plans.has(customer.plan)
  claim (result is none) == (@plans.has(customer.plan) and not @steps_for(customer).is_empty())

  if not @plans.has(customer.plan) { return :not_on_plan }
  if not @steps.any(saved => saved.is_for(customer)) { return :no_steps }
  none
}

// What looks like a blank in its title or steps, but won't be filled in.
pub fn Fix.false_blanks(self) -> List<Text> {
  false_blanks_in([@title] + @steps.map(saved => saved.step.text))
}

// Those of its false blanks that would be in this customer's reply.
pub fn Fix.false_blanks_for(self, customer: Customer) -> List<Text> {
  if @obstacle(customer) is not none { return [] }
  Fix { ..self, steps: @steps.filter(saved => saved.is_for(customer)) }.false_blanks()
}
