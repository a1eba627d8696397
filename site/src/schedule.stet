// Decides which fix takes its next step. Whichever is chosen, procedure.stet keeps each fix's
// order, the merging and the screens right, so this is free to be a rule of thumb.
import ./screens { Screen }
import ./steps { Step }

// A fix in an earlier stage always goes before one in a later stage.
type Stage =
  | urgent  // It has made a change that needs a restart right away.
  | working
  | closing    // It has come to a restart that can wait, so all that it has left waits too.
  | following  // Another fix will take all of its remaining steps for it.

// `done` counts the steps that each fix has taken. Returns none when they have all finished.
pub fn next_fix(fixes: [List<Step>], done: [Size], here: Screen) -> Size? {
  require done.size == fixes.size
  claim match result {
    some(fix) => fix < fixes.size and done[fix] < fixes[fix].size
    none => every fix in 0..fixes.size { done[fix] >= fixes[fix].size }
  }

  var unfinished = List<Size>()
  for fix, steps in fixes {
    if done[fix] < steps.size { unfinished.push(fix) }
  }

  remainders: List<List<Step>> = unfinished.map(fix => fixes[fix][done[fix]..])
  unfinished.min_by(fix => rank(fixes[fix], done[fix], remainders, here))
}

// The lowest rank goes first, and a tie goes to the fix that the agent put first. The fields are
// reasons to hold a fix back, starting with the strongest.
data Rank {
  stage: Int,
  // Another fix will share a step on this screen, but has work elsewhere first. To start now would
  // mean leaving the screen half done, perhaps with changes that aren't saved.
  expects_company: Bool,
  // Another fix is a few steps from sharing the next one, on the same screen.
  is_ahead: Bool,
  is_not_a_restart: Bool,
  needs_navigation: Bool,
}

Rank is Ordered

fn rank(steps: [Step], done: Size, remainders: [List<Step>], here: Screen) -> Rank {
  next = steps[done]
  Rank {
    stage: Int(stage(steps, done, remainders)),
    expects_company: first_visit(steps[done..])
      .any(step => comes_in_a_later_visit(step, remainders)),
    is_ahead: next.is_shareable
      and remainders.any(other => other[0] != next and first_visit(other).has(next)),
    is_not_a_restart: next.kind != :restart_later,
    needs_navigation: (next.screen else here) != here,
  }
}

// The steps at the start that are done without leaving their screen.
fn first_visit(steps: [Step]) -> [Step] {
  for at in 1..steps.size {
    if steps[at].screen != steps[0].screen or steps[at - 1].leads_to is not none {
      return steps[..at]
    }
  }

  steps
}

fn comes_in_a_later_visit(step: Step, remainders: [List<Step>]) -> Bool {
  step.is_shareable
    and remainders.any(other => other.has(step) and not first_visit(other).has(step))
}

fn stage(steps: [Step], done: Size, remainders: [List<Step>]) -> Stage {
  if done > 0 and steps[done].kind == :restart_now { return :urgent }
  if remainders.any(other => is_covered(steps[done..], other)) { return :following }
  if steps[..done + 1].any(step => step.kind == :restart_later) { return :closing }
  :working
}

// Whether all of these steps can be shared with a longer list, which has them in the same order.
// A restart that can't wait is never left to another fix, which might take it late.
fn is_covered(steps: [Step], other: [Step]) -> Bool {
  if steps.any(step => not step.is_shareable or step.kind == :restart_now) { return false }

  var matched = 0
  for step in other {
    if steps.get(matched) == step { matched += 1 }
  }

  matched == steps.size and steps.size < other.size
}
