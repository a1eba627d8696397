// Decides which fix takes its next step. Whichever is chosen, procedure.stet keeps each fix's
// order, the merging and the screens right, so this is free to be a rule of thumb.
import ./screens { Screen }
import ./steps { Step }

// A fix in an earlier stage always goes before one in a later stage.
type Stage =
  | urgent  // It has made a change that needs a restart right away.
  | working
  | closing    // It has come to a restart that can wait, or those restarts have begun.
  | following  // Another fix will take all of its remaining steps for it.
  | finished

// `done` counts the steps that each fix has taken, and `has_restarted` says whether any of those
// was a restart that can wait. Returns none when they have all finished.
pub fn next_fix(fixes: [List<Step>], done: [Size], here: Screen, has_restarted: Bool) -> Size? {
  proved require done.size == fixes.size
  proved require every fix in 0..fixes.size { done[fix] <= fixes[fix].size }
  claim match result {
    some(fix) => fix < fixes.size and done[fix] < fixes[fix].size
    none => every fix in 0..fixes.size { done[fix] >= fixes[fix].size }
  }

  remainders: List<List<Step>> = List.filled_by(fixes.size, fix => fixes[fix][done[fix]..])
  stages = List.filled_by(
    fixes.size,
    fix => stage_of(remainders[fix], done[fix] > 0, remainders, has_restarted),
  )
  current = try stages.min_by(stage => Int(stage))
  if current == :finished { return none }

  // It's no use waiting for a step that can't be taken until a later stage.
  ready: List<Size> =
    List.filled_by(fixes.size, fix => Size(fix)).filter(fix => stages[fix] == current)
  upcoming: List<List<Step>> = ready.map(fix => within_stage(remainders[fix], current))
  ready.min_by(fix => rank(within_stage(remainders[fix], current), upcoming, here))
}

// A working fix stops short of its first restart that can wait.
fn within_stage(steps: [Step], stage: Stage) -> [Step] {
  if stage != :working { return steps }
  steps[..steps.find_where(step => step.kind == :restart_later) else steps.size]
}

// In a stage the lowest rank goes first, and a tie goes to the fix that the agent put first. The
// fields are reasons to hold a fix back, starting with the strongest.
data Rank {
  // Another fix will share a step on this screen, but has work elsewhere first. To start now would
  // mean leaving the screen half done, perhaps with changes that aren't saved.
  expects_company: Bool,
  // Another fix is a few steps from sharing the next one, on the same screen.
  is_ahead: Bool,
  is_not_a_restart: Bool,
  needs_navigation: Bool,
}

Rank is Ordered

fn rank(steps: [Step], upcoming: [List<Step>], here: Screen) -> Rank {
  next = steps[0]
  Rank {
    expects_company: first_visit(steps).any(step => comes_in_a_later_visit(step, upcoming)),
    is_ahead: next.is_shareable
      and upcoming.any(other => other.first() != next and first_visit(other).has(next)),
    is_not_a_restart: next.kind != :restart_later,
    needs_navigation: (next.screen else here) != here,
  }
}

// The steps at the start that are done without leaving their screen.
fn first_visit(steps: [Step]) -> [Step] {
  for at in 1..steps.size {
    if steps[at].screen != steps[0].screen or steps[at - 1].leads_to is not none {
      return steps[..at]
    }
  }

  steps
}

fn comes_in_a_later_visit(step: Step, upcoming: [List<Step>]) -> Bool {
  step.is_shareable and upcoming.any(other => other.has(step) and not first_visit(other).has(step))
}

fn stage_of(left: [Step], has_begun: Bool, remainders: [List<Step>], has_restarted: Bool) -> Stage {
  next = left.first() else return :finished
  if has_begun and next.kind == :restart_now { return :urgent }
  if remainders.any(other => is_covered(left, other)) { return :following }
  if has_restarted or next.kind == :restart_later { :closing } else { :working }
}

// Whether all of these steps can be shared with a longer list, which has them in the same order.
// A restart that can't wait is never left to another fix, which might take it late.
fn is_covered(steps: [Step], other: [Step]) -> Bool {
  if steps.any(step => not step.is_shareable or step.kind == :restart_now) { return false }

  var matched = 0
  for step in other {
    if steps.get(matched) == step { matched += 1 }
  }

  matched == steps.size and steps.size < other.size
}
