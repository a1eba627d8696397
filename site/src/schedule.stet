// Decides which fix takes its next step. Whichever is chosen, procedure.stet keeps each fix's
// order, the merging and the screens right, so this is free to be a rule of thumb.
import ./screens { Screen }
import ./steps { Step }

// A fix in an earlier stage always goes before one in a later stage.
type Stage =
  | urgent  // It has made a change that needs a restart right away.
  | working
  | closing    // It has come to a restart that can wait, so all that it has left waits too.
  | following  // Another fix will take all of its remaining steps for it.

// `done` counts the steps that each fix has taken. Returns none when they have all finished.
pub fn next_fix(fixes: [List<Step>], done: [Size], here: Screen) -> Size? {
  require done.size == fixes.size
  claim match result {
    some(fix) => fix < fixes.size and done[fix] < fixes[fix].size
    none => every fix in 0..fixes.size { done[fix] >= fixes[fix].size }
  }

  var unfinished = List<Size>()
  for fix, steps in fixes {
    if done[fix] < steps.size { unfinished.push(fix) }
  }

  remainders: List<List<Step>> = unfinished.map(fix => fixes[fix][done[fix]..])
  unfinished.min_by(fix => rank(fixes[fix], done[fix], remainders, here))
}

// The lowest rank goes first, and a tie goes to the fix that the agent put first.
fn rank(
  steps: [Step],
  done: Size,
  remainders: [List<Step>],
  here: Screen,
) -> (Int, Bool, Bool, Bool) {
  next = steps[done]
  will_be_joined =
    next.is_shareable and remainders.any(other => other[0] != next and other.has(next))
  can_follow_restarts = next.kind != :restart_later
  needs_navigation = (next.screen else here) != here
  (Int(stage(steps, done, remainders)), will_be_joined, can_follow_restarts, needs_navigation)
}

fn stage(steps: [Step], done: Size, remainders: [List<Step>]) -> Stage {
  if done > 0 and steps[done].kind == :restart_now { return :urgent }
  if remainders.any(other => is_covered(steps[done..], other)) { return :following }
  if steps[..done + 1].any(step => step.kind == :restart_later) { return :closing }
  :working
}

// Whether all of these steps can be shared with a longer list, which has them in the same order.
// A restart that can't wait is never left to another fix, which might take it late.
fn is_covered(steps: [Step], other: [Step]) -> Bool {
  if steps.any(step => not step.is_shareable or step.kind == :restart_now) { return false }

  var matched = 0
  for step in other {
    if steps.get(matched) == step { matched += 1 }
  }

  matched == steps.size and steps.size < other.size
}
