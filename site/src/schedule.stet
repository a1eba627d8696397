// Decides which fix takes its next step. A poor choice here can only make a reply longer, since
// procedure.stet keeps the order, the merging and the screens right whichever fix is chosen.
import ./steps { Step }

// `done` counts the steps that each fix has taken. Returns none when they have all finished.
pub fn next_fix(fixes: [List<Step>], done: [Size]) -> Size? {
  require done.size == fixes.size
  claim match result {
    some(fix) => fix < fixes.size and done[fix] < fixes[fix].size
    none => every fix in 0..fixes.size { done[fix] >= fixes[fix].size }
  }

  for fix, steps in fixes {
    if done[fix] < steps.size { return fix }
  }

  none
}
