// What it means for one fix to go after another. Here a fix is just a list of steps, known by its
// position, and `done` counts the steps that each fix has taken.
import ./schedule { is_progress }
import ./steps { Step }

// The fix at `then` goes after the one at `first`.
pub data Wait { first: Size, then: Size }

// A shareable step that the other fix has too neither waits for that fix nor holds it back.
fn is_common(step: Step, other: [Step]) -> Bool { step.is_shareable and other.has(step) }

// Whether `first` has a step left that has to be done before those that `then` has of its own.
fn holds_back(first: [Step], done: Size, then: [Step]) -> Bool {
  claim result == is_due_before(first, done, then)

  for at, step in first {
    if step.kind == :restart_later { return false }
    if at >= done and not is_common(step, then) {
      return then.any(other => not is_common(other, first))
    }
  }

  false
}

// Whether some step still can't be done on account of this wait.
fn Wait.is_pending(self, fixes: [List<Step>], done: [Size]) -> Bool {
  proved require is_progress(fixes, done) and @first < fixes.size and @then < fixes.size

  holds_back(fixes[@first], done[@first], fixes[@then])
}

// Whether another fix is waiting for a step that this one has left.
pub fn is_awaited(fixes: [List<Step>], waits: [Wait], fix: Size, done: Size) -> Bool {
  proved require is_sound(waits, fixes.size) and fix < fixes.size

  waits.any(wait => wait.first == fix and holds_back(fixes[fix], done, fixes[wait.then]))
}

// Whether this fix's next step has to wait.
pub fn is_waiting(fixes: [List<Step>], waits: [Wait], done: [Size], fix: Size) -> Bool {
  proved require is_progress(fixes, done) and is_sound(waits, fixes.size) and fix < fixes.size

  next = fixes[fix].get(done[fix]) else return false
  waits.any(
    wait => wait.then == fix
      and wait.is_pending(fixes, done)
      and not is_common(next, fixes[wait.first])
  )
}

// Whether none of this fix's steps has to wait any longer.
pub fn is_free(fixes: [List<Step>], waits: [Wait], done: [Size], fix: Size) -> Bool {
  proved require is_progress(fixes, done) and is_sound(waits, fixes.size)

  not waits.any(wait => wait.then == fix and wait.is_pending(fixes, done))
}

// The rest of this file defines the words that the claims use.

// A fix's own waits are listed before those of the fixes that go after it, so there's no loop.
pub spec fn is_sound(waits: [Wait], fix_count: Int) -> Bool {
  (every wait in waits { wait.first < fix_count and wait.then < fix_count })
    and every later in 0..waits.size {
      every earlier in 0..=later { waits[earlier].first != waits[later].then }
    }
}

// From `done` on, `first` has a step of its own ahead of any restart that can wait, and `then` has
// a step of its own to wait for it.
pub spec fn is_due_before(first: [Step], done: Int, then: [Step]) -> Bool {
  (any step in then { not (step.is_shareable and first.has(step)) }) and any at, step in first {
    done <= at
      and not (step.is_shareable and then.has(step))
      and every before in 0..=at { first[before].kind != :restart_later }
  }
}
