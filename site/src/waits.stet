// What it means for one fix to go after another. Here a fix is just a list of steps, known by its
// position, and `done` counts the steps that it has taken.
import ./steps { Step }

// The fix at `then` goes after the one at `first`.
pub data Wait { first: Size, then: Size }

// A shareable step that the other fix has too neither waits for that fix nor holds it back.
pub fn is_common(step: Step, other: [Step]) -> Bool { step.is_shareable and other.has(step) }

// Whether `first` has a step left that has to be done before those that `then` has of its own.
pub fn holds_back(first: [Step], done: Size, then: [Step]) -> Bool {
  claim result == is_due_before(first, done, then)

  for at, step in first {
    if step.kind == :restart_later { return false }
    if at >= done and not is_common(step, then) {
      return then.any(other => not is_common(other, first))
    }
  }

  false
}

// The rest of this file defines the words that the claims use.

// A fix's own waits are listed before those of the fixes that go after it, so there's no loop.
pub spec fn are_in_order(waits: [Wait], fix_count: Int) -> Bool {
  (every wait in waits { wait.first < fix_count and wait.then < fix_count })
    and every later in 0..waits.size {
      every earlier in 0..=later { waits[earlier].first != waits[later].then }
    }
}

// From `done` on, `first` has a step of its own ahead of any restart that can wait, and `then` has
// a step of its own to wait for it.
pub spec fn is_due_before(first: [Step], done: Int, then: [Step]) -> Bool {
  opaque

  claim if result and done >= 0 { done < first.size and first[done].kind != :restart_later }

  (any step in then { not (step.is_shareable and first.has(step)) }) and any at, step in first {
    done <= at
      and not (step.is_shareable and then.has(step))
      and every before in 0..=at { first[before].kind != :restart_later }
  }
}
