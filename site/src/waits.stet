// What it means for one fix to go after another. Here a fix is just a list of steps, known by its
// position, and `done` counts the steps that each fix has taken.
import ./schedule { is_progress }
import ./steps { Step }

// The fix at `then` goes after the one at `first`.
pub data Wait { first: Size, then: Size }

// A shareable step that the other fix has too neither waits for that fix nor holds it back.
fn is_common(step: Step, other: [Step]) -> Bool { step.is_shareable and other.has(step) }

// Whether `first` has a step left that has to be done before those that `then` has of its own.
fn holds_back(first: [Step], done: Size, then: [Step]) -> Bool {
  claim result == is_due_before(first, done, then)

  for at, step in first {
    if step.kind == :restart_later { return false }
    if at >= done and not is_common(step, then) {
      return then.any(other => not is_common(other, first))
    }
  }

  false
}

// Whether some step still can't be done on account of this wait.
fn Wait.is_pending(self, fixes: [List<Step>], done: [Size]) -> Bool {
  proved require is_progress(fixes, done) and @first < fixes.size and @then < fixes.size

  holds_back(fixes[@first], done[@first], fixes[@then])
}

// Whether another fix is waiting for a step that this one has left.
pub fn is_awaited(fixes: [List<Step>], waits: [Wait], fix: Size, done: Size) -> Bool {
  proved require are_in_order(waits, fixes.size) and fix < fixes.size
  claim result == has_waiter(fixes, waits, fix, done)

  waits.any(wait => wait.first == fix and holds_back(fixes[fix], done, fixes[wait.then]))
}

// Whether this fix's next step has to wait.
pub fn is_waiting(fixes: [List<Step>], waits: [Wait], done: [Size], fix: Size) -> Bool {
  proved require is_progress(fixes, done) and are_in_order(waits, fixes.size) and fix < fixes.size
  claim result == must_wait(fixes, waits, done, fix)

  next = fixes[fix].get(done[fix]) else return false
  waits.any(
    wait => wait.then == fix
      and wait.is_pending(fixes, done)
      and not is_common(next, fixes[wait.first])
  )
}

// Whether none of this fix's steps has to wait any longer.
pub fn is_free(fixes: [List<Step>], waits: [Wait], done: [Size], fix: Size) -> Bool {
  proved require is_progress(fixes, done) and are_in_order(waits, fixes.size)
  claim result == every wait in waits {
    wait.then != fix or not is_due_before(fixes[wait.first], done[wait.first], fixes[fix])
  }

  not waits.any(wait => wait.then == fix and wait.is_pending(fixes, done))
}

// The rest of this file defines the words that the claims use.

// A fix's own waits are listed before those of the fixes that go after it, so there's no loop.
pub spec fn are_in_order(waits: [Wait], fix_count: Int) -> Bool {
  (every wait in waits { wait.first < fix_count and wait.then < fix_count })
    and every later in 0..waits.size {
      every earlier in 0..=later { waits[earlier].first != waits[later].then }
    }
}

// From `done` on, `first` has a step of its own ahead of any restart that can wait, and `then` has
// a step of its own to wait for it.
pub spec fn is_due_before(first: [Step], done: Int, then: [Step]) -> Bool {
  opaque

  claim if result and done >= 0 { done < first.size and first[done].kind != :restart_later }

  (any step in then { not (step.is_shareable and first.has(step)) }) and any at, step in first {
    done <= at
      and not (step.is_shareable and then.has(step))
      and every before in 0..=at { first[before].kind != :restart_later }
  }
}

// From `done` on, this fix has a step that's due before those of one that goes after it.
pub spec fn has_waiter(fixes: [List<Step>], waits: [Wait], fix: Int, done: Int) -> Bool {
  require are_in_order(waits, fixes.size), 0 <= fix < fixes.size

  any wait in waits {
    wait.first == fix and is_due_before(fixes[fix], done, fixes[wait.then])
  }
}

// A fix that it goes after has a step left that's due before its next one.
pub spec fn must_wait(fixes: [List<Step>], waits: [Wait], done: [Size], fix: Int) -> Bool {
  require is_progress(fixes, done), are_in_order(waits, fixes.size), 0 <= fix < fixes.size

  next = fixes[fix].get(done[fix]) else return false
  any wait in waits {
    wait.then == fix
      and is_due_before(fixes[wait.first], done[wait.first], fixes[fix])
      and not (next.is_shareable and fixes[wait.first].has(next))
  }
}

// No fix is holding another back.
pub spec fn is_settled(fixes: [List<Step>], waits: [Wait], done: [Size]) -> Bool {
  require is_progress(fixes, done), are_in_order(waits, fixes.size)

  every wait in waits {
    not is_due_before(fixes[wait.first], done[wait.first], fixes[wait.then])
  }
}

pub proof fn waits_only_end(fixes: [List<Step>], waits: [Wait], before: [Size], after: [Size]) {
  require is_progress(fixes, before), is_progress(fixes, after), are_in_order(waits, fixes.size)
  require every fix in 0..fixes.size { before[fix] <= after[fix] }
  claim every wait in waits {
    if is_due_before(fixes[wait.first], after[wait.first], fixes[wait.then]) {
      is_due_before(fixes[wait.first], before[wait.first], fixes[wait.then])
    }
  }
}

// The first fix in the list that's holding another back has nothing to wait for itself.
pub proof fn some_awaited_fix_is_free(fixes: [List<Step>], waits: [Wait], done: [Size]) {
  require is_progress(fixes, done),
    are_in_order(waits, fixes.size),
    not is_settled(fixes, waits, done)
  claim any fix in 0..fixes.size {
    is_awaited(fixes, waits, fix, done[fix]) and is_free(fixes, waits, done, fix)
  }
}
