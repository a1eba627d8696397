// The fixes that are being put into one order, and how far each has got. Here a fix is just a list
// of steps, known by its position.
import ./positions { positions }
import ./screens { Screen }
import ./steps { Step }
import ./waits { Wait, are_in_order, holds_back, is_common, is_due_before }

pub type Batch { pub readonly fixes: List<List<Step>>, pub readonly waits: List<Wait> }
  claim are_in_order(@waits, @fixes.size)

pub fn Batch.new(take fixes: List<List<Step>>, take waits: List<Wait> = []) -> Batch {
  proved require are_in_order(waits, fixes.size)

  Batch { fixes, waits }
}

pub fn Batch.everyone(self) -> List<Size> { positions(@fixes.size) }

// `done` counts the steps that each fix has taken, and `has_restarted` says whether any of those
// was a restart that can wait.
pub data Progress { done: List<Size>, here: Screen, has_restarted: Bool }

pub fn Batch.start(self) -> Progress {
  Progress { done: List.filled(@fixes.size, 0), here: :signed_out, has_restarted: false }
}

// The steps that this fix has yet to take.
pub fn Batch.left(self, now: Progress, fix: Size) -> [Step] { @fixes[fix][now.done[fix]..] }

// Whether some step still can't be done on account of this wait.
fn Batch.is_pending(self, now: Progress, wait: Wait) -> Bool {
  proved require now.fits(self) and wait.first < @fixes.size and wait.then < @fixes.size

  holds_back(@fixes[wait.first], now.done[wait.first], @fixes[wait.then])
}

// Whether another fix is waiting for a step that this one has left, once it has taken `done`.
pub fn Batch.is_awaited(self, fix: Size, done: Size) -> Bool {
  proved require fix < @fixes.size
  claim result == @has_waiter(fix, done)

  @waits.any(wait => wait.first == fix and holds_back(@fixes[fix], done, @fixes[wait.then]))
}

// Whether this fix's next step has to wait.
pub fn Batch.is_waiting(self, now: Progress, fix: Size) -> Bool {
  proved require now.fits(self) and fix < @fixes.size
  claim result == @must_wait(now, fix)

  next = @fixes[fix].get(now.done[fix]) else return false
  @waits.any(
    wait => wait.then == fix and @is_pending(now, wait) and not is_common(next, @fixes[wait.first])
  )
}

// Whether none of this fix's steps has to wait any longer.
pub fn Batch.is_free(self, now: Progress, fix: Size) -> Bool {
  proved require now.fits(self)
  claim result == every wait in @waits {
    wait.then != fix or not is_due_before(@fixes[wait.first], now.done[wait.first], @fixes[fix])
  }

  not @waits.any(wait => wait.then == fix and @is_pending(now, wait))
}

// The rest of this file defines the words that the claims use.

// It has a count for each of the batch's fixes, and no fix has taken more steps than it has.
pub spec fn Progress.fits(self, batch: Batch) -> Bool {
  @done.size == batch.fixes.size
    and every fix in 0..batch.fixes.size { @done[fix] <= batch.fixes[fix].size }
}

// From `done` on, this fix has a step that's due before those of one that goes after it.
pub spec fn Batch.has_waiter(self, fix: Int, done: Int) -> Bool {
  require 0 <= fix < @fixes.size

  any wait in @waits {
    wait.first == fix and is_due_before(@fixes[fix], done, @fixes[wait.then])
  }
}

// A fix that it goes after has a step left that's due before its next one.
pub spec fn Batch.must_wait(self, now: Progress, fix: Int) -> Bool {
  require now.fits(self), 0 <= fix < @fixes.size

  next = @fixes[fix].get(now.done[fix]) else return false
  any wait in @waits {
    wait.then == fix
      and is_due_before(@fixes[wait.first], now.done[wait.first], @fixes[fix])
      and not (next.is_shareable and @fixes[wait.first].has(next))
  }
}

// No fix is holding another back.
pub spec fn Batch.is_settled(self, now: Progress) -> Bool {
  require now.fits(self)

  every wait in @waits {
    not is_due_before(@fixes[wait.first], now.done[wait.first], @fixes[wait.then])
  }
}

pub proof fn waits_only_end(batch: Batch, before: Progress, after: Progress) {
  require before.fits(batch), after.fits(batch)
  require every fix in 0..batch.fixes.size { before.done[fix] <= after.done[fix] }
  claim every wait in batch.waits {
    if is_due_before(batch.fixes[wait.first], after.done[wait.first], batch.fixes[wait.then]) {
      is_due_before(batch.fixes[wait.first], before.done[wait.first], batch.fixes[wait.then])
    }
  }
}

// The first fix in the list that's holding another back has nothing to wait for itself.
pub proof fn some_awaited_fix_is_free(batch: Batch, now: Progress) {
  require now.fits(batch), not batch.is_settled(now)
  claim any fix in 0..batch.fixes.size {
    batch.is_awaited(fix, now.done[fix]) and batch.is_free(now, fix)
  }
}
