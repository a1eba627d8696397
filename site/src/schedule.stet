// Decides which fixes may take their next step, and which of them had better. The stages keep the
// rules about restarts, and the rank within a stage is a rule of thumb.
import ./batch { Batch, Progress, some_awaited_fix_is_free }
import ./screens { Screen }
import ./steps { Step }
import ./visits { held_screen, is_busy, is_loose, is_urgent }

part proofs/schedule

// A fix in an earlier stage always goes before one in a later stage.
type Stage =
  | urgent  // It has made a change that needs a restart right away.
  | working
  | closing    // It has come to a restart that can wait, or those restarts have begun.
  | following  // Another fix will take all of its remaining steps for it.
  | finished

// The fixes that may go next, best first.
pub fn leaders(batch: Batch, now: Progress) -> List<Size> {
  proved require now.fits(batch)
  claim every fix in result { may_lead(batch, now, fix) }
  claim (any fix in result { batch.is_free(now, fix) })
    or (any fix in 0..batch.fixes.size { is_busy(batch.fixes[fix], now.done[fix]) })
    or every fix in 0..batch.fixes.size { now.done[fix] == batch.fixes[fix].size }

  claim every fix in 0..batch.fixes.size {
    if is_only_busy_one(batch, now, fix) and batch.is_free(now, fix) { result.has(fix) }
  }

  stages = stages_of(batch, now)
  current = stages.min_by(stage => Int(stage)) else return []
  if current == :finished { return [] }

  // It's no use waiting for a step that can't be taken until a later stage.
  ready = batch.everyone().filter(fix => stages[fix] == current)
  upcoming: List<List<Step>> = ready.map(fix => within_stage(batch.left(now, fix), current))
  prove every fix in 0..batch.fixes.size {
    if stages[fix] == current { ready.has(fix) }
  }

  // A fix that's waiting can't lead, but it still counts as company for the others.
  able = not_waiting(batch, now, ready)
  prove every fix in able { may_lead(batch, now, fix) } by {
    earliest_may_lead(batch, now, stages, fix)
  }

  proof earliest_has_a_free_fix(batch, now, stages, current)
  prove every fix in 0..batch.fixes.size {
    if stages[fix] == current and batch.is_free(now, fix) { able.has(fix) }
  }

  prove every fix in 0..batch.fixes.size {
    if is_only_busy_one(batch, now, fix) { stages[fix] == current }
  }

  awaited = awaited_steps(upcoming)
  busy = ready.filter(fix => is_busy(batch.fixes[fix], now.done[fix]))
  able.sorted_by(fix => {
    steps = within_stage(batch.left(now, fix), current)
    rank(steps, upcoming, awaited, now.here, is_another_busy: busy.any(other => other != fix))
  })
}

fn not_waiting(batch: Batch, now: Progress, among: [Size]) -> List<Size> {
  proved require now.fits(batch) and every fix in among { fix < batch.fixes.size }
  claim every fix in result { among.has(fix) and not batch.must_wait(now, fix) }
  claim every fix in among { result.has(fix) or batch.must_wait(now, fix) }

  var found = List<Size>()
  for fix in among {
    if not batch.is_waiting(now, fix) { found.push(fix) }
  }

  found
}

// A working fix stops short of its first restart that can wait.
fn within_stage(steps: [Step], stage: Stage) -> [Step] {
  if stage != :working { return steps }
  steps[..steps.find_where(step => step.kind == :restart_later) else steps.size]
}

// In a stage the lowest rank goes first, and a tie goes to the fix that the agent put first. The
// fields are reasons to hold a fix back, starting with the strongest.
data Rank {
  // Another fix will share a step on this screen, but has work elsewhere first. She can't leave the
  // screen half done, so to start now would mean doing that step twice.
  expects_company: Bool,
  // Another fix is a few steps from sharing the next one, on the same screen.
  is_ahead: Bool,
  // Its next step calls for a restart right away, while another fix has a visit to finish.
  would_interrupt: Bool,
  is_not_a_restart: Bool,
  needs_navigation: Bool,
}

Rank is Ordered

fn rank(
  steps: [Step],
  upcoming: [List<Step>],
  awaited: [Step],
  here: Screen,
  is_another_busy: Bool,
) -> Rank {
  next = steps[0]
  Rank {
    expects_company: first_visit(steps).any(step => awaited.has(step)),
    is_ahead: next.is_shareable
      and upcoming.any(other => other.first() != next and first_visit(other).has(next)),
    would_interrupt: is_another_busy and is_urgent(steps, 1),
    is_not_a_restart: next.kind != :restart_later,
    needs_navigation: (next.screen else here) != here,
  }
}

// The steps at the start that are done without leaving their screen.
fn first_visit(steps: [Step]) -> [Step] {
  for at in 1..steps.size {
    stays = steps[at].screen == steps[0].screen and steps[at - 1].leads_to is none
    if not stays and held_screen(steps, at) is none { return steps[..at] }
  }

  steps
}

// The shareable steps that some fix isn't ready for. One that waits for such a step isn't ready for
// the rest of that visit either.
fn awaited_steps(upcoming: [List<Step>]) -> List<Step> {
  shareable = upcoming.map(steps => first_visit(steps).filter(step => step.is_shareable))
  var awaited =
    shareable.flat_map(visit => visit.filter(step => comes_in_a_later_visit(step, upcoming)))
  for _ in shareable {
    stalled = shareable.first_where(
      visit => visit.any(step => awaited.has(step)) and not visit.all(step => awaited.has(step))
    ) else break
    awaited += stalled
  }

  awaited
}

fn comes_in_a_later_visit(step: Step, upcoming: [List<Step>]) -> Bool {
  upcoming.any(other => other.has(step) and not first_visit(other).has(step))
}

fn stages_of(batch: Batch, now: Progress) -> List<Stage> {
  proved require now.fits(batch)
  claim result.size == batch.fixes.size
  claim every fix in 0..batch.fixes.size { is_in_stage(batch, now, fix, result[fix]) }

  List.filled_by(batch.fixes.size, fix => stage_of(batch, now, fix))
}

fn stage_of(batch: Batch, now: Progress, fix: Size) -> Stage {
  proved require now.fits(batch) and fix < batch.fixes.size
  claim is_in_stage(batch, now, fix, result)

  steps = batch.fixes[fix]
  done = now.done[fix]
  next = steps.get(done) else return :finished
  if is_urgent(steps, done) { return :urgent }
  left = batch.left(now, fix)
  for other in 0..batch.fixes.size {
    rest = batch.left(now, other)
    if other == fix or rest.size < left.size { continue }
    if not is_covered(left, rest) or not is_loose(steps, done) { continue }

    // The other fix might take a step too late for one that's waiting for it.
    if batch.is_awaited(fix, done) { break }
    if left.size < rest.size or (batch.is_waiting(now, other) and not batch.is_waiting(now, fix)) {
      return :following
    }
  }

  if now.has_restarted or next.kind == :restart_later { :closing } else { :working }
}

// Whether a fix's step at `at` is left until the restarts that can wait. It is if it follows one,
// or if another fix will take it and the rest of these steps after one.
pub fn is_put_off(batch: Batch, fix: Size, at: Size) -> Bool {
  proved require fix < batch.fixes.size and at < batch.fixes[fix].size

  steps = batch.fixes[fix]
  if within_stage(steps, :working).size <= at { return true }
  is_loose(steps, at) and not batch.is_awaited(fix, at) and batch.fixes.any(other => {
    ending = other[within_stage(other, :working).size..]
    steps.size - at < ending.size and is_covered(steps[at..], ending)
  })
}

// Whether all of these steps can be shared with another list, which has them in the same order.
// A restart that can't wait is never left to another fix, which might take it late.
fn is_covered(steps: [Step], other: [Step]) -> Bool {
  claim result == can_ride(steps, other)

  if steps.any(step => not step.is_shareable or step.kind == :restart_now) { return false }

  var matched = 0
  for at, step in other {
    invariant can_ride(steps[matched..], other[at..]) == can_ride(steps, other)

    if steps.get(matched) == step { matched += 1 }
  }

  matched == steps.size
}

// The rest of this file defines the words that the claims use.

// Whether a fix that takes `other` can take all of `steps` on its way, for another fix.
pub spec fn can_ride(steps: [Step], other: [Step]) -> Bool {
  opaque

  decreases other.size
  claim if result { steps.size <= other.size }
  claim if result {
    every step in steps { step.is_shareable and step.kind != :restart_now }
  }

  if steps.is_empty() { return true }
  if other.is_empty() or not steps[0].is_shareable or steps[0].kind == :restart_now { return false }
  can_ride(if steps[0] == other[0] { steps[1..] } else { steps }, other[1..])
}

// What the rules ask of the fix that goes next.
pub spec fn may_lead(batch: Batch, now: Progress, leader: Int) -> Bool {
  require now.fits(batch)

  if not 0 <= leader < batch.fixes.size { return false }
  next = batch.fixes[leader].get(now.done[leader]) else return false
  not batch.is_waiting(now, leader) and every fix in 0..batch.fixes.size {
    (steps, done) = (batch.fixes[fix], now.done[fix])
    not follows(batch, now, leader, fix)
      and (if 0 < done < steps.size and steps[done].kind == :restart_now {
        next.kind == :restart_now
      })
      and (if next.kind == :restart_later and not now.has_restarted {
        is_closing(batch, now, fix) and batch.is_settled(now)
      })
  }
}

pub spec fn follows(batch: Batch, now: Progress, fix: Int, other: Int) -> Bool {
  require now.fits(batch), 0 <= fix < batch.fixes.size, 0 <= other < batch.fixes.size

  rides(batch, now, fix, other)
    and not batch.has_waiter(fix, now.done[fix])
    and (batch.fixes[fix].size - now.done[fix] < batch.fixes[other].size - now.done[other]
      or (batch.must_wait(now, other) and not batch.must_wait(now, fix)))
}

// A fix can't leave its steps to another if it has a visit to finish, which the other might break.
pub spec fn rides(batch: Batch, now: Progress, fix: Int, other: Int) -> Bool {
  require now.fits(batch), 0 <= fix < batch.fixes.size, 0 <= other < batch.fixes.size

  is_loose(batch.fixes[fix], now.done[fix])
    and can_ride(batch.fixes[fix][now.done[fix]..], batch.fixes[other][now.done[other]..])
}

pub spec fn is_only_busy_one(batch: Batch, now: Progress, fix: Int) -> Bool {
  require now.fits(batch), 0 <= fix < batch.fixes.size

  every other in 0..batch.fixes.size {
    is_busy(batch.fixes[other], now.done[other]) == (other == fix)
  }
}

// Whether a fix has taken a restart that can wait, or is about to.
pub spec fn has_reached_restart(steps: [Step], done: Int) -> Bool {
  any at in 0..steps.size { at <= done and steps[at].kind == :restart_later }
}

// Whether all that a fix has left may come after the restarts.
pub spec fn is_closing(batch: Batch, now: Progress, fix: Int) -> Bool {
  opaque

  require now.fits(batch), 0 <= fix < batch.fixes.size

  now.done[fix] == batch.fixes[fix].size or any other in 0..batch.fixes.size {
    has_reached_restart(batch.fixes[other], now.done[other])
      and (other == fix or rides(batch, now, fix, other))
  }
}
