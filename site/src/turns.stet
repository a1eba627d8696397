// Puts the fixes' steps in one order, without ever taking her off a screen in mid-visit.
//
// It goes in rounds, each of which lasts until no fix is busy. Fixes that are busy together can
// come to a deadlock, as when each has to leave the screen by a different button. So a round is
// tried out before it's kept, and a fix that would spoil it waits for a later one. The fix that
// opens it has no other left to go after, so it can always finish the round alone.
//
// A rule of thumb picks each turn. If its round would leave a shareable step to be done again, a
// search looks for one that wouldn't. What's found is only kept if the whole order gains by it.
import ./batch { Batch, Progress, waits_only_end }
import ./schedule { is_only_busy_one, is_put_off, leaders, may_lead }
import ./screens { Screen }
import ./steps { Step }
import ./visits { gets_busy, held_screen, is_busy }

part proofs/turns

// Busy fixes can take turns in a great many orders, so a reply's searches only make this many
// moves.
const most_moves = 500

// The leader's next step, and all the fixes that it's done for.
pub data Turn { from: Progress, leader: Size, step: Step, serves: List<Size>, to: Progress }

pub fn Turn.begins_on(self) -> Screen { @step.screen else @from.here }

pub fn turns_for(batch: Batch) -> List<Turn> {
  spec start = batch.start()
  claim is_run(batch, start, result)
  claim every fix, steps in batch.fixes { reached(start, result).done.get(fix) == steps.size }

  searched = take_rounds(batch, most_moves)
  if not searched.has_found { return searched.turns }
  plain = take_rounds(batch, 0).turns
  if waste(batch, searched.turns) < waste(batch, plain) { searched.turns } else { plain }
}

// How many sides of the restarts that can wait have a repeat, and then how many steps there are.
fn waste(batch: Batch, turns: [Turn]) -> (Int, Int) {
  proved require is_run(batch, batch.start(), turns)

  sides = turns.filter(turn => is_premature(batch, turn)).map(turn => turn.to.has_restarted)
  (Set.of(sides).size, turns.size)
}

// `has_found` says whether a search replaced any round.
data Rounds { turns: List<Turn>, has_found: Bool }

fn take_rounds(batch: Batch, moves: Size) -> Rounds {
  spec start = batch.start()
  claim is_run(batch, start, result.turns)
  claim every fix, steps in batch.fixes { reached(start, result.turns).done.get(fix) == steps.size }

  var turns = List<Turn>(), now = batch.start(), moves_left = moves, has_found = false
  while leaders(batch, now).first_where(fix => batch.is_free(now, fix)) is some(opener) {
    invariant is_run(batch, start, turns) and now == reached(start, turns)
    invariant now.fits(batch) and not is_any_busy(batch, now)
    decreases steps_left(batch.fixes, now.done)

    var round = fullest_round(batch, now, opener)
    if round.any(turn => is_premature(batch, turn))
        and round_without_repeats(batch, now, edit moves_left) is some(better) {
      round = better
      has_found = true
    }

    now = round[round.size - 1].to
    turns += round
  }

  Rounds { turns, has_found }
}

// Whether another fix will have to do this shareable step again, on the same side of the restarts
// that can wait. A restart that can't wait is never too early.
fn is_premature(batch: Batch, turn: Turn) -> Bool {
  proved require turn.to.fits(batch)

  if not turn.step.is_shareable or turn.step.kind == :restart_now { return false }
  for fix, steps in batch.fixes {
    if turn.serves.has(fix) { continue }
    done = turn.to.done[fix]
    at = done + (steps[done..].find(turn.step) else continue)
    if turn.to.has_restarted or not is_put_off(batch, fix, at) { return true }
  }

  false
}

// Takes the best turn that isn't premature, and goes back from any dead end.
fn round_without_repeats(batch: Batch, from: Progress, edit moves_left: Size) -> List<Turn>? {
  proved require from.fits(batch) and not is_any_busy(batch, from)
  claim if result is some(turns) { is_round(batch, from, turns) }

  var turns = List<Turn>(), dead_ends = Set<List<Size>>()
  while moves_left > 0 {
    invariant is_run(batch, from, turns)
    invariant every turn in turns {
      steps_left(batch.fixes, turn.to.done) < steps_left(batch.fixes, from.done)
    }

    decreases moves_left

    moves_left -= 1
    match timely_turn(batch, turns.last()?.to else from, dead_ends) {
      some(turn) => {
        proof fewer_steps_left(batch.fixes, turn.from.done, turn.to.done, turn.leader)
        is_over = not is_any_busy(batch, turn.to)
        turns.push(turn)
        if is_over { return turns }
      }
      none => dead_ends.add((try turns.pop()).to.done)
    }
  }

  none
}

fn timely_turn(batch: Batch, from: Progress, dead_ends: Set<List<Size>>) -> Turn? {
  proved require from.fits(batch) and holds_only(batch, from, from.here)
  claim if result is some(turn) { turn.from == from and is_fair(batch, turn) }

  everyone = batch.everyone()
  for leader in leaders(batch, from) {
    prove everyone[leader] == leader
    turn = turn_of(batch, from, leader, everyone)
    if is_timely(batch, turn, dead_ends) { return turn }
  }

  // A wait can put fixes out of step at a restart that can't wait. To get back in step, one may
  // have to take its restart alone, or in among another's.
  if batch.waits.is_empty() or from.has_restarted { return none }
  for leader in everyone {
    if batch.fixes[leader].get(from.done[leader])?.kind != :restart_now { continue }
    if batch.is_waiting(from, leader) { continue }
    turn = turn_of(batch, from, leader, [leader])
    if is_timely(batch, turn, dead_ends) { return turn }
  }

  none
}

fn is_timely(batch: Batch, turn: Turn, dead_ends: Set<List<Size>>) -> Bool {
  proved require is_turn(batch, turn)

  not dead_ends.has(turn.to.done)
    and leaves_visits_whole(batch, turn)
    and not is_premature(batch, turn)
}

// Lets in every fix if it can, and otherwise those that get along with the opener and each other.
fn fullest_round(batch: Batch, from: Progress, opener: Size) -> List<Turn> {
  proved require from.fits(batch) and can_open(batch, from, opener)
  claim is_round(batch, from, result)

  everyone = batch.everyone()
  if round_among(batch, from, opener, everyone) is some(round) { return round }

  var members: List<Size> = [opener]
  var best =
    round_among(batch, from, opener, members) else panic("a fix alone can finish its visit")
  for fix in everyone {
    invariant is_round(batch, from, best) and members.has(opener)

    if fix == opener { continue }
    members.push(fix)
    if round_among(batch, from, opener, members) is some(round) {
      best = round
    } else {
      _ = members.pop()
    }
  }

  best
}

// Only the members may lead or get busy. Returns none if they come to a deadlock.
fn round_among(batch: Batch, from: Progress, opener: Size, members: [Size]) -> List<Turn>? {
  proved require from.fits(batch) and can_open(batch, from, opener)
  proved require members.has(opener)
  claim match result {
    some(turns) => is_round(batch, from, turns)
    none => members != [opener]
  }

  var last = turn_of(batch, from, opener, members)
  proof {
    fewer_steps_left(batch.fixes, from.done, last.to.done, opener)
    waits_only_end(batch, from, last.to)
    opener_keeps_visits(batch, last)
  }

  var turns: List<Turn> = [last]
  while is_any_busy(batch, last.to) {
    invariant is_run(batch, from, turns) and turns.last() == last
    invariant steps_left(batch.fixes, last.to.done) < steps_left(batch.fixes, from.done)

    // With one member, only that fix is ever busy, so nothing can stand in its way.
    invariant is_busy_only_among(batch, last.to, members)
    invariant batch.is_free(last.to, opener)
    decreases steps_left(batch.fixes, last.to.done)

    last = try next_turn(batch, last.to, members)
    proof {
      fewer_steps_left(batch.fixes, last.from.done, last.to.done, last.leader)
      waits_only_end(batch, last.from, last.to)
    }

    turns.push(last)
  }

  turns
}

// The best turn that leaves every visit whole.
fn next_turn(batch: Batch, from: Progress, members: [Size]) -> Turn? {
  proved require from.fits(batch) and holds_only(batch, from, from.here)
  proved require is_busy_only_among(batch, from, members) and is_any_busy(batch, from)
  claim match result {
    some(turn) =>
      turn.from == from and is_fair(batch, turn) and is_busy_only_among(batch, turn.to, members)
    none => members.size != 1 or not batch.is_free(from, members[0])
  }

  ready = leaders(batch, from)

  for at, leader in ready {
    invariant not (members.size == 1 and ready[..at].has(members[0]))

    if not members.has(leader) { continue }
    turn = turn_of(batch, from, leader, members)
    proof if members.size == 1 { solo_keeps_visits(batch, turn, members) }
    if leaves_visits_whole(batch, turn) { return turn }
  }

  none
}

fn leaves_visits_whole(batch: Batch, turn: Turn) -> Bool {
  proved require turn.from.fits(batch) and turn.to.fits(batch)

  holds_only(batch, turn.from, turn.begins_on()) and holds_only(batch, turn.to, turn.to.here)
}

fn turn_of(batch: Batch, from: Progress, leader: Size, members: [Size]) -> Turn {
  proved require from.fits(batch) and members.has(leader)
  proved require leader < batch.fixes.size and from.done[leader] < batch.fixes[leader].size
  proved require not batch.is_waiting(from, leader)
  claim result.from == from and result.leader == leader and is_turn(batch, result)
  claim if is_busy_only_among(batch, from, members) {
    is_busy_only_among(batch, result.to, members)
  }

  step = batch.fixes[leader][from.done[leader]]
  serves: List<Size> = if step.is_shareable {
    sharers(batch, from, step, members)
  } else {
    [leader]
  }

  to = Progress {
    done: List.filled_by(
      batch.fixes.size,
      fix => from.done[fix] + if serves.has(fix) { 1 } else { 0 },
    ),
    here: step.leads_to else step.screen else from.here,
    has_restarted: from.has_restarted or step.kind == :restart_later,
  }

  Turn { from: copy from, leader, step, serves, to }
}

// The fixes that have come to this step, apart from any that have to wait, and any outsiders that
// it would make busy.
fn sharers(batch: Batch, now: Progress, step: Step, members: [Size]) -> List<Size> {
  proved require now.fits(batch)
  claim every fix in result { fix < batch.fixes.size }
  claim every fix, steps in batch.fixes {
    result.has(fix)
      == (steps.get(now.done[fix]) == step
        and not batch.is_waiting(now, fix)
        and (members.has(fix) or not gets_busy(steps, now.done[fix])))
  }

  var found = List<Size>()
  for fix, steps in batch.fixes {
    if steps.get(now.done[fix]) == step
        and not batch.is_waiting(now, fix)
        and (members.has(fix) or not gets_busy(steps, now.done[fix])) {
      found.push(fix)
    }
  }

  found
}

fn is_any_busy(batch: Batch, now: Progress) -> Bool {
  proved require now.fits(batch)
  claim result == any fix in 0..batch.fixes.size { is_busy(batch.fixes[fix], now.done[fix]) }

  for fix, steps in batch.fixes {
    if is_busy(steps, now.done[fix]) { return true }
  }

  false
}

// Whether all the visits that are under way are on this screen.
pub fn holds_only(batch: Batch, now: Progress, screen: Screen) -> Bool {
  proved require now.fits(batch)
  claim result
    == every fix, steps in batch.fixes { (held_screen(steps, now.done[fix]) else screen) == screen }

  for fix, steps in batch.fixes {
    if held_screen(steps, now.done[fix]) is some(held) and held != screen { return false }
  }

  true
}

// The rest of this file defines the words that the claims use.

// The step is next for those that it serves, none of them has to wait, and they alone move on.
pub spec fn is_turn(batch: Batch, turn: Turn) -> Bool {
  (before, after, step) = (turn.from, turn.to, turn.step)
  before.fits(batch)
    and after.fits(batch)
    and turn.serves.has(turn.leader)
    and (turn.serves.size <= 1 or step.is_shareable)
    and turn.to.here == (step.leads_to else turn.begins_on())
    and turn.to.has_restarted == (turn.from.has_restarted or step.kind == :restart_later)
    and (every fix in turn.serves { fix < batch.fixes.size })
    and every fix, steps in batch.fixes {
      if turn.serves.has(fix) {
        after.done[fix] == before.done[fix] + 1
          and steps.get(before.done[fix]) == step
          and not batch.is_waiting(before, fix)
      } else {
        after.done[fix] == before.done[fix]
          and (gets_busy(steps, before.done[fix])
            or batch.is_waiting(before, fix)
            or not (step.is_shareable and steps.get(before.done[fix]) == step))
      }
    }
}

// It keeps the rules about restarts, and breaks no visit.
pub spec fn is_fair(batch: Batch, turn: Turn) -> Bool {
  opaque

  is_turn(batch, turn)
    and may_lead(batch, turn.from, turn.leader)
    and holds_only(batch, turn.from, turn.from.here)
    and holds_only(batch, turn.from, turn.begins_on())
    and holds_only(batch, turn.to, turn.to.here)
}

// Each turn is fair, and goes on from the one before.
pub spec fn is_run(batch: Batch, start: Progress, turns: [Turn]) -> Bool {
  every at, turn in turns {
    is_fair(batch, turn) and turn.from == if at == 0 { start } else { turns[at - 1].to }
  }
}

pub spec fn reached(start: Progress, turns: [Turn]) -> Progress {
  if turns.is_empty() { start } else { turns[turns.size - 1].to }
}
