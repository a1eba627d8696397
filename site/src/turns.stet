// Puts the fixes' steps in one order, without ever taking her off a screen in mid-visit.
//
// It goes in rounds, each of which lasts until no fix is busy. Fixes that are busy together can
// come to a deadlock, as when each has to leave the screen by a different button. So a round is
// tried out before it's kept, and a fix that would spoil it waits for a later one. The fix that
// opens it has no other left to go after, so it can always finish the round alone.
//
// A rule of thumb picks each turn. If its round would leave a shareable step to be done again, a
// search looks for one that wouldn't. What's found is only kept if the whole order gains by it.
import ./schedule { is_only_busy_one, is_progress, is_put_off, leaders, may_lead }
import ./screens { Screen }
import ./steps { Step }
import ./visits { gets_busy, held_screen, is_busy }
import ./waits { Wait, is_free, are_in_order, is_waiting, waits_only_end }

part proofs/turns

// Busy fixes can take turns in a great many orders, so a reply's searches only make this many
// moves.
const most_moves = 500

// `done` counts the steps that each fix has taken, and `has_restarted` says whether any of those
// was a restart that can wait.
pub data Progress { done: List<Size>, here: Screen, has_restarted: Bool }

pub fn Progress.start(fix_count: Size) -> Progress {
  Progress { done: List.filled(fix_count, 0), here: :signed_out, has_restarted: false }
}

// The leader's next step, and all the fixes that it's done for.
pub data Turn { from: Progress, leader: Size, step: Step, serves: List<Size>, to: Progress }

pub fn Turn.begins_on(self) -> Screen { @step.screen else @from.here }

pub fn turns_for(fixes: [List<Step>], waits: [Wait]) -> List<Turn> {
  proved require are_in_order(waits, fixes.size)
  spec start = Progress.start(fixes.size)
  claim is_run(fixes, waits, start, result)
  claim every fix, steps in fixes { reached(start, result).done.get(fix) == steps.size }

  searched = take_rounds(fixes, waits, most_moves)
  if not searched.has_found { return searched.turns }
  plain = take_rounds(fixes, waits, 0).turns
  if waste(fixes, waits, searched.turns) < waste(fixes, waits, plain) {
    searched.turns
  } else {
    plain
  }
}

// How many sides of the restarts that can wait have a repeat, and then how many steps there are.
fn waste(fixes: [List<Step>], waits: [Wait], turns: [Turn]) -> (Int, Int) {
  proved require are_in_order(waits, fixes.size)
  proved require is_run(fixes, waits, Progress.start(fixes.size), turns)

  sides = turns.filter(turn => is_premature(fixes, waits, turn)).map(turn => turn.to.has_restarted)
  (Set.of(sides).size, turns.size)
}

// `has_found` says whether a search replaced any round.
data Rounds { turns: List<Turn>, has_found: Bool }

fn take_rounds(fixes: [List<Step>], waits: [Wait], moves: Size) -> Rounds {
  proved require are_in_order(waits, fixes.size)
  spec start = Progress.start(fixes.size)
  claim is_run(fixes, waits, start, result.turns)
  claim every fix, steps in fixes { reached(start, result.turns).done.get(fix) == steps.size }

  var turns = List<Turn>(), now = Progress.start(fixes.size), moves_left = moves, has_found = false
  while leaders(fixes, waits, now.done, now.here, now.has_restarted)
        .first_where(fix => is_free(fixes, waits, now.done, fix))
      is some(opener) {
    invariant is_run(fixes, waits, start, turns) and now == reached(start, turns)
    invariant is_progress(fixes, now.done) and not is_any_busy(fixes, now.done)
    decreases steps_left(fixes, now.done)

    var round = fullest_round(fixes, waits, now, opener)
    if round.any(turn => is_premature(fixes, waits, turn))
        and round_without_repeats(fixes, waits, now, edit moves_left) is some(better) {
      round = better
      has_found = true
    }

    now = round[round.size - 1].to
    turns += round
  }

  Rounds { turns, has_found }
}

// Whether another fix will have to do this shareable step again, on the same side of the restarts
// that can wait. A restart that can't wait is never too early.
fn is_premature(fixes: [List<Step>], waits: [Wait], turn: Turn) -> Bool {
  proved require are_in_order(waits, fixes.size)
  proved require is_progress(fixes, turn.to.done)

  if not turn.step.is_shareable or turn.step.kind == :restart_now { return false }
  for fix, steps in fixes {
    if turn.serves.has(fix) { continue }
    done = turn.to.done[fix]
    at = done + (steps[done..].find(turn.step) else continue)
    if turn.to.has_restarted or not is_put_off(fixes, waits, fix, at) { return true }
  }

  false
}

// Takes the best turn that isn't premature, and goes back from any dead end.
fn round_without_repeats(
  fixes: [List<Step>],
  waits: [Wait],
  from: Progress,
  edit moves_left: Size,
) -> List<Turn>? {
  proved require are_in_order(waits, fixes.size)
  proved require is_progress(fixes, from.done) and not is_any_busy(fixes, from.done)
  claim if result is some(turns) { is_round(fixes, waits, from, turns) }

  var turns = List<Turn>(), dead_ends = Set<List<Size>>()
  while moves_left > 0 {
    invariant is_run(fixes, waits, from, turns)
    invariant every turn in turns {
      steps_left(fixes, turn.to.done) < steps_left(fixes, from.done)
    }

    decreases moves_left

    moves_left -= 1
    match timely_turn(fixes, waits, turns.last()?.to else from, dead_ends) {
      some(turn) => {
        proof fewer_steps_left(fixes, turn.from.done, turn.to.done, turn.leader)
        is_over = not is_any_busy(fixes, turn.to.done)
        turns.push(turn)
        if is_over { return turns }
      }
      none => dead_ends.add((try turns.pop()).to.done)
    }
  }

  none
}

fn timely_turn(
  fixes: [List<Step>],
  waits: [Wait],
  from: Progress,
  dead_ends: Set<List<Size>>,
) -> Turn? {
  proved require are_in_order(waits, fixes.size)
  proved require is_progress(fixes, from.done) and holds_only(fixes, from.done, from.here)
  claim if result is some(turn) { turn.from == from and is_fair(fixes, waits, turn) }

  everyone: List<Size> = List.filled_by(fixes.size, fix => Size(fix))
  for leader in leaders(fixes, waits, from.done, from.here, from.has_restarted) {
    prove everyone[leader] == leader
    turn = turn_of(fixes, waits, from, leader, everyone)
    if is_timely(fixes, waits, turn, dead_ends) { return turn }
  }

  // A wait can put fixes out of step at a restart that can't wait. To get back in step, one may
  // have to take its restart alone, or in among another's.
  if waits.is_empty() or from.has_restarted { return none }
  for leader in everyone {
    if fixes[leader].get(from.done[leader])?.kind != :restart_now { continue }
    if is_waiting(fixes, waits, from.done, leader) { continue }
    turn = turn_of(fixes, waits, from, leader, [leader])
    if is_timely(fixes, waits, turn, dead_ends) { return turn }
  }

  none
}

fn is_timely(fixes: [List<Step>], waits: [Wait], turn: Turn, dead_ends: Set<List<Size>>) -> Bool {
  proved require is_turn(fixes, waits, turn)

  not dead_ends.has(turn.to.done)
    and leaves_visits_whole(fixes, turn)
    and not is_premature(fixes, waits, turn)
}

// Lets in every fix if it can, and otherwise those that get along with the opener and each other.
fn fullest_round(fixes: [List<Step>], waits: [Wait], from: Progress, opener: Size) -> List<Turn> {
  proved require are_in_order(waits, fixes.size)
  proved require is_progress(fixes, from.done) and can_open(fixes, waits, from, opener)
  claim is_round(fixes, waits, from, result)

  everyone: List<Size> = List.filled_by(fixes.size, fix => Size(fix))
  if round_among(fixes, waits, from, opener, everyone) is some(round) { return round }

  var members: List<Size> = [opener]
  var best =
    round_among(fixes, waits, from, opener, members) else panic("a fix alone can finish its visit")
  for fix in everyone {
    invariant is_round(fixes, waits, from, best) and members.has(opener)

    if fix == opener { continue }
    members.push(fix)
    if round_among(fixes, waits, from, opener, members) is some(round) {
      best = round
    } else {
      _ = members.pop()
    }
  }

  best
}

// Only the members may lead or get busy. Returns none if they come to a deadlock.
fn round_among(
  fixes: [List<Step>],
  waits: [Wait],
  from: Progress,
  opener: Size,
  members: [Size],
) -> List<Turn>? {
  proved require are_in_order(waits, fixes.size)
  proved require is_progress(fixes, from.done) and can_open(fixes, waits, from, opener)
  proved require members.has(opener)
  claim match result {
    some(turns) => is_round(fixes, waits, from, turns)
    none => members != [opener]
  }

  var last = turn_of(fixes, waits, from, opener, members)
  proof {
    fewer_steps_left(fixes, from.done, last.to.done, opener)
    waits_only_end(fixes, waits, from.done, last.to.done)
    opener_keeps_visits(fixes, waits, last)
  }

  var turns: List<Turn> = [last]
  while is_any_busy(fixes, last.to.done) {
    invariant is_run(fixes, waits, from, turns) and turns.last() == last
    invariant steps_left(fixes, last.to.done) < steps_left(fixes, from.done)

    // With one member, only that fix is ever busy, so nothing can stand in its way.
    invariant is_busy_only_among(fixes, last.to.done, members)
    invariant is_progress(fixes, last.to.done) and holds_only(fixes, last.to.done, last.to.here)
    invariant is_free(fixes, waits, last.to.done, opener)
    decreases steps_left(fixes, last.to.done)

    last = try next_turn(fixes, waits, last.to, members)
    proof {
      fewer_steps_left(fixes, last.from.done, last.to.done, last.leader)
      waits_only_end(fixes, waits, last.from.done, last.to.done)
    }

    turns.push(last)
  }

  turns
}

// The best turn that leaves every visit whole.
fn next_turn(fixes: [List<Step>], waits: [Wait], from: Progress, members: [Size]) -> Turn? {
  proved require are_in_order(waits, fixes.size)
  proved require is_progress(fixes, from.done) and holds_only(fixes, from.done, from.here)
  proved require is_busy_only_among(fixes, from.done, members) and is_any_busy(fixes, from.done)
  claim match result {
    some(turn) => turn.from == from
      and is_fair(fixes, waits, turn)
      and is_busy_only_among(fixes, turn.to.done, members)
    none => members.size != 1 or not is_free(fixes, waits, from.done, members[0])
  }

  ready = leaders(fixes, waits, from.done, from.here, from.has_restarted)

  for at, leader in ready {
    invariant not (members.size == 1 and ready[..at].has(members[0]))

    if not members.has(leader) { continue }
    turn = turn_of(fixes, waits, from, leader, members)
    proof if members.size == 1 { solo_keeps_visits(fixes, waits, turn, members) }
    if leaves_visits_whole(fixes, turn) { return turn }
  }

  none
}

fn leaves_visits_whole(fixes: [List<Step>], turn: Turn) -> Bool {
  proved require is_progress(fixes, turn.from.done) and is_progress(fixes, turn.to.done)

  holds_only(fixes, turn.from.done, turn.begins_on())
    and holds_only(fixes, turn.to.done, turn.to.here)
}

fn turn_of(
  fixes: [List<Step>],
  waits: [Wait],
  from: Progress,
  leader: Size,
  members: [Size],
) -> Turn {
  proved require are_in_order(waits, fixes.size)
  proved require is_progress(fixes, from.done) and members.has(leader)
  proved require leader < fixes.size and from.done[leader] < fixes[leader].size
  proved require not is_waiting(fixes, waits, from.done, leader)
  claim result.from == from and result.leader == leader and is_turn(fixes, waits, result)
  claim if is_busy_only_among(fixes, from.done, members) {
    is_busy_only_among(fixes, result.to.done, members)
  }

  step = fixes[leader][from.done[leader]]
  serves: List<Size> = if step.is_shareable {
    sharers(fixes, waits, from.done, step, members)
  } else {
    [leader]
  }

  to = Progress {
    done: List.filled_by(fixes.size, fix => from.done[fix] + if serves.has(fix) { 1 } else { 0 }),
    here: step.leads_to else step.screen else from.here,
    has_restarted: from.has_restarted or step.kind == :restart_later,
  }

  Turn { from: copy from, leader, step, serves, to }
}

// The fixes that have come to this step, apart from any that have to wait, and any outsiders that
// it would make busy.
fn sharers(
  fixes: [List<Step>],
  waits: [Wait],
  done: [Size],
  step: Step,
  members: [Size],
) -> List<Size> {
  proved require are_in_order(waits, fixes.size)
  proved require is_progress(fixes, done)
  claim every fix in result { fix < fixes.size }
  claim every fix, steps in fixes {
    result.has(fix)
      == (steps.get(done[fix]) == step
        and not is_waiting(fixes, waits, done, fix)
        and (members.has(fix) or not gets_busy(steps, done[fix])))
  }

  var found = List<Size>()
  for fix, steps in fixes {
    if steps.get(done[fix]) == step
        and not is_waiting(fixes, waits, done, fix)
        and (members.has(fix) or not gets_busy(steps, done[fix])) {
      found.push(fix)
    }
  }

  found
}

fn is_any_busy(fixes: [List<Step>], done: [Size]) -> Bool {
  proved require is_progress(fixes, done)
  claim result == any fix in 0..fixes.size { is_busy(fixes[fix], done[fix]) }

  for fix, steps in fixes {
    if is_busy(steps, done[fix]) { return true }
  }

  false
}

// Whether all the visits that are under way are on this screen.
pub fn holds_only(fixes: [List<Step>], done: [Size], screen: Screen) -> Bool {
  proved require is_progress(fixes, done)
  claim result
    == every fix, steps in fixes { (held_screen(steps, done[fix]) else screen) == screen }

  for fix, steps in fixes {
    if held_screen(steps, done[fix]) is some(held) and held != screen { return false }
  }

  true
}

// The rest of this file defines the words that the claims use.

// The step is next for those that it serves, none of them has to wait, and they alone move on.
pub spec fn is_turn(fixes: [List<Step>], waits: [Wait], turn: Turn) -> Bool {
  (before, after, step) = (turn.from.done, turn.to.done, turn.step)
  is_progress(fixes, before)
    and is_progress(fixes, after)
    and are_in_order(waits, fixes.size)
    and turn.serves.has(turn.leader)
    and (turn.serves.size <= 1 or step.is_shareable)
    and turn.to.here == (step.leads_to else turn.begins_on())
    and turn.to.has_restarted == (turn.from.has_restarted or step.kind == :restart_later)
    and (every fix in turn.serves { fix < fixes.size })
    and every fix, steps in fixes {
      if turn.serves.has(fix) {
        after[fix] == before[fix] + 1
          and steps.get(before[fix]) == step
          and not is_waiting(fixes, waits, before, fix)
      } else {
        after[fix] == before[fix]
          and (gets_busy(steps, before[fix])
            or is_waiting(fixes, waits, before, fix)
            or not (step.is_shareable and steps.get(before[fix]) == step))
      }
    }
}

// It keeps the rules about restarts, and breaks no visit.
pub spec fn is_fair(fixes: [List<Step>], waits: [Wait], turn: Turn) -> Bool {
  opaque

  is_turn(fixes, waits, turn)
    and may_lead(fixes, waits, turn.from.done, turn.from.has_restarted, turn.leader)
    and holds_only(fixes, turn.from.done, turn.from.here)
    and holds_only(fixes, turn.from.done, turn.begins_on())
    and holds_only(fixes, turn.to.done, turn.to.here)
}

// Each turn is fair, and goes on from the one before.
pub spec fn is_run(fixes: [List<Step>], waits: [Wait], start: Progress, turns: [Turn]) -> Bool {
  every at, turn in turns {
    is_fair(fixes, waits, turn) and turn.from == if at == 0 { start } else { turns[at - 1].to }
  }
}

pub spec fn reached(start: Progress, turns: [Turn]) -> Progress {
  if turns.is_empty() { start } else { turns[turns.size - 1].to }
}
