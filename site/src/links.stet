// The links among a list of fixes. One that names a fix outside the list counts for nothing here.
import ./customers { Plan }
import ./fixes { Fix, fix_with_id }
import ./positions { positions }
import ./waits { Wait, are_in_order }

part proofs/links

// Leaves out each fix that needs one that isn't there, or that has been left out itself.
pub fn with_needs_met(fixes: [Fix]) -> List<Fix> {
  claim result == fixes.filter(fix => fix.unmet_need(result) is none)
  claim if fixes.all(fix => fix.unmet_need(fixes) is none) { result == fixes }

  var kept: List<Fix> = fixes
  while kept.any(fix => fix.unmet_need(kept) is not none) {
    // A fix is only dropped for a need that isn't met, and fewer fixes never meet more needs.
    invariant every fix in fixes { kept.has(fix) or fix.unmet_need(kept) is not none }
    decreases kept.size

    fewer = kept.filter(fix => fix.unmet_need(kept) is none)
    proof still_a_selection(fixes, kept, fewer)
    kept = fewer
  }

  kept
}

// This fix and all that it brings from the library, each after what it needs, and otherwise in the
// order listed. A fix that isn't on the plan brings nothing.
pub fn with_its_needs(fix: Fix, library: [Fix], plan: Plan) -> List<Fix> {
  claim result.has(fix) and if fix.needs.is_empty() { result == [fix] }
  claim every brought in result {
    brought == fix or (library.has(brought) and result.any(other => other.needs.has(brought.id)))
  }

  claim every brought in result {
    every id in brought.needs {
      if brought.plans.has(plan) and library.any(other => other.id == id) {
        result.any(other => other.id == id)
      }
    }
  }

  var found = List<Fix>(), seen = Set<Text>(), path: List<Fix> = [fix]
  seen.add(fix.id)
  while path.pop() is some(last) {
    invariant seen.has(fix.id) and (found.has(fix) or path.has(fix))
    invariant if fix.needs.is_empty() { found + path == [fix] }
    invariant every brought in found + path {
      brought == fix
        or (library.has(brought) and (found + path).any(other => other.needs.has(brought.id)))
    }

    // An id is seen once its fix has been taken up, and a fix is found once its needs are seen.
    invariant every other in library {
      if seen.has(other.id) { (found + path).any(brought => brought.id == other.id) }
    }

    invariant every brought in found {
      every id in brought.needs { not brought.plans.has(plan) or seen.has(id) }
    }

    if last.plans.has(plan) and last.needs.first_where(id => not seen.has(id)) is some(id) {
      seen.add(id)
      path.push(last)
      if fix_with_id(library, id) is some(needed) { path.push(needed) }
    } else {
      found.push(last)
    }
  }

  found
}

// A wait for each link, unless the links have a loop, which no library is saved with.
pub fn waits_among(fixes: [Fix]) -> List<Wait> {
  claim are_in_order(result, fixes.size) and are_links(result, fixes)
  claim has_loop(fixes) or every then in 0..fixes.size {
    every first in 0..fixes.size {
      if fixes[then].goes_after(fixes[first]) { result.has(Wait { first, then }) }
    }
  }

  Lineup { placed, stuck } = line_up(fixes)
  proof stuck_fixes_have_a_loop(fixes, stuck)
  var found = List<Wait>()
  for at, then in placed {
    invariant are_in_order(found, fixes.size) and are_links(found, fixes)
    invariant every wait in found { placed[..at].has(wait.then) }
    invariant every done in placed[..at] {
      every first in 0..fixes.size {
        if fixes[done].goes_after(fixes[first]) { found.has(Wait { first, then: done }) }
      }
    }

    found += waits_of(fixes, then)
  }

  found
}

fn waits_of(fixes: [Fix], then: Size) -> List<Wait> {
  proved require then < fixes.size
  claim are_links(result, fixes) and every wait in result { wait.then == then }
  claim every first in 0..fixes.size {
    if fixes[then].goes_after(fixes[first]) { result.has(Wait { first, then }) }
  }

  var found = List<Wait>()
  for first, fix in fixes {
    if fixes[then].goes_after(fix) { found.push(Wait { first, then }) }
  }

  found
}

// Each of these fixes goes after the next, and the last goes after the first.
pub data Loop { fixes: List<Fix> }

pub fn Loop.message(self) -> Text {
  titles = @fixes.map(fix => "“{fix.title}”")
  "The links make a loop: {titles[0]} goes after {(titles[1..] + titles[..1]).join(", which goes after ")}."
}

pub fn find_loop(fixes: [Fix]) -> Loop? {
  claim (result is not none) == has_loop(fixes)
  claim if result is some(found) {
    not found.fixes.is_empty() and every at, fix in found.fixes {
      fixes.has(fix)
        and fix.goes_after(found.fixes[if at + 1 < found.fixes.size { at + 1 } else { 0 }])
    }
  }

  Lineup { placed, stuck } = line_up(fixes)
  proof if stuck.is_empty() {
    placed_fixes_have_no_loop(fixes, placed)
  } else {
    stuck_fixes_have_a_loop(fixes, stuck)
  }

  var path: List<Size> = [try stuck.first()]
  loop {
    invariant every at in 1..path.size { fixes[path[at - 1]].goes_after(fixes[path[at]]) }

    last = fixes[path[path.size - 1]]
    next = stuck.first_where(at => last.goes_after(fixes[at]))
      else panic("a stuck fix goes after another")
    if path.find(next) is some(from) { return Loop { fixes: path[from..].map(at => fixes[at]) } }
    path.push(next)
  }
}

// Positions of fixes. Each that's placed comes after all that it goes after, and those that are
// stuck are in a loop or behind one.
data Lineup { placed: List<Size>, stuck: List<Size> }

fn line_up(fixes: [Fix]) -> Lineup {
  claim is_lineup(fixes, result.placed, result.stuck)
  claim every at in result.stuck {
    any other in result.stuck { fixes[at].goes_after(fixes[other]) }
  }

  var placed = List<Size>()
  var left = positions(fixes.size)
  loop {
    invariant is_lineup(fixes, placed, left)
    decreases left.size

    ids = Set.of(left.map(at => fixes[at].id))
    stuck = left.filter(at => names_any(fixes[at], ids))
    if stuck.size == left.size { return Lineup { placed, stuck } }
    placed += left.filter(at => not names_any(fixes[at], ids))
    left = stuck
  }
}

fn names_any(fix: Fix, ids: Set<Text>) -> Bool {
  fix.after.any(id => ids.has(id)) or fix.needs.any(id => ids.has(id))
}

// The rest of this file defines the words that the claims use.

pub spec fn are_links(waits: [Wait], fixes: [Fix]) -> Bool {
  every wait in waits {
    wait.first < fixes.size
      and wait.then < fixes.size
      and fixes[wait.then].goes_after(fixes[wait.first])
  }
}

// Each of these fixes goes after one of them, so none of them can be first.
spec fn is_knot(knot: [Fix]) -> Bool {
  not knot.is_empty() and every fix in knot {
    any other in knot { fix.goes_after(other) }
  }
}

// Some fix goes after itself, directly or by a chain.
pub spec fn has_loop(fixes: [Fix]) -> Bool {
  any knot: List<Fix> {
    is_knot(knot) and every fix in knot { fixes.has(fix) }
  }
}
