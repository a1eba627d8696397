// Lemmas that tie a lineup to whether there's a loop, and that follow fixes as they're left out.
part of links

// Each fix is placed or left. None that's placed goes after itself, a later one or one that's left.
spec fn is_lineup(fixes: [Fix], placed: [Size], left: [Size]) -> Bool {
  (every at in placed { at < fixes.size })
    and (every at in left { at < fixes.size })
    and (every at in 0..fixes.size { placed.has(at) or left.has(at) })
    and every position, at in placed {
      (every later in position..placed.size { not fixes[at].goes_after(fixes[placed[later]]) })
        and every other in left { not fixes[at].goes_after(fixes[other]) }
    }
}

proof fn knot_is_a_loop(fixes: [Fix], knot: List<Fix>) {
  require is_knot(knot), every fix in knot { fixes.has(fix) }
  claim has_loop(fixes)
}

proof fn stuck_fixes_have_a_loop(fixes: [Fix], stuck: [Size]) {
  require every at in stuck { at < fixes.size }
  require every at in stuck {
    any other in stuck { fixes[at].goes_after(fixes[other]) }
  }

  claim stuck.is_empty() or has_loop(fixes)

  if not stuck.is_empty() { knot_is_a_loop(fixes, stuck.map(at => fixes[at])) }
}

// The first of a knot's fixes to be placed would go after a later one.
proof fn placed_fixes_have_no_loop(fixes: [Fix], placed: [Size]) {
  require is_lineup(fixes, placed, [])
  claim not has_loop(fixes)

  prove every knot: List<Fix> {
    if every fix in knot { fixes.has(fix) } { not is_knot(knot) }
  } by {
    prove every fix in knot { placed.any(at => fixes[at] == fix) }
    if placed.find_where(at => knot.has(fixes[at])) is some(first) {
      prove every other in knot { not fixes[placed[first]].goes_after(other) }
    }
  }
}

proof fn filters_once(fixes: [Fix], kept: [Fix]) {
  require every fix in fixes { kept.has(fix) or fix.unmet_need(kept) is not none }
  claim fixes.filter(fix => kept.has(fix)).filter(fix => fix.unmet_need(kept) is none)
    == fixes.filter(fix => fix.unmet_need(kept) is none)

  if not fixes.is_empty() { filters_once(fixes[..fixes.size - 1], kept) }
}

proof fn still_a_selection(fixes: [Fix], kept: [Fix], fewer: [Fix]) {
  require kept == fixes.filter(fix => kept.has(fix))
  require fewer == kept.filter(fix => fix.unmet_need(kept) is none)
  require every fix in fixes { kept.has(fix) or fix.unmet_need(kept) is not none }
  claim fewer == fixes.filter(fix => fewer.has(fix))
  claim every fix in fixes { fewer.has(fix) or fix.unmet_need(fewer) is not none }

  prove every fix in fixes { fewer.has(fix) == (fix.unmet_need(kept) is none) }

  filters_once(fixes, kept)
}
