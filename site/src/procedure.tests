// The order of the steps: merging, staying on a screen, restarts and waits.
import random
import ./routes { Hop }
import ./steps { Kind }

fn own(text: Str, screen: Screen? = :account) -> Step { Step { text, screen } }

fn shared(text: Str) -> Step { Step { ..own(text), is_shareable: true } }

fn check(text: Str) -> Step { Step { ..shared(text), screen: none } }

fn later(text: Str) -> Step { Step { ..shared(text), kind: :restart_later } }

fn now(text: Str) -> Step { Step { ..own(text, screen: :services), kind: :restart_now } }

// The procedure without its navigation.
fn outline(fixes: [List<Step>], waits: [Wait] = []) -> Text {
  assemble(Batch(fixes, waits), :cpanel)
    .filter(line => not line.is_navigation())
    .map(line => line.step.text)
    .join(" ")
}

test "no fixes make no steps, not even a sign-in" {
  expect assemble(Batch([]), :cpanel).is_empty()
  expect assemble(Batch([[], []]), :cpanel).is_empty()
}

test "a shareable step is done once for the fixes that have it" {
  fixes: List<List<Step>> = [[shared("backup"), own("a")], [own("b")], [shared("backup"), own("c")]]
  expect outline(fixes) == "backup a b c"
  expect assemble(Batch(fixes), :cpanel)[1].serves == [0, 2]
}

test "equal steps stay apart unless both are shareable" {
  expect outline([[own("save")], [own("save")]]) == "save save"
  expect outline([[shared("save")], [own("save")]]) == "save save"
}

test "a fix that repeats a shareable step still does it twice" {
  expect outline([[shared("purge"), shared("purge")], [shared("purge")]]) == "purge purge"
}

test "navigation starts from where the last step ended" {
  apply = Step { text: "apply", screen: :php, leads_to: :home }
  lines = assemble(Batch([[apply], [own("a", screen: :dns), own("b", screen: :dns)]]), :cpanel)
  expect lines.map(line => line.ends_on()) == [:account, :home, :php, :home, :dns, :dns, :dns]
}

test "a step that works from anywhere needs no navigation, and leaves her where she was" {
  lines = assemble(
    Batch([[own("a", screen: :cdn), own("reload", screen: none), own("b", screen: :cdn)]]),
    :cpanel,
  )
  expect lines.map(line => line.begins_on) == [:signed_out, :account, :cdn, :cdn, :cdn]
}

test "a fix waits at a shareable step for another to catch up" {
  expect outline([[shared("backup"), own("a")], [own("b"), shared("backup"), own("c")]])
    == "b backup a c"
}

const save = Step { ..own("save", screen: :php), is_shareable: true }

test "she isn't sent elsewhere between a change and the shared step that saves it" {
  careful: List<Step> = [own("backup", screen: :backups), own("b", screen: :php), save]
  expect outline([[own("a", screen: :php), save], careful]) == "backup a b save"
}

test "a note that works from any screen doesn't part a change from its save" {
  noted: List<Step> = [own("a", screen: :php), own("note", screen: none), save]
  careful: List<Step> = [own("backup", screen: :backups), own("b", screen: :php), save]
  expect outline([noted, careful]) == "backup a note b save"
}

test "a change is saved even while the fixes that would share the save hold each other up" {
  first: List<Step> = [shared("x"), own("b", screen: :dns), shared("y"), save]
  second: List<Step> = [shared("y"), own("c", screen: :dns), shared("x")]
  expect outline([[own("a", screen: :php), save], first, second]).starts_with("a save ")
}

test "another fix's urgent restart doesn't take her away from an unsaved change" {
  urgent: List<Step> = [own("b", screen: :php), now("mail")]
  expect outline([[own("a", screen: :php), save], urgent, [own("c", screen: :php), save]])
    == "a c save b mail"
}

test "a step that opens a form is repeated if another fix would close it too soon" {
  open = Step { ..own("open", screen: :php), is_shareable: true }
  a = Step { text: "a", screen: :php, leads_to: :home }
  expect outline([[open, a], [open, Step { ..a, text: "b" }]]) == "open a open b"
}

test "a fix that can't share a visit doesn't keep the others from sharing it" {
  open = Step { ..own("open", screen: :php), is_shareable: true }
  apply = Step { ..save, leads_to: :home }
  loner: List<Step> = [open, Step { text: "b", screen: :php, leads_to: :home }]
  expect outline([
    [open, own("a", screen: :php), apply],
    loner,
    [open, own("c", screen: :php), apply],
  ]) == "open a c save open b"
}

test "a change that needs an urgent restart comes last in a shared visit" {
  expect outline([[shared("open"), own("a"), now("mail")], [shared("open"), own("b")]])
    == "open b a mail"
}

test "a step is repeated if one fix has to restart after it, and another has to stay" {
  expect outline([[shared("open"), now("mail")], [shared("open"), own("b")]]) == "open mail open b"
}

test "a check that follows an urgent restart waits for another fix that has it" {
  running = Step { ..own("check", screen: :services), is_shareable: true }
  a: List<Step> = [own("limit", screen: :php), now("restart"), running]
  b: List<Step> = [own("record", screen: :dns), running]
  lines = assemble(Batch([a, b]), :cpanel)
  expect lines.size == 11
  expect [4, 7, 10, 11].map(number => lines[number - 1].step.text)
    == ["record", "limit", "restart", "check"]
  expect outline([b, a]) == "record limit restart check"
}

test "a fix that will share a step after the restarts doesn't keep others from sharing it before" {
  running = Step { ..own("check", screen: :services), is_shareable: true }
  flush = Step { ..check("flush"), kind: :restart_now }
  mail = Step { ..now("mail"), is_shareable: true }
  expect outline([
    [later("PHP"), flush, mail, running],
    [flush, mail, running],
    [own("a", screen: :dns), mail, running],
    [own("b", screen: :dns), flush, own("c", screen: :cron), running],
  ])
      .words()
      .list()
      .count(word => word == "check")
    == 2
}

test "a tangle that's too large to search still keeps each change with its save" {
  fixes: List<List<Step>> = List.filled_by(20, fix => [
    own("set", screen: :php),
    save,
    Step { text: "leave{fix}", screen: :php, leads_to: :home },
  ])

  expect outline(fixes) == List.filled_by(20, fix => "set save leave{fix}").join(" ")
}

test "when two fixes disagree on the order of shared steps, one step is repeated" {
  expect outline([[shared("x"), shared("y")], [shared("y"), shared("x")]]) == "x y x"
}

test "restarts that can wait are gathered at the end" {
  expect outline([[own("a"), later("PHP")], [own("b"), later("web")], [own("c"), later("PHP")]])
    == "a b c PHP web"
}

test "restarts that aren't shareable are gathered, but not merged" {
  reboot = Step { ..later("reboot"), is_shareable: false }
  expect outline([[own("a"), reboot], [own("b"), reboot]]) == "a b reboot reboot"
}

test "the steps after a restart follow it to the end" {
  expect outline([[own("a"), later("PHP"), own("check")], [own("b"), later("web")]])
    == "a b PHP web check"
}

test "a shared last check waits for another fix's restart, but a fix's own work doesn't" {
  restarts: List<Step> = [own("b"), later("PHP"), check("check")]
  expect outline([[own("a"), check("check")], restarts]) == "a b PHP check"
  expect outline([[check("check"), own("a")], restarts]) == "check a b PHP check"
}

test "a shared last step on the screen of a change doesn't wait for a restart, as it may save it" {
  restarts: List<Step> = [own("b"), later("PHP"), shared("save")]
  expect outline([[own("a"), shared("save")], restarts]) == "a save b PHP save"
}

test "a wait for a step that comes after the restarts doesn't spoil an earlier merge" {
  checks_first: List<Step> = [shared("check"), shared("backup"), own("b")]
  expect outline([[shared("backup"), own("a")], checks_first, [later("PHP"), shared("check")]])
    == "check backup a b PHP check"
}

test "a fix that has waited for one restart doesn't push ahead of the next" {
  checks: List<Step> = [check("x"), check("y")]
  expect outline([checks, [later("PHP")] + checks, [later("web"), check("x")]]) == "PHP web x y"
}

test "a restart that can't wait comes straight after its change" {
  expect outline([[own("a"), now("mail")], [own("b")]]) == "a mail b"
}

test "a fix with a restart that can't wait isn't put off to share its steps" {
  urgent = Step { ..now("mail"), is_shareable: true }
  expect outline([[shared("a"), urgent], [later("PHP"), shared("a"), own("b"), urgent]])
    == "a mail PHP a b mail"
}

test "a later fix's work is done while the customer is on its screen" {
  expect outline([[own("a", screen: :dns)], [own("b", screen: :php)], [own("c", screen: :dns)]])
    == "a c b"
}

const second_first: List<Wait> = [Wait { first: 1, then: 0 }]

test "a fix waits for one that it goes after, even on the screen that she's on" {
  fixes: List<List<Step>> = [[own("b")], [own("a1"), own("a2", screen: :dns)]]
  expect outline(fixes) == "b a1 a2"
  expect outline(fixes, waits: second_first) == "a1 a2 b"
}

test "a shareable step that both fixes have neither waits nor holds anything back" {
  fixes: List<List<Step>> = [
    [shared("open"), own("b"), shared("save")],
    [shared("open"), own("a"), shared("save")],
  ]
  expect outline(fixes, waits: second_first) == "open a b save"
}

test "a restart that can wait, and what follows it, hold nothing back" {
  expect outline([[own("b")], [own("a"), later("PHP"), own("try")]], waits: second_first)
    == "a b PHP try"
  expect outline([[own("b")], [own("a"), now("mail"), own("try")]], waits: second_first)
    == "a mail try b"
}

test "a step is repeated if the fix that waits can't finish its visit yet" {
  fixes: List<List<Step>> = [[shared("open"), own("b")], [shared("open"), own("a", screen: :dns)]]
  expect outline(fixes) == "open b a"
  expect outline(fixes, waits: second_first) == "open a open b"
}

test "a last check isn't left until after the restarts if a fix is waiting for it" {
  checked: List<Step> = [own("a"), check("check")]
  restarts: List<Step> = [own("c"), later("PHP"), check("check")]
  expect outline([[own("b")], checked, restarts], waits: second_first) == "a check b c PHP check"
  expect outline([[own("b"), check("check")], checked, restarts], waits: second_first)
    == "a b c PHP check"
}

test "a third fix holds a shareable step for one that's waiting" {
  expect outline([[check("x")], [own("a", screen: :dns)], [check("x")]], waits: second_first)
    == "a x"
  expect outline(
    [[check("x"), own("b")], [own("a", screen: :dns)], [check("x"), own("c")]],
    waits: second_first,
  ) == "a x b c"
}

test "a shared urgent restart doesn't begin a visit that a waiting fix has yet to join" {
  flush = Step { ..shared("flush"), kind: :restart_now }
  fixes: List<List<Step>> = [
    [shared("open"), own("b")],
    [flush, own("a", screen: :dns)],
    [flush, shared("open")],
  ]
  expect outline(fixes, waits: second_first) == "flush a flush open b"
}

test "a fix that has waited can catch up in among another's urgent restarts" {
  mail = Step { ..now("mail"), is_shareable: true }
  running = Step { ..own("check", screen: :services), is_shareable: true }
  fixes: List<List<Step>> = [
    [Step { ..now("b"), screen: :php }, mail, running],
    [own("a"), mail, running],
  ]
  expect outline(fixes, waits: second_first) == "a b mail check"
}

test "only direct links count" {
  chain: List<Wait> = [Wait { first: 2, then: 1 }, Wait { first: 1, then: 0 }]
  expect outline([[own("c")], [later("PHP")], [own("a")]], waits: chain) == "c a PHP"
}

// There are few possible steps, so that generated fixes often have some in common.
data Sketch { spot: Spot, moves_on: Bool, kind: Kind, is_shareable: Bool }

table Spot | screen: Screen? {
  near     | :dns
  far      | :plugins
  anywhere | none
}

fn Sketch.step(self) -> Step {
  leads_to: Screen? = if @moves_on { :home } else { none }
  Step { text: "step", screen: @spot.screen, leads_to, kind: @kind, is_shareable: @is_shareable }
}

fn assemble_sketches(sketches: [List<Sketch>], panel: Panel) -> List<Line> {
  assemble(Batch(sketches.map(fix => fix.map(sketch => sketch.step()))), panel)
}

// Links about half of the pairs, in an order that has nothing to do with the agent's.
fn random_waits(fix_count: Size, edit dice: random.Rng) -> List<Wait> {
  var order: List<Size> = List.filled_by(fix_count, fix => Size(fix)), found = List<Wait>()
  dice.shuffle(edit order)
  for at, then in order {
    for first in order[..at] {
      if dice.below(2) == 0 { found.push(Wait { first, then }) }
    }
  }

  found
}

// Whether a step of `wait.then` breaks the link, if `wait.first` still has `rest` left.
fn is_too_soon(step: Step, rest: [Step], wait: Wait, fixes: [List<Step>]) -> Bool {
  both_share = fixes[wait.first].filter(it => it.is_shareable and fixes[wait.then].has(it))
  not both_share.has(step) and rest.any(left => not both_share.has(left))
}

fn before_restarts(steps: [Step]) -> [Step] {
  steps[..steps.find_where(step => step.kind == :restart_later) else steps.size]
}

test "no fix gets ahead of one that it goes after, and each keeps all of its steps" (
  sketches: List<List<Sketch>>,
  seed: u32,
) {
  var dice = random.new(seed)
  fixes: List<List<Step>> = sketches.map(fix => fix.map(sketch => sketch.step()))
  links = random_waits(fixes.size, edit dice)
  var taken: List<List<Step>> = List.filled(fixes.size, [])
  for line in assemble(Batch(fixes, links), :cpanel) {
    for wait in links.filter(it => line.serves.has(it.then)) {
      work = before_restarts(fixes[wait.first])
      expect not is_too_soon(line.step, work[min(taken[wait.first].size, work.size)..], wait, fixes)
    }

    for fix in line.serves { taken[fix].push(line.step) }
  }

  expect taken == fixes
}

test "after a restart that could wait, only such restarts and what follows them are left" (
  sketches: List<List<Sketch>>,
) {
  var restarted = List<Size>()
  for line in assemble_sketches(sketches, :cpanel) {
    if line.is_navigation() { continue }
    if line.step.kind == :restart_later { restarted += line.serves }
    expect restarted.is_empty() or line.serves.any(fix => restarted.has(fix))
  }
}

test "only other urgent restarts come between a change and its urgent restart" (
  sketches: List<List<Sketch>>,
) {
  work = assemble_sketches(sketches, :cpanel).filter(line => not line.is_navigation())
  for at, line in work {
    if line.step.kind != :restart_now { continue }
    for fix in line.serves {
      change = work[..at].find_last_where(earlier => earlier.serves.has(fix)) else continue
      expect work[change + 1..at].all(between => between.step.kind == :restart_now)
    }
  }
}

test "she stays on a screen from one of a fix's steps there to the next" (
  sketches: List<List<Sketch>>,
) {
  lines = assemble_sketches(sketches, :cpanel)
  for fix in 0..sketches.size {
    var since: Size? = none
    for at, line in lines {
      if not line.serves.has(fix) { continue }
      if line.step.kind == :restart_later { since = none }
      if since is some(from) and line.step.screen == lines[from].ends_on() {
        expect lines[from + 1..=at].all(between => between.begins_on == line.begins_on)
      }

      if line.step.screen is not none or line.step.leads_to is not none { since = at }
    }
  }
}

test "the only navigation is the route from each step to the next" (
  sketches: List<List<Sketch>>,
  panel: Panel,
) {
  var here = Screen.signed_out, trip = List<Hop>()
  for line in assemble_sketches(sketches, panel) {
    if line.is_navigation() {
      trip.push(Hop { text: line.step.text, begins_on: line.begins_on, ends_on: line.ends_on() })
    } else {
      expect trip == route(panel, here, line.step.screen else here)
      here = line.ends_on()
      trip.clear()
    }
  }

  expect trip.is_empty()
}

// Fixes that agree on their order, since each is a selection from one list. That list has no step
// twice, and never comes back to a screen.
fn agreeing_fixes(edit dice: random.Rng) -> List<List<Step>> {
  var fixes: List<List<Step>> = List.filled(2 + dice.below(3), [])
  var screens_ahead: List<Screen?> = [:dns, :ssl, :php, :cdn, :files, :cron, none, :plugins, :spam]
  for number in 0..8 {
    if dice.below(3) == 0 { _ = screens_ahead.pop() }
    step = Step {
      text: "{number}",
      screen: screens_ahead[screens_ahead.size - 1],
      kind: match dice.below(8) {
        0 => :restart_now
        1 | 2 => :restart_later
        else => :ordinary
      },
      is_shareable: dice.below(3) > 0,
    }

    for edit steps in fixes {
      if dice.below(2) == 0 { steps.push(step) }
    }
  }

  fixes
}

// A restart that can't wait is done whenever a change calls for it.
fn is_due_once(step: Step) -> Bool { step.is_shareable and step.kind != :restart_now }

fn repeated_steps(lines: [Line]) -> List<Step> {
  steps = lines.map(line => line.step).filter(is_due_once)
  steps.filter(step => steps.count(other => other == step) > 1)
}

// Whether any order repeats no shareable step, and yet parts no change from its Save or from its
// urgent restart, and keeps the links. It tries them all, and knows nothing of how the page chooses
// one. `fixes` has the steps on one side of the restarts, and `whole` has those on both.
fn can_avoid_repeats(
  rests: [List<Step>],
  fixes: [List<Step>],
  links: [Wait],
  whole: [List<Step>],
) -> Bool {
  if rests.all(rest => rest.is_empty()) { return true }

  done: List<Size> = List.filled_by(fixes.size, fix => fixes[fix].size - rests[fix].size)
  everyone: List<Size> = List.filled_by(fixes.size, fix => Size(fix))
  urgent = everyone.filter(fix => visits.is_urgent(fixes[fix], done[fix]))
  held = everyone.filter_map(fix => held_screen(fixes[fix], done[fix]))
  for leader in if urgent.is_empty() { everyone } else { urgent } {
    step = rests[leader].first() else continue
    if held.any(screen => (step.screen else screen) != screen) { continue }
    barred =
      links.filter(wait => is_too_soon(step, rests[wait.first], wait, whole)).map(wait => wait.then)
    if barred.has(leader) { continue }
    after: List<List<Step>> = List.filled_by(fixes.size, fix => {
      is_served =
        fix == leader or (step.is_shareable and rests[fix].first() == step and not barred.has(fix))
      rests[fix][if is_served { 1 } else { 0 }..]
    })

    if is_due_once(step) and after.any(rest => rest.has(step)) { continue }
    if can_avoid_repeats(after, fixes, links, whole) { return true }
  }

  false
}

fn needs_a_repeat(fixes: [List<Step>]) -> Bool { not can_avoid_repeats(fixes, fixes, [], fixes) }

expect needs_a_repeat([[shared("open"), now("mail")], [shared("open"), own("b")]])
expect not needs_a_repeat([[shared("open"), own("a"), now("mail")], [shared("open"), own("b")]])

fn expect_only_forced_repeats(fixes: [List<Step>], links: [Wait]) {
  lines = assemble(Batch(fixes, links), :cpanel)
  first_restart = lines.find_where(line => line.step.kind == :restart_later) else lines.size
  (before, after) = (lines[..first_restart], lines[first_restart..])
  for at, half in [before, after] {
    if repeated_steps(half) == [] { continue }
    steps: List<List<Step>> = List.filled_by(fixes.size, fix => {
      half.filter(line => line.serves.has(fix)).map(line => line.step)
    })

    // Nothing is held back once the restarts have begun, so there a link is no excuse.
    expect not can_avoid_repeats(steps, steps, if at == 0 { links } else { [] }, fixes)
  }

  // A step is only done on both sides if a fix needs it early, to go on or to finish a visit, or if
  // a fix that goes after it is waiting for that step.
  for at, line in before {
    if not is_due_once(line.step) or not after.any(later => later.step == line.step) { continue }
    expect lines[at + 1..].any(later => later.serves.any(fix => line.serves.has(fix)))
      or line.serves.any(fix => visits.is_busy(fixes[fix], fixes[fix].size - 1))
      or links.any(
        wait => line.serves.has(wait.first)
          and fixes[wait.then].any(step => is_too_soon(step, [line.step], wait, fixes))
      )
  }
}

test "fixes that agree on their order repeat a shareable step only if every order would" (
  seed: u32,
) {
  var dice = random.new(seed)
  for _ in 0..100 { expect_only_forced_repeats(agreeing_fixes(edit dice), []) }
}

test "linked fixes repeat a shareable step only if every order that keeps the links would" (
  seed: u32,
) {
  var dice = random.new(seed)
  for _ in 0..100 {
    fixes = agreeing_fixes(edit dice)
    expect_only_forced_repeats(fixes, random_waits(fixes.size, edit dice))
  }
}
