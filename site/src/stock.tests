import ./customers { Customer }
import ./links
import ./reply { Reply }

const everyone = Plan.all.flat_map(plan => Panel.all.map(panel => Customer { plan, panel }))

expect Set.of(stock_fixes.map(fix => fix.id)).size == stock_fixes.size

test "every stock fix has steps for each panel on its plans, with no blank left unfilled" {
  for customer in everyone {
    for fix in stock_fixes {
      expect fix.obstacle(customer) != :no_steps
      expect fix.false_blanks().is_empty()
      expect fix.steps_for(customer).all(step => not step.text.contains(`{`))
    }
  }
}

fn repeats_a_shareable_step(reply: Reply) -> Bool {
  texts = reply.lines.filter(line => line.step.is_shareable).map(line => line.step.text)
  Set.of(texts).size < texts.size
}

test "stock fixes never repeat a shareable step, however they're combined" (
  picks: List<u8>,
  plan: Plan,
  panel: Panel,
) {
  var chosen = List<Fix>()
  for pick in picks {
    fix = stock_fixes[Int(pick) % stock_fixes.size]
    if not chosen.has(fix) { chosen.push(fix) }
  }

  expect not repeats_a_shareable_step(Reply(chosen, Customer { plan, panel }))
}

expect everyone.all(customer => not repeats_a_shareable_step(Reply(stock_fixes, customer)))

test "a shared last check doesn't come between two restarts" {
  chosen = stock_fixes.filter(fix => fix.id is "memory" | "cdn" | "junk")
  lines = Reply(chosen, Customer { plan: :business }).lines
  expect lines[lines.size - 4..].map(line => line.step.text) == [
    restart_php.step.text,
    restart_mail.step.text,
    "Open your domain in a private window, and check that all is well.",
    check_mail.step.text,
  ]
}

test "a change is applied before she's sent to restart for another fix" {
  opcache = Fix {
    id: "opcache",
    title: "Turn on OPcache",
    steps: [
      step(:services, "Click “Install” beside OPcache."),
      restart_php,
      step(:php, "Set “opcache.enable” to 1."),
      apply_php,
      restart_php,
      check_site,
    ],
  }

  chosen = [opcache] + stock_fixes.filter(fix => fix.id == "memory")
  lines = Reply(chosen, Customer { plan: :business, panel: :plesk }).lines
  change = lines.find_where(line => line.step.text.contains("memory_limit")) else panic("it's lost")
  expect lines[change + 1].step.text == apply_php.step.text
}

expect links.find_loop(stock_fixes) is none

expect stock_fixes
  .flat_map(fix => fix.after + fix.needs)
  .all(id => stock_fixes.any(fix => fix.id == id))
