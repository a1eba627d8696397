import ./customers { Customer, Plan }
import ./fixes { SavedStep }
import ./screens { Panel }
import ./steps { Step }
import ./stock { stock_fixes }

test "each stock fix is sent as if it were the only one chosen" (plan: Plan, panel: Panel) {
  customer = Customer { plan, panel }
  whole = Reply(stock_fixes, customer)
  for fix in whole.fixes { expect narrow(whole, fix) == Reply([fix], customer) }
}

fn linked(id: Str, needs: List<Text> = [], after: List<Text> = []) -> Fix {
  Fix { id, title: id, needs, after, steps: [SavedStep { step: Step { text: id, screen: none } }] }
}

test "a fix keeps its chain of needs, but not what it goes after or what needs it" {
  only = linked("only", needs: ["near"], after: ["earlier"])
  others = [linked("near", needs: ["far"]), linked("far"), linked("earlier")]
  narrowed = narrow(Reply([only, linked("later", needs: ["only"])] + others, Customer {}), only)
  expect narrowed.fixes.map(fix => fix.id) == ["only", "near", "far"]
  expect narrowed.lines.map(line => line.step.text) == ["far", "near", "only"]
}

// There are few ids, so that generated needs make chains, and loops as in a hand-written library.
type Id = a | b | c | d | e

test "a narrowed reply has just the fixes that a chain of needs leads to" (pairs: List<(Id, Id)>) {
  fixes = Id.all.map(
    id => linked(id.name, needs: pairs.filter(it => it.0 == id).map(it => "{it.1.name}"))
  )

  whole = Reply(fixes, Customer {})
  for only in fixes {
    var reached: Set<Text> = Set.of([only.id])
    for _ in fixes {
      for id in fixes.filter(fix => reached.has(fix.id)).flat_map(fix => fix.needs) {
        reached.add(id)
      }
    }

    expect narrow(whole, only).fixes == fixes.filter(fix => reached.has(fix.id))
  }
}
