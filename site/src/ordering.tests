import ./stock { stock_fixes }
import ./tickets { Ticket }

fn stock_order(fix_ids: List<Text>) -> List<Fix> { Ticket { fix_ids }.chosen_from(stock_fixes) }

const customer = Customer { plan: :business, panel: :cpanel }

test "work in the client area is better done before opening the panel" {
  expect find_shortcut(stock_order(["permalinks", "cdn"]), customer)
    == Shortcut { order: stock_order(["cdn", "permalinks"]), saved_steps: 1 }
}

test "a saving is counted with the links kept" {
  chosen = stock_order(["permalinks", "cdn"])
  expect find_shortcut([chosen[0], Fix { ..chosen[1], after: ["permalinks"] }], customer) is none
}

test "nothing is offered when the order is already as good" {
  expect find_shortcut(stock_order(["cdn", "permalinks"]), customer) is none
  expect find_shortcut([], customer) is none
}
