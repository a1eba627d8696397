// Looks for an order of the chosen fixes that makes a shorter reply.
import ./customers { Customer }
import ./fixes { Fix }
import ./overtaking
import ./reply { Reply }

// The search runs whenever the fixes change, and its cost grows steeply with their number.
const most_fixes = 8

pub data Shortcut { order: List<Fix>, saved_steps: Int }

// Swaps fixes for as long as that helps, so it may miss an order that's shorter still.
pub fn find_shortcut(chosen: [Fix], customer: Customer) -> Shortcut? {
  claim if result is some(found) {
    is_permutation(found.order, chosen)
      and found.saved_steps > 0
      and Reply(found.order, customer).lines.size + found.saved_steps
        == Reply(chosen, customer).lines.size
  }

  claim if result is some(found) {
    not overtaking.has_overtaken_fix(Reply(found.order, customer))
  }

  if chosen.size > most_fixes { return none }

  var order: List<Fix> = chosen
  while helpful_swap(order, customer) is some((first, second)) { order.swap(first, second) }
  saved_steps = length(chosen, customer) - length(order, customer)
  if saved_steps > 0 { Shortcut { order, saved_steps } } else { none }
}

fn helpful_swap(order: [Fix], customer: Customer) -> (Int, Int)? {
  to_beat = length(order, customer)
  for second in reverse 0..order.size {
    for first in reverse 0..second {
      var swapped: List<Fix> = order
      swapped.swap(first, second)
      if length(swapped, customer) < to_beat { return (first, second) }
    }
  }

  none
}

fn length(order: [Fix], customer: Customer) -> Int { Reply(order, customer).lines.size }
