// Looks for an order of the chosen fixes that makes a shorter reply.
import ./customers { Customer }
import ./fixes { Fix }
import ./overtaking
import ./reply { Reply }

// The search runs whenever the fixes change, and its cost grows steeply with their number.
const most_fixes = 8

pub data Shortcut { order: List<Fix>, saved_steps: Int }

// Swaps fixes for as long as that helps, so it may miss an order that's shorter still.
pub fn find_shortcut(chosen: [Fix], customer: Customer) -> Shortcut? {
  claim if result is some(found) {
    is_permutation(found.order, chosen)
      and found.saved_steps > 0
      and Reply(found.order, customer).lines.size + found.saved_steps
        == Reply(chosen, customer).lines.size
  }

  claim if result is some(found) {
    not overtaking.has_overtaken_fix(Reply(found.order, customer))
  }

  if chosen.size > most_fixes { return none }

  // An order with an overtaken fix may lead on to one without, so at first those aren't avoided.
  var order = shortened(chosen, customer, avoids_overtaking: false)
  if overtakes_a_fix(order, customer) {
    order = shortened(chosen, customer, avoids_overtaking: true)
  }

  saved_steps = length(chosen, customer) - length(order, customer)
  if saved_steps > 0 { Shortcut { order, saved_steps } } else { none }
}

fn shortened(chosen: [Fix], customer: Customer, avoids_overtaking: Bool) -> List<Fix> {
  claim is_permutation(result, chosen)
  claim if avoids_overtaking {
    identical(result, chosen) or not overtakes_a_fix(result, customer)
  }

  var order: List<Fix> = chosen
  while helpful_swap(order, customer, avoids_overtaking) is some((first, second)) {
    order.swap(first, second)
  }

  order
}

fn helpful_swap(order: [Fix], customer: Customer, avoids_overtaking: Bool) -> (Int, Int)? {
  to_beat = length(order, customer)
  for second in reverse 0..order.size {
    for first in reverse 0..second {
      var swapped: List<Fix> = order
      swapped.swap(first, second)
      if length(swapped, customer) >= to_beat { continue }
      if not (avoids_overtaking and overtakes_a_fix(swapped, customer)) { return (first, second) }
    }
  }

  none
}

fn length(order: [Fix], customer: Customer) -> Int { Reply(order, customer).lines.size }

fn overtakes_a_fix(order: [Fix], customer: Customer) -> Bool {
  not overtaking.overtaken_in(Reply(order, customer)).is_empty()
}
