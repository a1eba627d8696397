// Looks for an order of the chosen fixes that makes a shorter reply.
import ./customers { Customer }
import ./fixes { Fix }
import ./overtaking
import ./reply { Reply }

// The search runs whenever the fixes change, and its cost grows steeply with their number.
const most_fixes = 8

pub data Shortcut { order: List<Fix>, saved_steps: Int }

// Swaps fixes for as long as that helps, so it may miss an order that's shorter still.
pub fn find_shortcut(chosen: [Fix], customer: Customer) -> Shortcut? {
  claim if result is some(found) {
    is_permutation(found.order, chosen)
      and found.saved_steps > 0
      and Reply(found.order, customer).lines.size + found.saved_steps
        == Reply(chosen, customer).lines.size
  }

  claim if result is some(found) {
    not overtaking.has_overtaken_fix(Reply(found.order, customer))
  }

  if chosen.size > most_fixes { return none }

  // An order with an overtaken fix may lead on to one without, so at first any order will do.
  given = Trial(chosen, customer)
  var best = shortened(given, is_allowed: _ => true)
  if not is_safe(best.reply) { best = shortened(given, is_allowed: is_safe) }

  prove identical(best.reply, Reply(best.order, customer))
  prove identical(best, given) or not overtaking.has_overtaken_fix(best.reply)
  saved_steps = given.length() - best.length()
  if saved_steps > 0 { Shortcut { order: best.order, saved_steps } } else { none }
}

fn is_safe(reply: Reply) -> Bool { overtaking.overtaken_in(reply).is_empty() }

// An order of the fixes, and the reply that it makes.
type Trial { order: List<Fix>, reply: Reply }
  claim identical(@reply, Reply(@order, @reply.customer))

fn Trial.new(take order: List<Fix>, customer: Customer) -> Trial {
  Trial { reply: Reply(order, customer), order }
}

fn Trial.length(self) -> Int { @reply.lines.size }

// Only goes by orders whose replies are allowed, though the first one needn't be.
fn shortened(given: Trial, is_allowed: pure fn(Reply) -> Bool) -> Trial {
  claim is_permutation(result.order, given.order)
  claim identical(result.reply.customer, given.reply.customer)
  claim identical(result, given) or is_allowed(result.reply)

  var best = given
  while shorter_by_a_swap(best, is_allowed) is some(better) { best = better }
  best
}

fn shorter_by_a_swap(to_beat: Trial, is_allowed: pure fn(Reply) -> Bool) -> Trial? {
  for second in reverse 0..to_beat.order.size {
    for first in reverse 0..second {
      var order = to_beat.order
      order.swap(first, second)
      swapped = Trial(order, to_beat.reply.customer)
      if swapped.length() < to_beat.length() and is_allowed(swapped.reply) { return swapped }
    }
  }

  none
}
