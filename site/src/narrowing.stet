// Sending just one fix from a reply.
import ./fixes { Fix, fix_with_id }
import ./links
import ./reply { Reply }

// The fix that the agent has picked, and all that were on the ticket then.
pub data Narrowing { fix_id: Text, ticket_ids: List<Text> }

// The fix to show. It's none if that's left out, or if the ticket has gained or lost a fix.
pub fn Narrowing.fix_in(self, whole: Reply, ticket_ids: [Text]) -> Fix? {
  claim (result is not none)
    == (is_permutation(ticket_ids, @ticket_ids) and whole.fixes.any(fix => fix.id == @fix_id))
  claim if result is some(fix) { fix.id == @fix_id and whole.fixes.has(fix) }

  if ticket_ids.sorted() != @ticket_ids.sorted() { return none }
  fix_with_id(whole.fixes, @fix_id)
}

// A reply of its own for one of the whole's fixes. What that fix needs stays, since no fix is sent
// without its needs.
pub fn narrow(whole: Reply, only: Fix) -> Reply {
  require whole.fixes.has(only)
  claim result.customer == whole.customer and result.fixes.has(only)
  claim result.fixes == whole.fixes.filter(fix => result.fixes.has(fix))

  // She's sent no other fix unless something in the letter needs it.
  claim every fix in result.fixes {
    fix == only or result.fixes.any(other => other.needs.has(fix.id))
  }

  claim if only.needs.is_empty() {
    every fix in result.fixes { fix == only }
  }

  kept = links.with_its_needs(only, whole.fixes, whole.customer.plan)
  fixes = whole.fixes.filter(fix => kept.has(fix))
  prove every fix in kept { whole.fixes.has(fix) and fixes.has(fix) }
  prove every fix in fixes {
    every id in fix.needs { kept.any(other => other.id == id) }
  }

  prove every fix in fixes { fix.unmet_need(fixes) is none }
  prove every fix in fixes { fix == only or fixes.any(other => other.needs.has(fix.id)) }
  Reply(fixes, whole.customer)
}
