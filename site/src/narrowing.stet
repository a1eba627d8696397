// Sending just one fix from a reply.
import ./fixes { Fix }
import ./links
import ./reply { Reply }

// The fix that the agent has picked, and all that were on the ticket then.
pub data Narrowing { fix_id: Text, ticket_ids: List<Text> }

// The fix to show. It's none if that's left out, or if the ticket has gained or lost a fix.
pub fn Narrowing.fix_in(self, whole: Reply, ticket_ids: [Text]) -> Fix? {
  if ticket_ids.sorted() != @ticket_ids.sorted() { return none }
  whole.fixes.first_where(fix => fix.id == @fix_id)
}

// A reply of its own for one of the whole's fixes. What that fix needs stays, since no fix is sent
// without its needs.
pub fn narrow(whole: Reply, only: Fix) -> Reply {
  kept = links.with_its_needs(only, whole.fixes, whole.customer.plan)
  Reply(whole.fixes.filter(fix => kept.has(fix)), whole.customer)
}
