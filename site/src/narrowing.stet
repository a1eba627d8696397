// Sending just one fix from a reply.
import ./fixes { Fix }
import ./links
import ./reply { Reply }

// A reply of its own for one of the whole's fixes. What that fix needs stays, since no fix is sent
// without its needs.
pub fn narrow(whole: Reply, only: Fix) -> Reply {
  kept = links.with_its_needs(only, whole.fixes, whole.customer.plan)
  Reply(whole.fixes.filter(fix => kept.has(fix)), whole.customer)
}
