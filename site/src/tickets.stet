// What the agent has entered for one customer.
import json { Json }
import ./customers { Customer }
import ./fixes { Fix }

pub data Ticket {
  name: Text = "",
  customer: Customer = Customer {},
  message: Text = "",
  fix_ids: List<Text> = [],
  note: Text = "",
}

pub Ticket is Json

// What a first visit shows.
pub const sample_ticket = Ticket {
  name: "Maya",
  customer: Customer { plan: :business, panel: :cpanel, domain: "mayabakes.example" },
  message: "My shop is slow and says “memory exhausted”, I can’t upload photos, and now it’s "
    + "marked “Not secure”. Order emails land in spam, too. Help!",
  fix_ids: ["memory", "uploads", "certificate", "redis"],
}

// The chosen fixes that are in the library, in the agent's order.
pub fn Ticket.chosen_from(self, library: [Fix]) -> List<Fix> {
  claim every fix in result { library.has(fix) }
  claim result.map(fix => fix.id) == @fix_ids.filter(id => library.any(fix => fix.id == id))

  @fix_ids.filter_map(id => library.first_where(fix => fix.id == id))
}

// Adds a fix or moves it, to just before another or else to the end.
pub fn Ticket.place(edit self, id: Str, before: Str?) {
  claim @fix_ids.count(other => other == id) == 1
  claim @fix_ids.filter(other => other != id) == (old @fix_ids).filter(other => other != id)

  @remove(id)
  at = @fix_ids.find_where(other => before == other) else @fix_ids.size
  spec others = @fix_ids
  @fix_ids.insert(at, id)
  prove @fix_ids == others[..at] + [id] + others[at..]
}

pub fn Ticket.remove(edit self, id: Str) { @fix_ids.retain(other => other != id) }
