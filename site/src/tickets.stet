// What the agent has entered for one customer.
import json { Json }
import ./customers { Customer }
import ./fixes { Fix, fix_with_id }
import ./links
import ./stock { stock_fixes }

pub data Ticket {
  name: Text = "",
  customer: Customer = Customer {},
  message: Text = "",
  fix_ids: List<Text> = [],
  // The title that each fix had when it was added, by its id, in case it leaves the library.
  titles: Map<Text, Text> = Map(),
  note: Text = "",
}

pub Ticket is Json

const sample_ids: List<Text> = ["memory", "uploads", "certificate", "redis"]

// What a first visit shows.
pub const sample_ticket = Ticket {
  name: "Maya",
  customer: Customer { plan: :business, panel: :cpanel, domain: "mayabakes.example" },
  message: "My shop is slow and says “memory exhausted”, I can’t upload photos, and now it’s "
    + "marked “Not secure”. Order emails land in spam, too. Help!",
  fix_ids: sample_ids,
  titles: Map.of(stock_fixes.filter(fix => sample_ids.has(fix.id)), fix => (fix.id, fix.title)),
}

// A fix as the agent sees it in a list. `fix` is none if it's no longer in the library.
pub data Entry { key id: Text, title: Text, fix: Fix? }

pub fn Entry.of(fix: Fix) -> Entry { Entry { id: fix.id, title: fix.title, fix } }

// Every fix on the ticket, in its place, whether or not the library still has it.
pub fn Ticket.entries_from(self, library: [Fix]) -> List<Entry> {
  claim result.map(entry => entry.id) == @fix_ids
  claim every entry in result {
    (entry.fix is none) == not library.any(fix => fix.id == entry.id)
  }

  claim result.filter_map(entry => entry.fix) == @chosen_from(library)

  @fix_ids.map(id => match fix_with_id(library, id) {
    some(fix) => Entry.of(fix)
    none => Entry { id, title: @titles.get(id) else "A fix", fix: none }
  })
}

// The chosen fixes that are in the library, in the agent's order.
pub fn Ticket.chosen_from(self, library: [Fix]) -> List<Fix> {
  claim every fix in result { library.has(fix) }
  claim result.map(fix => fix.id) == @fix_ids.filter(id => library.any(fix => fix.id == id))

  @fix_ids.filter_map(id => fix_with_id(library, id))
}

// Adds a fix or moves it, to just before another or else to the end.
pub fn Ticket.place(edit self, id: Str, title: Str?, before: Str?) {
  claim @fix_ids.count(other => other == id) == 1
  claim @fix_ids.filter(other => other != id) == (old @fix_ids).filter(other => other != id)

  if not @fix_ids.has(id) and title is some(words) { @titles[id] = words }
  @fix_ids.retain(other => other != id)
  at = @fix_ids.find_where(other => before == other) else @fix_ids.size
  spec others = @fix_ids
  @fix_ids.insert(at, id)
  prove @fix_ids == others[..at] + [id] + others[at..]
}

// Places a fix. If it's new to the ticket, what it needs and the ticket lacks goes just before it.
pub fn Ticket.choose(edit self, id: Str, library: [Fix], before: Str?) {
  if not @fix_ids.has(id) and fix_with_id(library, id) is some(chosen) {
    for fix in links.with_its_needs(chosen, library, @customer.plan) {
      if not @fix_ids.has(fix.id) { @place(fix.id, fix.title, before) }
    }
  } else {
    @place(id, none, before)
  }
}

// Puts these fixes in this order, among the places that they have. Any other stays where it is.
pub fn Ticket.reorder(edit self, order: [Text]) {
  claim is_permutation(@fix_ids, old @fix_ids)
  claim every at, id in old @fix_ids { order.has(id) or @fix_ids[at] == id }

  var to: Size = 0
  for id in order {
    from = @fix_ids.find(id) else continue
    to += @fix_ids[to..].find_where(other => order.has(other)) else break
    @fix_ids.swap(from, to)
    to += 1
  }
}

pub fn Ticket.remove(edit self, id: Str) {
  @fix_ids.retain(other => other != id)
  _ = @titles.swap_remove(id)
}
