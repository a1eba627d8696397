// The procedure for one customer. The page shows and copies its steps only from a Reply, and every
// Reply keeps the claims below.
import ./batch { Batch }
import ./customers { Customer }
import ./fixes { Fix }
import ./links
import ./procedure { Line }
import ./site_map { has_door }
import ./waits { Wait }

pub type Reply {
  pub readonly customer: Customer,
  pub readonly fixes: List<Fix>,
  pub readonly lines: List<Line>,
  waits: List<Wait>,
}
  // Each fix has all of its steps, in its own order.
  claim every at in 0..@fixes.size {
    procedure.steps_of(@lines, at) == @fixes[at].steps_for(@customer)
  }
  // She never does a fix ahead of one that it goes after. No library is saved with a loop.
  claim links.has_loop(@fixes) or every then in 0..@fixes.size {
    every first in 0..@fixes.size {
      if @fixes[then].goes_after(@fixes[first]) { procedure.keeps_order(@lines, first, then) }
    }
  }
  // Only a direct link between two of these fixes can stand in the way of a merge.
  claim links.are_links(@waits, @fixes)
  claim procedure.merges_only_shareable(@lines)
  claim procedure.merges_where_fixes_meet(@lines, @fixes.size, @waits)
  claim procedure.merges_last_steps(@lines, @fixes.size, @waits)
  claim procedure.is_continuous(@lines) and procedure.is_on_its_screens(@lines)
  // She's never sent away from a change that she has yet to save.
  claim procedure.finishes_visits(@lines, @fixes.size)
  // No step is there for a fix that her plan doesn't have.
  claim every fix in @fixes { fix.plans.has(@customer.plan) }
  claim every fix in @fixes { fix.obstacle(@customer) is none }
  claim procedure.serves_only(@lines, @fixes.size)
  // No fix is there without everything that it needs.
  claim every fix in @fixes {
    every id in fix.needs { @fixes.any(other => other.id == id) }
  }
  // Any other line takes her through a door of her own panel.
  claim procedure.navigates_by_doors(@lines, @customer.panel)
  claim procedure.navigates_only_as_needed(@lines, @customer.panel)
  claim procedure.gathers_restarts(@lines) and procedure.restarts_promptly(@lines, @fixes.size)
  // Once she has signed in she stays signed in, so she's never asked to do it again.
  claim every at in 1..@lines.size {
    @lines[at - 1].begins_on == :signed_out or @lines[at].begins_on != :signed_out
  }

pub fn Reply.new(chosen: [Fix], customer: Customer) -> Reply {
  claim terminates
  claim never panics
  claim result.customer == customer
  claim result.fixes == chosen
    .filter(fix => fix.obstacle(customer) is none)
    .filter(fix => fix.unmet_need(result.fixes) is none)

  claim if chosen.all(fix => fix.obstacle(customer) is none and fix.unmet_need(chosen) is none) {
    result.fixes == chosen
  }

  // She's never told to do something that comes only from a fix that her plan lacks.
  claim every line in result.lines {
    has_door(customer.panel, line.begins_on, line.ends_on(), line.step.text) or any fix in chosen {
      fix.plans.has(customer.plan) and fix.steps_for(customer).has(line.step)
    }
  }

  fixes = links.with_needs_met(chosen.filter(fix => fix.obstacle(customer) is none))
  waits = links.waits_among(fixes)
  batch = Batch(fixes.map(fix => fix.steps_for(customer)), waits)
  lines = procedure.assemble(batch, customer.panel)
  prove every at, line in lines {
    if not line.serves.is_empty() {
      chosen.has(fixes[line.serves[0]]) and fixes[line.serves[0]].steps_for(customer).has(line.step)
    }
  } by {
    procedure.is_among_steps_of(lines, at, line.serves[0])
  }

  Reply { customer, fixes, lines, waits }
}

// The numbers that the customer sees beside the steps of the fix at this position.
pub fn Reply.numbers_of(self, fix: Size) -> List<Int> {
  claim every number in result { 1 <= number <= @lines.size }
  claim every at, line in @lines { result.has(at + 1) == line.serves.has(fix) }
  claim every at in 1..result.size { result[at - 1] < result[at] }

  var numbers = List<Int>()
  for at, line in @lines {
    if line.serves.has(fix) { numbers.push(at + 1) }
  }

  numbers
}

// The position of the line that sets off for the gathered restarts, if any work comes before it.
pub fn Reply.restarts_from(self) -> Int? {
  claim if result is some(from) {
    0 < from < @lines.size and any first in from..@lines.size {
      @lines[first].step.kind == :restart_later
        and (every at in 0..first { @lines[at].step.kind != :restart_later })
        and (every at in from..first { @lines[at].serves.is_empty() })
    }
  }

  first_restart = try @lines.find_where(line => line.step.kind == :restart_later)
  last_work = try @lines[..first_restart].find_last_where(line => not line.is_navigation())
  last_work + 1
}

pub data Tally { own: Int, shareable: Int, sign_ins: Int, navigation: Int }

pub fn Tally.total(self) -> Int { @own + @shareable + @sign_ins + @navigation }

fn tally(lines: [Line]) -> Tally {
  sign_ins = lines.count(line => line.is_navigation() and line.begins_on == :signed_out)
  Tally {
    own: lines.count(line => not line.is_navigation() and not line.step.is_shareable),
    shareable: lines.count(line => line.step.is_shareable),
    sign_ins,
    navigation: lines.count(line => line.is_navigation()) - sign_ins,
  }
}

pub fn Reply.tally(self) -> Tally { tally(@lines) }

// What she'd be asked to do if each fix were pasted in as an answer of its own.
pub fn Reply.tally_if_pasted(self) -> Tally {
  alone = @fixes.map(fix => Batch([fix.steps_for(@customer)]))
  tally(alone.flat_map(batch => procedure.assemble(batch, @customer.panel)))
}
