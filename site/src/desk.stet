// The ticket that's being answered, and the reply that follows from it.
import browser
import storage
import widgets/dialog
import widgets/toasts
import ./customers { Plan }
import ./letter { Letter }
import ./narrowing { Narrowing, narrow }
import ./reply { Reply }
import ./screens { Panel }
import ./catalog
import ./tickets { Ticket, sample_ticket }

live saved_ticket = storage.slot("ticket", sample_ticket)
live saved_signature = storage.slot<Text>("signature", "The support team")

pub live ticket = @saved_ticket.value
pub live is_blank = @ticket == Ticket {}
pub live signature = @saved_signature.value
pub live customer = @ticket.customer
pub live entries = @ticket.entries_from(catalog.all_fixes)
pub live chosen = @ticket.chosen_from(catalog.all_fixes)
pub live assembled = Reply(@chosen, @customer)

// This isn't saved, so other tabs and a reload show the whole reply.
var picked: Narrowing? = none

pub live only_fix = @picked?.fix_in(@assembled, @ticket.fix_ids)
pub live shown = if @only_fix is some(fix) { narrow(@assembled, fix) } else { @assembled }

// Once the whole reply is back it stays, even if what brought it back is undone.
task forget_pick {
  run while @picked is not none and @only_fix is none

  show_all()
}

// A tab that's frozen or kept for Back doesn't hear each change to the ticket, so it wakes whole.
task forget_pick_before_sleep {
  run while @picked is not none

  document.on("freeze", _ => show_all())
  await Window.wait_for(["pagehide"])
  show_all()
}

pub live letter = Letter {
  reply: @shown,
  name: @ticket.name,
  note: @ticket.note,
  signature: @signature,
}

pub fn set_name(name: Str) { @saved_ticket.change(it => it.name = name) }
pub fn set_domain(domain: Str) { @saved_ticket.change(it => it.customer.domain = domain) }
pub fn set_plan(plan: Plan) { @saved_ticket.change(it => it.customer.plan = plan) }
pub fn set_panel(panel: Panel) { @saved_ticket.change(it => it.customer.panel = panel) }
pub fn set_message(message: Str) { @saved_ticket.change(it => it.message = message) }
pub fn set_note(note: Str) { @saved_ticket.change(it => it.note = note) }
pub fn set_signature(text: Str) { @saved_signature.set(text) }

pub fn choose(id: Str, before: Str? = none) {
  library = catalog.all_fixes
  @saved_ticket.change(it => it.choose(id, library, before))
}

pub fn reorder(ids: [Text]) { @saved_ticket.change(it => it.reorder(ids)) }
pub fn remove(id: Str) { @saved_ticket.change(it => it.remove(id)) }

pub fn show_only(id: Str) {
  claim never uses Storage

  @picked = Narrowing { fix_id: id, ticket_ids: @ticket.fix_ids }
}

pub fn show_all() {
  claim never uses Storage

  @picked = none
}

pub action start_over() {
  restart if running

  previous = copy @ticket
  @saved_ticket.set(Ticket {})
  if not await toasts.show_with_button("Started a new reply.", "Undo") { return }

  // The next ticket may have been begun by now, in this tab or another.
  if @is_blank
      or await dialog.confirm(
        "Replace the new reply with the one before?",
        detail: "What has been entered since will be lost.",
        accept: "Replace",
        is_destructive: true,
      ) {
    @saved_ticket.set(previous)
  }
}

pub action copy_reply() {
  skip if running

  if await Clipboard.write(@letter.text()) {
    toasts.show("The reply is copied.", kind: :success)
  } else {
    toasts.show("This browser wouldn’t copy it. Select it under Plain text instead.", kind: :error)
  }
}
