import icons { Icon }
import ./chosen_fixes { ChosenFixes }
import ./customers { Plan }
import ./desk
import ./screens { Panel }
import ./shelf

pub view TicketPane() {
  <section class="pane" aria-label="Ticket">
    <h2>"Customer"</h2>
    <CustomerFields/>
    <Message/>
    <h2>"Fixes for this reply"</h2>
    <ChosenFixes/>
    <h2>"Sign-off"</h2>
    <label>
      "Closing note"
      <textarea
        rows="2"
        placeholder="Anything to add after the steps"
        value={desk.ticket.note}
        on.input={desk.set_note(value)}
      ></textarea>
    </label>
    <label>"Signature" <input value={desk.signature} on.input={desk.set_signature(value)}/></label>
  </section>
}

view CustomerFields() {
  <div class="pair">
    <label>
      "Name" <input autocomplete="off" value={desk.ticket.name} on.input={desk.set_name(value)}/>
    </label>
    <label>
      "Domain"
      <input autocomplete="off" value={desk.customer.domain} on.input={desk.set_domain(value)}/>
    </label>
  </div>
  <div class="choice">
    <span id="plan-label">"Plan"</span>
    <div class="segmented" role="group" aria-labelledby="plan-label">
      for plan in Plan.all {
        <button aria-pressed={desk.customer.plan == plan} on.click={desk.set_plan(plan)}>
          {plan.label}
        </button>
      }
    </div>
  </div>
  <div class="choice">
    <span id="panel-label">"Panel"</span>
    <div class="segmented" role="group" aria-labelledby="panel-label">
      for panel in Panel.all {
        <button aria-pressed={desk.customer.panel == panel} on.click={desk.set_panel(panel)}>
          {panel.label}
        </button>
      }
    </div>
  </div>
}

view Message() {
  <label>
    "Message"
    <textarea
      rows="2"
      placeholder="Paste the customer’s message to see suggested fixes"
      value={desk.ticket.message}
      on.input={desk.set_message(value)}
    ></textarea>
  </label>
  if not shelf.suggested.is_empty() {
    <div class="suggestions">
      <span class="muted">"Suggested"</span>
      for fix in shelf.suggested {
        <button
          class="small"
          aria-label="Add suggested fix: {fix.title}"
          on.click={desk.choose(fix.id)}
        >
          <Icon name={icons.plus}/>{fix.title}
        </button>
      }
    </div>
  }
}
