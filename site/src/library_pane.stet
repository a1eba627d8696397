import icons { Icon }
import extra/sortable
import ./catalog
import ./desk
import ./edit_button { EditButton }
import ./fixes { Fix, Topic }
import ./shelf
import ./transfers { Transfers }

pub view LibraryPane() {
  <section class="pane library" aria-label="Fix library" tabindex="-1">
    <header class="row">
      <h2>"Fix library"</h2>
      <button class="small ghost end" on.click={catalog.open_new()}>
        <Icon name={icons.square_pen}/>"New fix"
      </button>
    </header>
    if catalog.is_unreadable {
      <p class="alert warning">
        "Your saved library couldn’t be read, so these are the stock fixes."
      </p>
    }
    <input
      type="search"
      aria-label="Search fixes"
      placeholder="Search fixes"
      value={shelf.search}
      on.input={shelf.set_search(value)}
    />
    if shelf.offered.is_empty() {
      <p class="muted">
        if shelf.search.is_blank() {
          "There are no more fixes to add."
        } else {
          "No other fix matches that."
        }
      </p>
    }
    <sortable.Column
      board={shelf.board}
      index={shelf.offered_list}
      label="Fixes on offer"
      class="blocks"
    >
      view row(entry) {
        // A missing fix is drawn here too, while it's being dragged off the ticket.
        if entry.fix is some(fix) { <OfferedFix fix={fix}/> } else { <b>{entry.title}</b> }
      }
    </sortable.Column>
    <Transfers/>
  </section>
}

view OfferedFix(fix: Fix) {
  <div class="block offered">
    <div>
      <b>{fix.title}</b>
      <small>
        <TopicIcon topic={fix.topic}/>
        "{fix.topic.label} · "
        match fix.obstacle(desk.customer) {
          none => "{fix.steps_for(desk.customer).size.with_noun("step", "steps")}"
          some(:not_on_plan) => <span class="warning">"Not on {desk.customer.plan.label}"</span>
          some(:no_steps) => <span class="warning">"No steps apply"</span>
        }
      </small>
    </div>
    <EditButton fix={fix}/>
    <button
      class="icon small"
      aria-label="Add {fix.title}"
      data-tip="Add to the reply"
      on.click={desk.choose(fix.id)}
    >
      <Icon name={icons.plus}/>
    </button>
  </div>
}

view TopicIcon(topic: Topic) {
  match topic {
    :website => <Icon name={icons.app_window}/>
    :wordpress => <Icon name={icons.puzzle}/>
    :email => <Icon name={icons.mail}/>
    :domains => <Icon name={icons.globe}/>
  }
}
