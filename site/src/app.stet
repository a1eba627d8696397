import icons { Icon }
import widgets/toasts
import ./reply_pane { ReplyPane }
import ./ticket_pane { TicketPane }

view Page() {
  <div class="app">
    <header class="masthead">
      <span class="logo"><Icon name={icons.git_merge}/></span>
      <h1>"Support Reply Assembler"</h1>
      <p class="muted wide-only">"Several fixes, one list of steps."</p>
    </header>
    <main>
      <TicketPane/>
      <ReplyPane/>
    </main>
    <toasts.ToastList/>
  </div>
}
