import icons { Icon }
import widgets/dialog
import widgets/toasts
import widgets/tooltips
import ./catalog
import ./desk
import ./editor { Editor }
import ./letter
import ./library_pane { LibraryPane }
import ./reply_pane { ReplyPane }
import ./ticket_pane { TicketPane }

// All that's ever copied is a letter's text, so its claims reach the customer.
claim before Clipboard.write(text) { letter.Letter.text returned text }

view Page() {
  <div class="app">
    <header class="masthead">
      <span class="logo"><Icon name={icons.git_merge}/></span>
      <h1>"Support Reply Assembler"</h1>
      <p class="muted wide-only">"Several fixes, one list of steps."</p>
      <button class="end" disabled={desk.is_blank} on.click={desk.start_over()}>
        <Icon name={icons.file_plus}/>"New reply"
      </button>
    </header>
    <main>
      <LibraryPane/>
      <TicketPane/>
      <ReplyPane/>
    </main>
    if catalog.opened is some(original) { <Editor key={original.id} original={original}/> }
    <dialog.ConfirmDialog/>
    <tooltips.Tooltips/>
    <toasts.ToastList/>
  </div>
}
