// The two lists that fixes are dragged between: those on offer, and those in the reply.
import extra/sortable
import ./desk
import ./finding
import ./catalog
import ./tickets { Entry }

pub const offered_list = 0
pub const chosen_list = 1

pub var search = ""
var pointed_id: Text? = none

// The position in the letter of the fix that's under the pointer.
pub live traced = desk.shown.fixes.find_where(fix => @pointed_id == fix.id)

live unchosen = catalog.all_fixes.filter(fix => not desk.ticket.fix_ids.has(fix.id))
pub live offered = @unchosen.filter(fix => finding.matches(fix, @search))
pub live suggested = finding.suggestions(@unchosen, desk.ticket.message)

pub live board = sortable.board(
  [@offered.map(fix => Entry.of(fix)), desk.entries],
  entry => entry.id,
  entry => entry.title,
  on.move: drop(value),
)

pub fn point_at(id: Text?) { @pointed_id = id }

pub fn set_search(text: Str) { @search = text }

// The library keeps its own order, so a fix that's dropped there goes back to its usual place.
fn drop(move: sortable.Move<Text>) {
  if move.to.list == chosen_list {
    desk.choose(move.id, before: move.before)
  } else {
    desk.remove(move.id)
  }
}
