// The page's screens. Each one's file has to be imported here.
import calls { CallError }
import widgets/dialog
import ./rules/book { Book }
import ./state
import ./views/box_page
import ./views/boxes
import ./views/calendar
import ./views/gear
import ./views/layout { Layout }
import ./views/pantry
import ./views/trail

// No screen unseals a mailed box, or erases a record, unless the hiker has said yes to a question.
claim before state.erase(_, _) { dialog.confirm returned true }
claim before Book.take_back(_, _, _) { dialog.confirm returned true }
claim before Book.erase_record(_, _, _) { dialog.confirm returned true }
claim before Book.erase_top_up(_, _, _) { dialog.confirm returned true }

// Nor does any replace the book without a yes. The untouched sample has a way of its own.
claim before state.replace_book(_, _) { dialog.confirm returned true }

// Any save would erase a book that can't be read, so that takes a yes as well.
claim before Storage.set(_, _, _) {
  state.can_read_saved() returned true or dialog.confirm returned true
}

// Nothing else writes to the saved book. So every save of sealed food fills What changed.
claim never uses Storage.set except [
  state.change_sealed,
  state.replace_book,
  state.replace_untouched_sample,
  state.new_id,
  state.save_trip,
]

// change_sealed saves any change that it's given, even one that drops a mailed box unasked. Only
// these call it, so there's no way around the questions above.
claim never uses state.change_sealed except [
  state.mail,
  state.record,
  state.record_top_up,
  state.erase,
]

view NotFound(error: CallError) at else in Layout {
  <title>"Not found · Box Book"</title>
  <div class="empty">
    <h1>"You're off the trail"</h1>
    <p>{error.message}</p>
    <a class="button" href="/">"Back to the plan"</a>
  </div>
}
