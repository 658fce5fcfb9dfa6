// The page's screens. Each one's file has to be imported here.
import calls { CallError }
import widgets/dialog
import ./state
import ./views/box_page
import ./views/boxes
import ./views/calendar
import ./views/gear
import ./views/layout { Layout }
import ./views/pantry
import ./views/trail

// No screen unseals a mailed box unless the hiker has said yes to a question.
claim before state.take_back(_) { dialog.confirm returned true }

view NotFound(error: CallError) at else in Layout {
  <title>"Not found · Box Book"</title>
  <div class="empty">
    <h1>"You're off the trail"</h1>
    <p>{error.message}</p>
    <a class="button" href="/">"Back to the plan"</a>
  </div>
}
