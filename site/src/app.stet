// The page's screens. Each one's file has to be imported here.
import calls { CallError }
import ./views/box_page
import ./views/boxes
import ./views/calendar
import ./views/gear
import ./views/layout { Layout }
import ./views/pantry
import ./views/trail

view NotFound(error: CallError) at else in Layout {
  <title>"Not found · Box Book"</title>
  <div class="empty">
    <h1>"You're off the trail"</h1>
    <p>{error.message}</p>
    <a class="button" href="/">"Back to the plan"</a>
  </div>
}
