// What the page's forms share.
import unicode
import widgets/dialog
import widgets/toasts
import ../rules/trip { Terrain, Trip }
import ../state

pub type Name = Text where not unicode.trim(it).is_empty(), "Enter a name."

// A click outside doesn't close it, since that would lose what's been typed.
pub view FormDialog(title: Str, children: view(), on.close) {
  <dialog.AlertDialog class="form-dialog" role="dialog" aria-label={title} on.close={on.close()}>
    <h2>{title}</h2>
    children()
  </dialog.AlertDialog>
}

// `children` are any other buttons, such as Delete.
pub view FormButtons(accept: Str, children: view(), on.cancel) {
  <footer>
    children()
    <button type="button" class="end" on.click={on.cancel()}>"Cancel"</button>
    <button class="primary">{accept}</button>
  </footer>
}

// The div keeps a field and its error message in one cell of the form's grid.
pub view Field(label: Str, hint: Str = "", ...input) {
  <div class="field">
    <label>{label} <input .../></label>
    if not hint.is_empty() { <small class="muted">{hint}</small> }
  </div>
}

pub view TerrainField(label: Str, name: HtmlName, terrain: Terrain) {
  <label>
    {label}
    <select name={name} value={terrain.name}>
      for choice in Terrain.all {
        <option value={choice.name}>{describe(choice)}</option>
      }
    </select>
  </label>
}

fn describe(terrain: Terrain) -> Text {
  extra = terrain.effort - 100
  if extra == 0 { return terrain.label }
  "{terrain.label} (takes {extra.abs()}% {if extra > 0 { "more" } else { "less" }} time)"
}

// Deletes something from the trip, and shows a toast that can bring it back.
pub fn delete_with_undo(name: Text, delete: pure fn(edit Trip)) {
  before = copy state.trip
  state.replan(delete)
  offer_undo("Deleted {name}.", before)
}

// The toast may outlast later changes, so the newest step in the history needn't be the deletion.
// Its button puts the earlier trip back instead, unless that would lose one of those changes.
action offer_undo(message: Text, before: Trip) {
  overlap if running

  after = copy state.trip
  if not await toasts.show_with_button(message, "Undo that") { return }
  if state.trip == after {
    state.replan(trip => trip = copy before)
  } else if state.can_undo {
    toasts.show("The plan has changed since. Step back with Undo at the top of the page.")
  } else {
    toasts.show("The plan has changed since, so that wasn't undone.")
  }
}
