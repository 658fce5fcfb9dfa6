// The menu for the book as a whole.
import icons { Icon }
import widgets/floating
import widgets/menus
import ../rules/sample { sample_name }
import ../state
import ./backup { BackupDialog }
import ./trip_form { NewTripForm, TripForm }

type Form = details | new_hike | backup

var open_form: Form? = none

pub fn edit_details() { @open_form = :details }

pub view BookMenu() {
  <menus.Menu class="ghost icon" aria-label="Book" placement={floating.Placement { align: :end }}>
    view label() { <Icon name={icons.ellipsis_vertical}/> }
    if state.can_read_saved() {
      <menus.MenuItem on.click={edit_details()}>
        <Icon name={icons.settings_2}/>"Hike details"
      </menus.MenuItem>
    }
    <menus.MenuItem on.click={@open_form = :backup}>
      <Icon name={icons.save}/>"Back up or restore"
    </menus.MenuItem>
    <menus.MenuItem on.click={@open_form = :new_hike}>
      <Icon name={icons.footprints}/>"Start a new hike"
    </menus.MenuItem>
  </menus.Menu>
}

pub view BookForms() {
  shown = @open_form else return

  match shown {
    :details => if state.can_read_saved() { <TripForm on.close={@open_form = none}/> }
    :backup => <BackupDialog on.close={@open_form = none}/>
    :new_hike => <NewTripForm on.close={@open_form = none}/>
  }
}

// It takes the place of every screen, since a change made there would be saved over the book.
pub view UnreadableBook() {
  <title>"Box Book"</title>
  <p class="alert danger unreadable" role="alert">
    "The book that's saved in this browser can't be read. It's kept as it is until you replace it, and you can download it first."
  </p>
  <div class="row">
    <button class="primary" on.click={@open_form = :backup}>"Download it or open a backup"</button>
    <button on.click={@open_form = :new_hike}>"Plan my own hike"</button>
  </div>
}

pub view SampleBanner() {
  if state.trip.name == sample_name {
    <div class="row sample">
      <p>
        "This hike and its towns are made up. Drag the pace or skip a stop, and watch the boxes follow."
      </p>
      <button class="small end" on.click={@open_form = :new_hike}>"Plan my own hike"</button>
    </div>
  }
}
