// Changes the hike's details, or starts the book over with a new hike.
import calls
import router
import time
import unicode
import widgets/dialog
import ../rules/book { Book }
import ../rules/days { date_of, day_of }
import ../rules/trip { CarryDays, MarginDays, Miles, Terrain, Trip }
import ../state
import ./forms { Field, FormButtons, FormDialog, Name, TerrainField }

data Entry {
  name: Name,
  starts: time.Date,
  trailhead: Name,
  finish: Name,
  length: Miles,
  last_terrain: Terrain,
  hiker: Text,
  helper: Text,
  margin_days: MarginDays,
  max_carry_days: CarryDays,
}

fn Entry.over(self, trip: Trip) -> Trip {
  starts =
    day_of(@starts) else fail calls.invalid("Enter a date from 2000 to 2099.", field: "starts")
  if @length == 0 {
    fail calls.invalid("Enter how long the hike is.", field: "length")
  }

  Trip {
    ..trip,
    name: unicode.trim(@name),
    starts,
    trailhead: unicode.trim(@trailhead),
    finish: unicode.trim(@finish),
    length: @length,
    last_terrain: @last_terrain,
    hiker: unicode.trim(@hiker),
    helper: unicode.trim(@helper),
    margin_days: @margin_days,
    max_carry_days: @max_carry_days,
  }
}

pub view TripForm(on.close) {
  fn save(entry: Entry) {
    changed = entry.over(state.trip)
    state.replan(trip => trip = copy changed)
    on.close()
  }

  <FormDialog title="Hike details" on.close={on.close()}>
    // allow(unchecked-edit): a field that hasn't been typed in follows another tab's changes.
    <form on.submit={save(form)}>
      <TripFields trip={state.trip}/>
      <FormButtons accept="Save details" on.cancel={on.close()}/>
    </form>
  </FormDialog>
}

pub view NewTripForm(on.close) {
  var keeps_pantry = true

  // Four weeks leaves time to mail the first boxes.
  live blank = Trip { name: "", starts: state.today + 28, length: 0 }

  fn start(entry: Entry) {
    var trip = entry.over(@blank)
    if @keeps_pantry { trip.borrow_pantry(state.trip) }
    if not await offer_to_replace(Book(trip)) { return }
    router.push("/")
    await on.close()
  }

  <FormDialog title="Start a new hike" on.close={on.close()}>
    // allow(unchecked-edit): it starts from a blank hike.
    <form on.submit={await start(form)}>
      <TripFields trip={@blank}/>
      <label>
        <input type="checkbox" checked={edit @keeps_pantry}/>
        "Keep the pantry's foods and the daily menu"
      </label>
      <FormButtons accept="Start hike" on.cancel={on.close()}/>
    </form>
  </FormDialog>
}

// Asks first, unless all that would be lost is the untouched sample. Returns false after a no.
pub fn offer_to_replace(book: Book) -> Bool {
  if state.replace_untouched_sample(book) { return true }

  // If another tab changes the book while the question is open, it's asked again.
  loop {
    seen = copy state.plan.book
    name = if state.can_read_saved() { seen.trip.name } else { "the book that can't be read" }
    is_sure = await dialog.confirm(
      "Replace {name}?",
      detail: "Its stops and its records of mailed boxes and of what you took will be erased, and Undo won't bring them back.",
      accept: "Replace it",
      is_destructive: true,
    )
    if not is_sure { return false }
    if state.replace_book(seen, book) { return true }
  }
}

view TripFields(trip: Trip) {
  <div class="fields">
    <Field label="Trail" name="name" value={trip.name} autofocus/>
    <Field label="First day" name="starts" type="date" value={date_of(trip.starts)}/>
    <Field label="Starts at" name="trailhead" value={trip.trailhead}/>
    <Field label="Finishes at" name="finish" value={trip.finish}/>
    <Field
      label="Length in miles"
      name="length"
      inputmode="decimal"
      value={if trip.length == 0 { "" } else { "{trip.length}" }}
    />
    <TerrainField
      label="Terrain after the last stop"
      name="last_terrain"
      terrain={trip.last_terrain}
    />
    <Field label="Your name, for the labels" name="hiker" value={trip.hiker}/>
    <Field label="Your helper at home" name="helper" value={trip.helper}/>
  </div>
  <Field
    label="Days of margin"
    hint="How long before you each box should get there, if its stop will hold it that long."
    name="margin_days"
    inputmode="numeric"
    value={trip.margin_days}
  />
  <Field
    label="Most days I can carry"
    hint="You're warned of any place that you'd leave with more days of food."
    name="max_carry_days"
    inputmode="numeric"
    value={trip.max_carry_days}
  />
}
