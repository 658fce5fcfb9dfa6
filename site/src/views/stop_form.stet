// Adds a stop, or changes what's known about one.
import calls
import unicode
import widgets/dialog
import ../rules/days { Weekday }
import ../rules/trip { HoldDays, Id, Miles, Stop, Supply, Terrain, TransitDays }
import ../state
import ../words
import ./forms { Field, FormButtons, FormDialog, Name, TerrainField }

data Entry {
  name: Name,
  mile: Miles,
  terrain: Terrain,
  supply: Supply,
  has_shop: Bool,
  address: Text,
  open_on: List<Weekday>,
  hold_days: HoldDays,
  transit_days: TransitDays,
}

// What the form doesn't show, such as the rest days, stays as it was.
fn Entry.over(self, stop: Stop) -> Stop {
  Stop {
    ..stop,
    name: unicode.trim(@name),
    mile: @mile,
    terrain: @terrain,
    supply: @supply,
    has_shop: @has_shop,
    address: @address.trim(),
    closed_on: Weekday.all.filter(day => not @open_on.has(day)),
    hold_days: @hold_days,
    transit_days: @transit_days,
  }
}

const blank = Stop { name: "", mile: 0 }

// `id` is none for a new stop.
pub view StopForm(id: Id?, on.close) {
  live stop = id.map(it => state.trip.stops.get(it) else blank) else blank
  live is_mailed = id is some(it) and state.plan.book.parcels.has(it)
  live is_recorded = id is some(it) and state.plan.book.records.has(it)

  fn save(entry: Entry) {
    is_moved = id is none or entry.mile != @stop.mile
    if is_moved and not (0 < entry.mile < state.trip.length) {
      fail calls.invalid(
        "Enter a mile between the start and the finish, at {words.number(state.trip.length)}.",
        field: "mile",
      )
    }

    if entry.open_on.is_empty() {
      fail calls.invalid("Tick at least one day.", field: "open_on")
    }

    key = id else state.new_id()
    state.replan(trip => trip.stops[key] = entry.over(trip.stops.get(key) else blank))
    on.close()
  }

  action delete(key: Id) {
    skip if running

    // If another tab changes that stretch while the question is open, it's asked again.
    loop {
      change = state.trip.terrain_change_without(key) else break
      is_sure = await dialog.confirm(
        "Delete {@stop.name}, and change the terrain?",
        detail: "Miles {words.number(change.from)} to {words.number(change.to)} would change from {change.was.label} to {change.becomes.label}. Skipping the stop keeps the terrain as it is.",
        accept: "Delete it",
        is_destructive: true,
      )
      if not is_sure or not state.trip.stops.has(key) { return }
      if state.trip.terrain_change_without(key) == change { break }
    }

    forms.delete_with_undo(copy @stop.name, trip => trip.stops.retain((other, _) => other != key))
    await on.close()
  }

  <FormDialog
    title={if id is none { "Add a stop" } else { "Edit {@stop.name}" }}
    on.close={on.close()}
  >
    // allow(unchecked-edit): a field that hasn't been typed in follows another tab's changes.
    <form on.submit={save(form)}>
      if @is_mailed {
        <p class="alert">
          "This stop's box is in the mail. Nothing here changes its label or what's in it."
        </p>
      } else if @is_recorded {
        <p class="alert">
          "Your purchase here is recorded. It stays this stop's resupply, whatever you choose below."
        </p>
      }
      <div class="fields">
        <Field label="Name" name="name" value={@stop.name} autofocus/>
        <Field
          label="Trail mile"
          name="mile"
          inputmode="decimal"
          value={if id is none { "" } else { "{@stop.mile}" }}
        />
        <TerrainField label="Terrain on the way here" name="terrain" terrain={@stop.terrain}/>
        <label>
          "Resupply"
          <select name="supply" value={@stop.supply.name}>
            for supply in Supply.all { <option value={supply.name}>{supply.label}</option> }
          </select>
        </label>
      </div>
      <OpenDaysField closed_on={@stop.closed_on}/>
      <label>
        <input type="checkbox" name="has_shop" checked={@stop.has_shop}/>
        "Sells food, if a box falls short"
      </label>
      <label>"Mailing address" <textarea name="address" value={@stop.address}></textarea></label>
      <div class="fields">
        <Field
          label="Days it holds a box"
          name="hold_days"
          inputmode="numeric"
          value={@stop.hold_days}
        />
        <Field
          label="Days in the mail"
          name="transit_days"
          inputmode="numeric"
          value={@stop.transit_days}
        />
      </div>
      <FormButtons accept="Save stop" on.cancel={on.close()}>
        if id is some(key) {
          <button type="button" class="ghost danger" on.click={delete(key)}>"Delete stop"</button>
        }
      </FormButtons>
    </form>
  </FormDialog>
}

view OpenDaysField(closed_on: [Weekday]) {
  <fieldset name="open_on" class="open-days">
    <legend>"Open on"</legend>
    for day in Weekday.all {
      <label>
        <input type="checkbox" name="open_on" value={day.name} checked={not closed_on.has(day)}/>
        {day.short}
      </label>
    }
  </fieldset>
}
