// Records what the hiker took from home or bought in a town, or erases that.
import icons { Icon }
import ../rules/contents { RecordedDays }
import ../rules/gear { unmailed }
import ../rules/rations { days_from }
import ../rules/trip { Id, trailhead_id }
import ../state
import ./erasing
import ./forms { Field, FormButtons, FormDialog }

pub view RecordButton(place: Int) {
  if state.plan.book.records.get(place) is some(record) {
    <button
      class="ghost small"
      aria-label="Erase record at {state.plan.place_name(place)}"
      on.click={erasing.ask_to_erase(place, :record(record))}
    >
      <Icon name={icons.eraser}/>"Erase record"
    </button>
  } else if place == trailhead_id or state.trip.stops.get(place)?.supply == :buy {
    <RecordWhatITook place={place}/>
  }
}

view RecordWhatITook(place: Int) {
  var is_open = false

  <button
    class="ghost small"
    aria-label="Record what I took at {state.plan.place_name(place)}"
    on.click={@is_open = true}
  >
    <Icon name={icons.notebook_pen}/>"Record what I took"
  </button>
  if @is_open { <RecordForm place={place} on.close={@is_open = false}/> }
}

view RecordForm(place: Int, on.close) {
  live choices = if place == trailhead_id { unmailed(state.plan.book) } else { [] }
  live packed = state.plan.box_for(place)?.contents.gear else []
  live is_mailed = state.plan.book.parcels.has(place)
  live planned_days = if @is_mailed {
    days_from(state.plan.rations, :top_up, place)
  } else {
    state.plan.own_ration(place)?.days() else 0
  }

  fn save(days: RecordedDays, gear: List<Id>) {
    on.close()
    state.record(place, state.plan.record_of(place, days, gear))
  }

  <FormDialog title="What I took at {state.plan.place_name(place)}" on.close={on.close()}>
    // allow(unchecked-edit): it only adds a record, and never replaces one.
    <form on.submit={save(form)}>
      <p>"The plan will count on no more than this. Replanning won't change it."</p>
      if @is_mailed {
        <p class="alert">
          "This stop's box is in the mail, and stays its resupply. While it does, this record counts as a top-up."
        </p>
      }
      <Field label="Days of food" name="days" inputmode="numeric" value={@planned_days} autofocus/>
      if not @choices.is_empty() {
        <fieldset>
          <legend>"Gear that I took"</legend>
          for (id, item) in @choices key id {
            <label>
              <input
                type="checkbox"
                name="gear"
                value="{id}"
                checked={@packed.any(line => line.id == id)}
              />
              {item.name}
            </label>
          }
        </fieldset>
      }
      <FormButtons accept="Save record" on.cancel={on.close()}/>
    </form>
  </FormDialog>
}

pub view TopUpButton(place: Int) {
  if state.plan.book.top_ups.get(place) is some(days) {
    <button
      class="ghost small"
      aria-label="Erase top-up at {state.plan.place_name(place)}"
      on.click={erasing.ask_to_erase(place, :top_up(days))}
    >
      <Icon name={icons.eraser}/>"Erase top-up"
    </button>
  } else if place == trailhead_id or state.trip.stops.get(place)?.sells_food() == true {
    <RecordTopUp place={place}/>
  }
}

view RecordTopUp(place: Int) {
  var is_open = false

  <button
    class="ghost small"
    aria-label="Record a top-up at {state.plan.place_name(place)}"
    on.click={@is_open = true}
  >
    <Icon name={icons.shopping_basket}/>"Record a top-up"
  </button>
  if @is_open { <TopUpForm place={place} on.close={@is_open = false}/> }
}

view TopUpForm(place: Int, on.close) {
  live planned_days = days_from(state.plan.rations, :top_up, place)

  fn save(days: RecordedDays) {
    on.close()
    state.record_top_up(place, days)
  }

  <FormDialog title="My top-up at {state.plan.place_name(place)}" on.close={on.close()}>
    // allow(unchecked-edit): it only adds a record, and never replaces one.
    <form on.submit={save(form)}>
      <p>
        "This is food on top of any box or purchase here. It feeds the days that fall short, and the rest comes off your next box or purchase."
      </p>
      <Field label="Days of food" name="days" inputmode="numeric" value={@planned_days} autofocus/>
      <FormButtons accept="Save record" on.cancel={on.close()}/>
    </form>
  </FormDialog>
}
