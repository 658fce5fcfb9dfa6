// Records what the hiker took from home or bought in a town, or a top-up, or erases either.
import icons { Icon }
import ../rules/book { Sealed }
import ../rules/contents { RecordedDays }
import ../rules/gear { unmailed }
import ../rules/rations { days_from, own_days }
import ../rules/sealing { record_of }
import ../rules/trip { Id, trailhead_id }
import ../state
import ./erasing
import ./forms { Field, FormButtons, FormDialog }

pub table Kind | add_label: Str       | erase_label: Str | heading: Str {
  resupply     | "Record what I took" | "Erase record"   | "What I took"
  top_up       | "Record a top-up"    | "Erase top-up"   | "My top-up"
}

pub view RecordButton(kind: Kind, place: Int) {
  if recorded_at(kind, place) is some(food) {
    <button
      class="ghost small"
      aria-label="{kind.erase_label} at {state.plan.place_name(place)}"
      on.click={erasing.ask_to_erase(place, food)}
    >
      <Icon name={icons.eraser}/>{kind.erase_label}
    </button>
  } else if can_record(kind, place) {
    <AddRecord kind={kind} place={place}/>
  }
}

fn recorded_at(kind: Kind, place: Int) -> Sealed? {
  match kind {
    :resupply => Sealed.record(try state.plan.book.records.get(place))
    :top_up => Sealed.top_up(try state.plan.book.top_ups.get(place))
  }
}

fn can_record(kind: Kind, place: Int) -> Bool {
  stop = state.trip.stops.get(place) else return place == trailhead_id
  match kind {
    :resupply => stop.supply == :buy
    :top_up => stop.sells_food()
  }
}

view AddRecord(kind: Kind, place: Int) {
  var is_open = false

  <button
    class="ghost small"
    aria-label="{kind.add_label} at {state.plan.place_name(place)}"
    on.click={@is_open = true}
  >
    <Icon name={if kind == :top_up { icons.shopping_basket } else { icons.notebook_pen }}/>
    {kind.add_label}
  </button>
  if @is_open {
    <RecordForm kind={kind} place={place} on.close={@is_open = false}/>
  }
}

view RecordForm(kind: Kind, place: Int, on.close) {
  live is_mailed = state.plan.book.parcels.has(place)
  live planned_days = if kind == :top_up or @is_mailed {
    days_from(state.plan.rations, :top_up, place)
  } else {
    own_days(state.plan.rations, place)
  }

  fn save(days: RecordedDays, gear: List<Id>) {
    on.close()
    match kind {
      :resupply => state.record(place, record_of(state.plan, place, days, gear))
      :top_up => state.record_top_up(place, days)
    }
  }

  <FormDialog title="{kind.heading} at {state.plan.place_name(place)}" on.close={on.close()}>
    // allow(unchecked-edit): it only adds a record, and never replaces one.
    <form on.submit={save(form)}>
      <Explanation kind={kind} is_mailed={@is_mailed}/>
      <Field label="Days of food" name="days" inputmode="numeric" value={@planned_days} autofocus/>
      if kind == :resupply and place == trailhead_id { <GearTaken/> }
      <FormButtons accept="Save record" on.cancel={on.close()}/>
    </form>
  </FormDialog>
}

view Explanation(kind: Kind, is_mailed: Bool) {
  if kind == :top_up {
    <p>
      "This is food on top of any box or purchase here. It feeds the days that fall short, and the rest comes off your next box or purchase."
    </p>
  } else {
    <p>"The plan will count on no more than this. Replanning won't change it."</p>
    if is_mailed {
      <p class="alert">
        "This stop's box is in the mail, and stays its resupply. While it does, this record counts as a top-up."
      </p>
    }
  }
}

// What the plan has in the box from home is ticked to begin with.
view GearTaken() {
  live choices = unmailed(state.plan.book)
  live packed = state.plan.box_for(trailhead_id)?.contents.gear else []

  if not @choices.is_empty() {
    <fieldset>
      <legend>"Gear that I took"</legend>
      for (id, item) in @choices key id {
        <label>
          <input
            type="checkbox"
            name="gear"
            value="{id}"
            checked={@packed.any(line => line.id == id)}
          />
          {item.name}
        </label>
      }
    </fieldset>
  }
}
