// Saves the day on which the hiker really reached a stop, so that the plan goes on from there.
import calls
import time
import ../rules/days { date_of, day_of }
import ../rules/itinerary { Visit, check_in }
import ../state
import ../words
import ./forms { Field, FormButtons, FormDialog }

pub view CheckInForm(visit: Visit, on.close) {
  fn save(arrived: time.Date) {
    day = day_of(arrived) else refuse("Enter a date from 2000 to 2099.")
    if day > state.today { refuse("That day hasn't come yet.") }
    before = state.plan.itinerary.visit_before(visit.id) else return
    if day <= before.last_day() { refuse(too_early(before)) }

    id = visit.id
    state.replan(trip => check_in(edit trip, id, day))
    on.close()
  }

  fn clear() {
    state.change_stop(visit.id, stop => stop.checked_in = none)
    on.close()
  }

  <FormDialog title="Check in at {visit.stop.name}" on.close={on.close()}>
    // allow(unchecked-edit): its one field is all that it saves.
    <form on.submit={save(form)}>
      <Field
        label="I got here on"
        hint="This fixes your dates up to here, so that a new pace only moves what's ahead."
        name="arrived"
        type="date"
        value={date_of(visit.stop.checked_in else state.today)}
      />
      <FormButtons accept="Save check-in" on.cancel={on.close()}>
        if visit.stop.checked_in is not none {
          <button type="button" class="ghost danger" on.click={clear()}>"Clear check-in"</button>
        }
      </FormButtons>
    </form>
  </FormDialog>
}

fn refuse(message: Str) -> never { fail calls.invalid(message, field: "arrived") }

fn too_early(before: Visit) -> Text {
  if before.is_trailhead() { return "That's before the hike starts." }
  "The plan has you at {before.stop.name} until {words.date(before.last_day())}. Put that right first."
}
