// The buttons along the foot of a stop's card.
import icons { Icon }
import ../rules/itinerary { Visit }
import ../rules/trip { Id, Stop, max_rest_days }
import ../state
import ./check_in { CheckInForm }
import ./recording { RecordButton }
import ./stepper { Stepper }
import ./stop_form { StopForm }

pub view StopControls(id: Id, stop: Stop, visit: Visit?) {
  var is_editing = false

  <div class="row controls screen-only">
    if visit is not none {
      <Stepper
        count={stop.rest_days}
        most={max_rest_days}
        noun="a rest day at {stop.name}"
        on.change={state.set_rest_days(id, value)}
      >
        {stop.rest_days.with_noun("rest day", "rest days")}
      </Stepper>
    }
    <span class="row controls end">
      <RecordButton kind={:resupply} place={id}/>
      <RecordButton kind={:top_up} place={id}/>
      if visit is some(planned) { <CheckInButton visit={planned}/> }
      if stop.is_skipped or stop.checked_in is none { <SkipButton id={id} stop={stop}/> }
      <button class="ghost small" aria-label="Edit {stop.name}" on.click={@is_editing = true}>
        <Icon name={icons.pencil}/>"Edit"
      </button>
    </span>
  </div>
  if @is_editing { <StopForm id={id} on.close={@is_editing = false}/> }
}

pub view LeaveSpareFood(visit: Visit) {
  <label class="leave end">
    <input
      type="checkbox"
      aria-label="Leave spare food here at {visit.stop.name}"
      checked={visit.stop.leaves_spare_food}
      on.change={state.set_leaves_spare_food(visit.id, checked)}
    />
    "Leave spare food here"
  </label>
}

view SkipButton(id: Id, stop: Stop) {
  live label = if stop.is_skipped { "Put back" } else { "Skip" }

  <button
    class="ghost small"
    aria-label="{@label} {stop.name}"
    on.click={state.set_skipped(id, not stop.is_skipped)}
  >
    <Icon name={if stop.is_skipped { icons.rotate_ccw } else { icons.skip_forward }}/>{@label}
  </button>
}

// It appears once the hiker is due to have left the stop before.
view CheckInButton(visit: Visit) {
  var is_open = false
  live is_done = visit.stop.checked_in is not none
  live is_due =
    state.plan.itinerary.visit_before(visit.id) is some(before) and before.last_day() < state.today
  live label = if @is_done { "Checked in" } else { "Check in" }

  if @is_done or @is_due {
    <button
      class="ghost small"
      aria-label="{@label} at {visit.stop.name}"
      on.click={@is_open = true}
    >
      <Icon name={if @is_done { icons.map_pin_check } else { icons.map_pin }}/>{@label}
    </button>
  }
  if @is_open { <CheckInForm visit={visit} on.close={@is_open = false}/> }
}
