// The buttons along the foot of a stop's card.
import icons { Icon }
import ../rules/trip { Id, Stop, max_rest_days }
import ../state
import ./stepper { Stepper }
import ./stop_form { StopForm }

pub view StopControls(id: Id, stop: Stop) {
  var is_editing = false
  live toggle = if stop.is_skipped { "Put back" } else { "Skip" }

  <div class="row controls">
    if state.trip.calls_at(stop) {
      <Stepper
        count={stop.rest_days}
        most={max_rest_days}
        noun="a rest day at {stop.name}"
        on.change={state.set_rest_days(id, value)}
      >
        {stop.rest_days.with_noun("rest day", "rest days")}
      </Stepper>
    }
    <button
      class="ghost small end"
      aria-label="{@toggle} {stop.name}"
      on.click={state.set_skipped(id, not stop.is_skipped)}
    >
      <Icon name={if stop.is_skipped { icons.rotate_ccw } else { icons.skip_forward }}/>{@toggle}
    </button>
    <button class="ghost small" aria-label="Edit {stop.name}" on.click={@is_editing = true}>
      <Icon name={icons.pencil}/>"Edit"
    </button>
  </div>
  if @is_editing { <StopForm id={id} on.close={@is_editing = false}/> }
}
