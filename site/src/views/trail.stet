// The first screen: the whole hike at a glance, and then each stop.
import icons { Icon }
import ../rules/trip { max_pace, min_pace }
import ../state
import ../words
import ./attention { Attention }
import ./book_menu { SampleBanner }
import ./boxes { NextToMail }
import ./layout { Layout }
import ./legend { Legend }
import ./panorama { Panorama }
import ./stop_form { StopForm }
import ./timeline { Timeline }
import ./what_changed { WhatChanged }

view Trail() at "/" in Layout {
  <title>"{state.trip.name} · Box Book"</title>
  <SampleBanner/>
  <Overview/>
  <div class="trail">
    <Stops/>
    <aside class="stack">
      <WhatChanged/>
      <Attention/>
      <NextToMail/>
    </aside>
  </div>
}

view Stops() {
  var is_adding = false

  <div class="stack">
    <header class="row">
      <h2>"Stops"</h2>
      <button class="primary end" on.click={@is_adding = true}>
        <Icon name={icons.plus}/>"Add a stop"
      </button>
    </header>
    if state.trip.stops.is_empty() {
      <p class="alert">
        "With no stops, you'd carry all your food from home. Add the towns where you can resupply."
      </p>
    }
    <Timeline/>
    if @is_adding { <StopForm id={none} on.close={@is_adding = false}/> }
  </div>
}

view Overview() {
  live itinerary = state.plan.itinerary
  live mailed = state.plan.book.parcels.size
  live unsent = state.plan.boxes.count(box => box.status is :unsent(_))

  <div class="overview">
    <header>
      <hgroup>
        <p class="eyebrow">{progress(@itinerary.starts, @itinerary.finishes, state.today)}</p>
        <h1>{state.trip.name}</h1>
        <p>
          "{state.trip.trailhead} to {state.trip.finish} · {words.number(state.trip.length)} miles · "
          <button class="link" aria-label="Edit the hike" on.click={book_menu.edit_details()}>
            "Edit"
          </button>
        </p>
      </hgroup>
      <dl class="figures">
        <div><dt>"Finish"</dt><dd>{words.date(@itinerary.finishes)}</dd></div>
        <div><dt>"Trail days"</dt><dd>"{@itinerary.day_count()}"</dd></div>
        <div><dt>"Boxes mailed"</dt><dd>"{@mailed} of {@mailed + @unsent}"</dd></div>
      </dl>
    </header>
    <Panorama/>
    <PaceSlider/>
  </div>
}

// The browser sends `change` at every key press, so that can't tell when a change of pace ends.
view PaceSlider() {
  // A slider that goes with its screen loses the focus without a `blur`.
  task start_afresh { state.end_pace_change() }

  <div class="pace">
    <label for="pace">"Pace"</label>
    <input
      id="pace"
      type="range"
      min={min_pace}
      max={max_pace}
      value={state.trip.pace}
      on.input={state.set_pace(value)}
      on.pointerdown={state.end_pace_change()}
      on.pointerup={state.end_pace_change()}
      on.pointercancel={state.end_pace_change()}
      on.blur={state.end_pace_change()}
    />
    <output for="pace"><b>"{state.trip.pace}"</b>" miles a day"</output>
    <Legend/>
  </div>
}

fn progress(starts: Int, finishes: Int, today: Int) -> Text {
  if today < starts { return "Starts {words.from_today(starts, today)}" }
  if today > finishes { return "Due to finish {words.from_today(finishes, today)}" }
  "Day {today - starts + 1} on the trail"
}
