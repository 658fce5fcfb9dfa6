// The stops in order, each with its date and the food that's picked up there.
import icons { Icon }
import ../rules/days { Weekday, weekday }
import ../rules/food_box { FoodBox }
import ../rules/itinerary { Visit }
import ../rules/rations { Ration, days_from, own_ration }
import ../rules/trip { Id, Stop, trailhead_id }
import ../spare_notes { resupply_note, top_up_note }
import ../state
import ../words
import ./attention { StopNotices }
import ./box_parts { BoxIcon, days_fed, kind_of, status_of }
import ./recording { RecordButton }
import ./stop_controls { LeaveSpareFood, StopControls }

pub view Timeline() {
  <ol class="timeline" aria-label="Stops">
    <li class="stop" id="stop-0">
      <When day={state.trip.starts}/>
      <div class="place">
        <header><h3>{state.trip.trailhead}</h3><small>"Start"</small></header>
        <Supplies stop={trailhead_id}/>
        <div class="row screen-only">
          <span class="end">
            <RecordButton kind={:resupply} place={trailhead_id}/>
            <RecordButton kind={:top_up} place={trailhead_id}/>
          </span>
        </div>
      </div>
    </li>
    for (id, stop) in state.trip.route() key id {
      <StopRow id={id} stop={stop} visit={state.plan.itinerary.visit_to(id)}/>
    }
    <li class="stop finish">
      <When day={state.plan.itinerary.finishes}/>
      <div class="place">
        <header>
          <h3>{state.trip.finish}</h3>
          <small>"Finish · mile {words.number(state.trip.length)}"</small>
        </header>
      </div>
    </li>
    for box in state.plan.boxes if state.plan.is_stray(box) {
      <li class="stop finish left-out" id="stop-{box.id}">
        <p class="when">"Deleted"</p>
        <div class="place"><header><h3>{box.to.name}</h3></header><Supplies stop={box.id}/></div>
      </li>
    }
  </ol>
}

view StopRow(id: Id, stop: Stop, visit: Visit?) {
  <li
    class="stop"
    class.left-out={visit is none}
    class.reached={visit is not none and stop.checked_in is not none}
    id="stop-{id}"
  >
    if visit is some(planned) {
      <When day={planned.arrives}/>
    } else {
      <p class="when">
        if stop.is_skipped { "Skipped" } else { "Past the finish" }
      </p>
    }
    <div class="place">
      <header>
        <h3>{stop.name}</h3>
        <small>"Mile {words.number(stop.mile)} · holds {words.days(stop.hold_days)}"</small>
        <OpeningDays stop={stop} arrives={visit?.arrives}/>
      </header>
      <Supplies stop={id}/>
      <StopControls id={id} stop={stop} visit={visit}/>
    </div>
  </li>
}

view When(day: Int) {
  <p class="when"><small>"{weekday(day).short} "</small><b>{words.short_date(day)}</b></p>
}

// The week in seven letters, with the closed days struck out and the day of arrival ringed.
view OpeningDays(stop: Stop, arrives: Int?) {
  live closed = Weekday.all.filter(day => stop.closed_on.has(day)).map(day => day.label)
  live label = if @closed.is_empty() { "Open every day" } else { "Closed {@closed.join(", ")}" }

  <span class="week" role="img" aria-label={@label} data-tip={@label}>
    for day in Weekday.all {
      <span class.shut={stop.closed_on.has(day)} class.arrival={arrives.map(weekday) == day}>
        {day.short.first_bytes(1)}
      </span>
    }
  </span>
}

view Supplies(stop: Int) {
  if state.plan.box_for(stop) is some(box) { <BoxLine box={box}/> }
  if stop != trailhead_id and state.plan.book.records.get(stop) is some(record) {
    <RecordedPurchaseLine stop={stop} days={record.days}/>
  }
  if state.plan.book.top_ups.get(stop) is some(days) {
    <RecordedTopUpLine stop={stop} days={days}/>
  }
  for ration in state.plan.purchases_at(stop) {
    <PurchaseLine ration={ration}/>
  }
  if resupply_note(state.plan, stop) is some(note) { <p class="spare">{note}</p> }
  if top_up_note(state.plan, stop) is some(note) { <p class="spare">{note}</p> }
  if state.plan.itinerary.visit_to(stop) is some(visit) { <Load visit={visit}/> }
  <StopNotices stop={stop} can_put_away/>
}

view Load(visit: Visit) {
  <div class="row load">
    <Icon name={icons.backpack}/>
    <b>"Leave with {words.days(state.plan.days_carried_from(visit))} of food"</b>
    if not visit.is_trailhead() { <LeaveSpareFood visit={visit}/> }
  </div>
}

view BoxLine(box: FoodBox) {
  live days = words.days(box.contents.days)

  <a class="supply" href="/boxes/{box.id}" data-kind={kind_of(box)}>
    <BoxIcon box={box}/>
    <span class="what">
      <b>"{@days} of food"</b>
      <small>
        if box.contents.days > 0 {
          "{state.plan.daily_calories(box).with_commas()} cal a day · "
        }
        {words.weight(box.contents.ounces())}
        for line in box.contents.gear { " · {line.name}" }
      </small>
    </span>
    <span class="due">{status_of(box)}</span>
  </a>
}

view RecordedPurchaseLine(stop: Int, days: Int) {
  <div class="supply" data-kind="recorded">
    <Icon name={icons.shopping_basket}/>
    <span class="what">
      <b>"Bought {words.days(days)} of food"</b>
      <small>
        if own_ration(state.plan.rations, stop) is some(ration) and ration.source == :recorded {
          "For {days_fed(ration, days)}"
        } else if state.plan.book.parcels.has(stop) {
          "Counts as a top-up" if not is_top_up_eaten(stop, days) { ", and feeds no day" }
        } else {
          "Feeds no day"
        }
      </small>
    </span>
    <span class="due">"Recorded"</span>
  </div>
}

view RecordedTopUpLine(stop: Int, days: Int) {
  <div class="supply" data-kind="recorded_top_up">
    <Icon name={icons.shopping_basket}/>
    <span class="what">
      <b>"Bought a top-up of {words.days(days)}"</b>
      if not is_top_up_eaten(stop, days) { <small>"Feeds no day"</small> }
    </span>
    <span class="due">"Recorded"</span>
  </div>
}

fn is_top_up_eaten(stop: Int, days: Int) -> Bool {
  days > 0 and days_from(state.plan.rations, :recorded_top_up, stop) > 0
}

view PurchaseLine(ration: Ration) {
  live calories = ration.days() * state.trip.menu.calories

  <div class="supply" data-kind={ration.source.name}>
    <Icon name={icons.shopping_basket}/>
    <span class="what">
      <b>"Buy {words.days(ration.days())} of food"</b>
      <small>
        "{@calories.with_commas()} cal, for {words.span(ration.from, ration.until - 1)}"
      </small>
      if ration.source == :top_up and state.plan.itinerary.has_left(ration.pickup, state.today) {
        <small>"Already behind you"</small>
      }
    </span>
    <span class="due">
      if ration.source == :top_up { "Top-up" } else { "In town" }
    </span>
  </div>
}
