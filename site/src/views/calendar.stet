// Every day of the hike, with the one box or purchase that feeds it.
import icons { Icon }
import time
import ../rules/days { Weekday, date_of, weekday }
import ../rules/plan { Plan }
import ../rules/rations { Ration }
import ../state
import ./layout { Layout }
import ./legend { Legend }

view Calendar() at "/calendar" in Layout {
  <title>"Calendar · Box Book"</title>
  <header>
    <hgroup>
      <h1>"Calendar"</h1><p>"Each trail day eats from exactly one box or purchase."</p>
    </hgroup>
    <Legend/>
  </header>
  <div class="months">
    for month in months(state.plan) key "{month}" { <Month month={month}/> }
  </div>
}

// The first box may have to be mailed well before the hike starts.
fn months(plan: Plan) -> List<time.YearMonth> {
  starts = plan.itinerary.starts
  first = min(starts, plan.boxes.filter_map(box => box.mail_on()).min() else starts)
  date_of(first).year_month().through(date_of(plan.itinerary.finishes).year_month())
}

view Month(month: time.YearMonth) {
  live first = Int(month.first_day().day_number())
  live last = Int(month.last_day().day_number())

  <div class="month">
    <h2>"{time.month_names[month.month - 1]} {month.year}"</h2>
    <div class="grid weekdays" aria-hidden="true">
      for day in Weekday.all { <span>{day.short}</span> }
    </div>
    <ol class="grid" data-first={weekday(@first)}>
      for day in @first..=@last { <DayCell day={day} ration={state.plan.ration_on(day)}/> }
    </ol>
  </div>
}

view DayCell(day: Int, ration: Ration?) {
  <li
    data-day="{date_of(day)}"
    data-kind={ration?.source}
    aria-current={if day == state.today { "date" }}
  >
    <span class="date">"{date_of(day).day}"</span>
    if ration is some(eaten) {
      <Whereabouts day={day}/>
      <small class="source" class.first={day == eaten.from}>{source_name(eaten)}</small>
    }
    for box in state.plan.boxes if box.mail_on() == day {
      <a class="post" href="/boxes/{box.id}">
        <Icon name={icons.send}/><span>"Mail {box.to.name}"</span>
      </a>
    }
  </li>
}

view Whereabouts(day: Int) {
  if day == state.plan.itinerary.finishes {
    <b class="event"><Icon name={icons.flag}/><span>{state.trip.finish}</span></b>
  }
  for visit in state.plan.itinerary.visits if visit.arrives <= day <= visit.last_day() {
    if day == visit.arrives {
      <b class="event" class.closed={not visit.stop.is_open(day)}>
        <Icon name={icons.map_pin}/>
        <span>
          {visit.stop.name} if not visit.stop.is_open(day) { " (closed)" }
        </span>
      </b>
    } else {
      <b class="event"><Icon name={icons.tent}/><span>"Rest"</span></b>
    }
  }
}

fn source_name(ration: Ration) -> Text {
  place = ration.pickup.stop.name
  match ration.source {
    :unsent_box | :mailed_box => "{place} box"
    :purchase => "{place} shop"
    :recorded => if ration.pickup.is_trailhead() { "{place} box" } else { "{place} shop" }
    :top_up | :recorded_top_up => "{place} top-up"
  }
}
