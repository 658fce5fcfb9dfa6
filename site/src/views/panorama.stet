// The whole trail in one picture: its hills, its stops, the hiker, and the food for each stretch.
import icons { Icon }
import ../rules/rations { Ration }
import ../rules/trip { Id, Stop }
import ../skyline { camp, ground, has_room, hills, outline, place_of }
import ../state
import ../words

const far_range =
  outline(x => 47 + 13 * (x * 0.17).sin() + 7 * (x * 0.53 + 1).sin() + 3 * (x * 1.7).sin())

pub view Panorama() {
  live land = hills(state.trip)
  live stops = state.trip.route().filter(((_, stop)) => stop.mile < state.trip.length)
  live room = has_room(@stops.map(((_, stop)) => place_of(state.trip, stop.mile)))
  live is_underway = state.plan.itinerary.starts <= state.today <= state.plan.itinerary.finishes

  <div class="panorama">
    <svg viewBox="0 0 100 100" preserveAspectRatio="none" aria-hidden="true">
      <linearGradient id="rock" gradientUnits="userSpaceOnUse" x1="0" y1="0" x2="0" y2="100">
        <stop offset="0.26" stop-color="#f4f1e6"/>
        <stop offset="0.32" stop-color="#3d5a4e"/>
        <stop offset="0.76" stop-color="#142823"/>
      </linearGradient>
      <polygon class="far" points={far_range}/>
      <polygon class="near" points={outline(x => ground(@land, x))}/>
    </svg>
    for at, (id, stop) in @stops key id { <Pin id={id} stop={stop} is_named={@room[at]}/> }
    if @is_underway {
      // It shows last night's camp, and is kept clear of the picture's edges.
      place = camp(state.plan, state.today - 1).clamp(2, 98)
      <span
        class="hiker"
        role="img"
        aria-label="You, by the plan"
        data-tip="You this morning, by the plan"
        style.left="{place.round_to(1)}%"
        style.top="{ground(@land, place).round_to(1)}%"
      >
        <Icon name={icons.footprints}/>
      </span>
    }
  </div>
  <div class="rations" aria-hidden="true">
    for ration in state.plan.rations { <Band ration={ration}/> }
  </div>
}

view Pin(id: Id, stop: Stop, is_named: Bool) {
  live has_problem = state.notices.any(notice => notice.stop == id and notice.tone == :problem)

  <a
    class="pin"
    class.skipped={stop.is_skipped}
    class.problem={@has_problem}
    href="#stop-{id}"
    aria-label="Go to {stop.name}"
    data-tip="{stop.name}, mile {words.number(stop.mile)}"
    style.left="{place_of(state.trip, stop.mile).round_to(1)}%"
  >
    <b>
      if @has_problem { "!" }
    </b>
    if is_named { <span>{stop.name}</span> }
  </a>
}

view Band(ration: Ration) {
  live from = camp(state.plan, ration.from - 1)
  live to = camp(state.plan, ration.until - 1)

  <span
    data-kind={ration.source}
    data-tip="{words.days(ration.days())} of food from {ration.pickup.stop.name}"
    style.left="{@from.round_to(1)}%"
    style.width="{(@to - @from).round_to(1)}%"
  >
    <b>"{ration.days()}d"</b>
  </span>
}
