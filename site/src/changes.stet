// Says what a replan, a mailing or a record has done to the boxes, so that the hiker knows what to
// tell their helper.
import ./rules/contents { Contents }
import ./rules/plan { Plan }
import ./rules/post { Destination }
import ./rules/rations { own_ration }
import ./rules/trip { trailhead_id }
import ./words

// `stop` is none for the finish.
pub data Change { stop: Int?, place: Text, parts: List<Text> }

// All that the helper is told of the box to a stop, or none if they have none to mail there.
spec fn order_for(plan: Plan, stop: Int) -> (Destination, Contents, Int, Int?)? {
  box = try plan.box_for(stop)
  (box.to, box.contents, try box.mail_on(), box.visit?.arrives)
}

// The helper has to be told something new about this stop, and not because its box was just marked
// as mailed or taken back.
spec fn is_stale(before: Plan, after: Plan, stop: Int) -> Bool {
  opaque
  order_for(before, stop) != order_for(after, stop)
    and not before.book.parcels.has(stop)
    and not after.book.parcels.has(stop)
}

pub fn changes(before: Plan, after: Plan, today: Int) -> List<Change> {
  // No box to be mailed is added, dropped or changed in silence.
  claim every stop: Int {
    if is_stale(before, after, stop) { result.any(change => change.stop == stop) }
  }

  var found = changed_places(before, after, today, :all_food)
  (was, now) = (before.itinerary.finishes, after.itinerary.finishes)
  if was != now {
    found.push(Change { stop: none, place: "Finish", parts: [moved(was, now)] })
  }

  found
}

// Lists only the boxes that are for the helper to mail. One that's just been marked as mailed, or
// taken back, is no news to the hiker.
pub fn changes_to_mail(before: Plan, after: Plan, today: Int) -> List<Change> {
  claim every stop: Int {
    if is_stale(before, after, stop) { result.any(change => change.stop == stop) }
  }

  claim every change in result { change.stop is some(stop) and is_stale(before, after, stop) }

  changed_places(before, after, today, :boxes_to_mail)
}

type Scope = all_food | boxes_to_mail

fn changed_places(before: Plan, after: Plan, today: Int, scope: Scope) -> List<Change> {
  claim every stop: Int {
    if is_stale(before, after, stop) { result.any(change => change.stop == stop) }
  }

  claim every change in result {
    scope == :all_food or (change.stop is some(stop) and is_stale(before, after, stop))
  }

  var found = List<Change>()
  stops = places(before, after)
  for stop in stops {
    invariant every done in stops {
      if not _rest.has(done) and is_stale(before, after, done) {
        found.any(change => change.stop == done)
      }
    }

    parts = parts_at(before, after, stop, scope)
    if not parts.is_empty() { found.push(change_at(stop, parts, before, after, today)) }
  }

  found
}

fn parts_at(before: Plan, after: Plan, stop: Int, scope: Scope) -> List<Text> {
  if scope == :boxes_to_mail {
    is_mailed = before.book.parcels.has(stop) or after.book.parcels.has(stop)
    return if stop == trailhead_id or is_mailed { [] } else { box_changes(before, after, stop) }
  }

  box_changes(before, after, stop)
    + record_changes(before, after, stop)
    + top_up_changes(before, after, stop)
    + purchase_changes(before.days_to_buy(stop), after.days_to_buy(stop))
}

fn change_at(stop: Int, take parts: List<Text>, before: Plan, after: Plan, today: Int) -> Change {
  if has_left(after, stop, today) { parts.push("but you've already left") }
  is_known = after.book.trip.stops.has(stop) or after.box_for(stop) is not none
  place = if is_known { after.place_name(stop) } else { before.place_name(stop) }
  Change { stop, place, parts }
}

// The plan can ask for more food at a place that the hiker can't go back to, which they should
// know.
fn has_left(plan: Plan, stop: Int, today: Int) -> Bool {
  visit = plan.itinerary.visit_to(stop) else return false
  plan.itinerary.has_left(visit, today)
}

// Returns the places in either plan, in the order of the trail, with the deleted ones last.
fn places(before: Plan, after: Plan) -> Set<Int> {
  claim every stop: Int {
    if is_stale(before, after, stop) { result.has(stop) and stop != trailhead_id }
  }

  var ids = Set<Int>()
  ids.add(trailhead_id)
  for (id, _) in after.book.trip.route() { ids.add(id) }
  for (id, _) in before.book.trip.route() { ids.add(id) }
  prove every id, _ in after.book.trip.stops { ids.has(id) }
  prove every id, _ in before.book.trip.stops { ids.has(id) }
  prove every stop: Int {
    if is_stale(before, after, stop) { ids.has(stop) and stop != trailhead_id }
  } by {
    orders_are_for_stops(before, stop)
    orders_are_for_stops(after, stop)
  }

  ids
}

proof fn orders_are_for_stops(plan: Plan, stop: Int) {
  claim if order_for(plan, stop) is not none {
    stop != trailhead_id and plan.book.trip.stops.has(stop)
  }
}

fn box_changes(before: Plan, after: Plan, stop: Int) -> List<Text> {
  claim if stop != trailhead_id
      and not before.book.parcels.has(stop)
      and not after.book.parcels.has(stop) {
    result.is_empty() == not is_stale(before, after, stop)
  }

  was = before.box_for(stop)
    else return if after.box_for(stop) is some(box) {
      ["new box for {words.days(box.contents.days)}"]
    } else {
      []
    }

  now = after.box_for(stop) else return ["no box needed"]

  var parts = List<Text>()
  if was.is_missed() != now.is_missed() {
    parts.push(
      if now.is_missed() { "mailed box will be missed" } else { "mailed box is back in reach" }
    )
  }

  if was.contents.days != now.contents.days {
    parts.push("{was.contents.days} → {words.days(now.contents.days)}")
  } else if was.contents.food != now.contents.food {
    parts.push("different food")
  }

  if was.contents.gear != now.contents.gear { parts.push("different gear") }
  if was.to != now.to { parts.push("new label") }
  if was.status is :unsent(from) and now.status is :unsent(to) and from != to {
    parts.push("mail {moved(from, to)}")
  }

  // The label has the day of arrival, which a Sunday or a closed day can move on its own.
  if parts.is_empty()
      and now.status is :unsent(_)
      and was.visit?.arrives is some(from)
      and now.visit?.arrives is some(to)
      and from != to {
    parts.push("label's due date {moved(from, to)}")
  }

  parts
}

// A replan can't change a record, but it can leave out its stop.
fn record_changes(before: Plan, after: Plan, stop: Int) -> List<Text> {
  was_eaten = own_ration(before.rations, stop)?.source == :recorded
  is_eaten = own_ration(after.rations, stop)?.source == :recorded
  if was_eaten == is_eaten { return [] }
  if is_eaten { ["recorded purchase counts again"] } else { ["recorded purchase feeds no day"] }
}

fn top_up_changes(before: Plan, after: Plan, stop: Int) -> List<Text> {
  was_visited = before.itinerary.visit_to(stop) is not none
  is_visited = after.itinerary.visit_to(stop) is not none
  if was_visited == is_visited or after.book.topped_up_at(stop) == 0 { return [] }
  if is_visited { ["recorded top-up counts again"] } else { ["recorded top-up feeds no day"] }
}

fn purchase_changes(was: Int, now: Int) -> List<Text> {
  if was == now { return [] }
  if now == 0 { return ["nothing to buy"] }
  if was == 0 { ["buy {words.days(now)}"] } else { ["buy {was} → {words.days(now)}"] }
}

fn moved(from: Int, to: Int) -> Text { "{words.short_date(from)} → {words.short_date(to)}" }
