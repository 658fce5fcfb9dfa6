// Finds what's wrong with a plan. The terms in its claims are defined in specs/flags.stet.
import ./days { weekday }
import ./food_box { FoodBox }
import ./gear { carrier, holds }
import ./itinerary { Visit }
import ./pantry { Gear }
import ./plan { Plan }
import ./post {
  Parcel, can_collect, can_send_on, collection_day, delivery_day, destination_of,
  first_working_post, last_held_day, open_day, pickup_day,
}
import ./rations { Ration, days_eaten, is_taken_on_trust, own_days }
import ./trip { Id }

part specs/flags, proofs/flags

// Why the hiker won't get a box that's been mailed.
pub type Miss = off_route | past_hold | not_there_yet | never_open

// The hiker would have to wait for an overdue box, so their earlier food has to last `more_days`.
// `later_post` is the day to mail it, if the next post wouldn't work.
pub data Delay { collected_on: Int, more_days: Int, later_post: Int? = none }

pub type Issue =
  | closed
  | missed(Miss)
  | runs_short(days: Int)
  | not_recorded(days: Int)
  | heavy_carry(days: Int)
  | address_changed
  | check_in_too_early
  | low_calories(a_day: Int)
  | no_address
  | overdue(due: Int, delay: Delay?)
  | too_late_to_mail
  | gear_late(gear: Id)

pub data Flag { stop: Int, issue: Issue }

pub fn flags(plan: Plan, today: Int) -> List<Flag> {
  // An arrival on a closed day is always flagged, and so is one after the holding limit.
  claim every visit in plan.itinerary.visits {
    if visit.stop.closed_on.has(weekday(visit.arrives)) {
      result.has(Flag { stop: visit.id, issue: :closed })
    }
  }

  claim every visit in plan.itinerary.visits {
    if plan.book.parcels.get(visit.id) is some(parcel)
        and visit.arrives > parcel.mailed_on + visit.stop.transit_days + visit.stop.hold_days {
      result.has(Flag { stop: visit.id, issue: :missed(:past_hold) })
    }
  }

  // A mailed box is never lost in silence: either there's a day to collect it on, or it's flagged.
  claim every id, parcel in plan.book.parcels {
    plan.itinerary.visits.any(visit => visit.id == id and is_collected(visit, parcel))
      or result.any(flag => flag.stop == id and flag.issue is :missed(_))
  }

  // A box is flagged if it has too few calories for the days that it feeds, or too few days.
  claim every box in plan.boxes { has_food_flags(plan, box, result) }

  // So each top-up has a flag to explain it.
  claim every ration in plan.rations {
    if ration.source == :top_up { explains_top_up(result, ration.after) }
  }

  // Food that follows the plan is flagged once it's too late for the hiker to take more.
  claim every ration in plan.rations { asks_for_record(plan, ration, today, result) }

  claim every box in plan.boxes { asks_for_home_record(plan, box, today, result) }

  // A place has a heavy carry if it's left with too many days, unless it's behind the hiker.
  claim every visit in plan.itinerary.visits { warns_of_load(plan, visit, today, result) }

  // Each piece of gear is in a box that the hiker gets by its mile, or else it's flagged.
  claim every id, item in plan.book.trip.gear {
    plan.boxes.any(box => brings(box, id, item, today))
      or result.any(flag => flag.issue == :gear_late(id))
  }

  claim every flag in result { is_founded(plan, flag) }
  claim every flag in result { not is_wrongly_too_late(plan, flag, today) }

  found = arrival_flags(plan)
    + off_route_flags(plan)
    + record_flags(plan, today)
    + purchase_flags(plan)
    + packing_flags(plan, today)
    + carry_flags(plan, today)
  proof parts_add_up(plan, today, found)
  found
}

fn arrival_flags(plan: Plan) -> List<Flag> {
  claim every visit in plan.itinerary.visits { has_arrival_flags(plan, visit, result) }
  claim every flag in result { is_founded(plan, flag) and flag.issue != :too_late_to_mail }

  plan.itinerary.visits.flat_map(visit => visit_flags(plan, visit))
}

fn visit_flags(plan: Plan, visit: Visit) -> List<Flag> {
  proved require plan.itinerary.visits.has(visit)
  claim has_arrival_flags(plan, visit, result)

  // Neither alarm is ever false.
  claim result.has(Flag { stop: visit.id, issue: :closed }) == not visit.stop.is_open(visit.arrives)
  claim result.any(flag => flag.stop == visit.id and flag.issue is :missed(_))
    == (plan.book.parcels.get(visit.id) is some(parcel) and not is_collected(visit, parcel))
  claim every flag in result { is_founded(plan, flag) and flag.issue != :too_late_to_mail }

  var found = List<Flag>()
  if not visit.stop.is_open(visit.arrives) { found.push(Flag { stop: visit.id, issue: :closed }) }
  if plan.book.parcels.get(visit.id) is some(parcel)
      and why_missed(visit, parcel.mailed_on) is some(miss) {
    found.push(Flag { stop: visit.id, issue: :missed(miss) })
  }

  if visit.stop.checked_in is some(day) and day != visit.arrives {
    found.push(Flag { stop: visit.id, issue: :check_in_too_early })
  }

  found
}

// Returns none if the hiker will get the box.
pub fn why_missed(visit: Visit, mailed_on: Int) -> Miss? {
  if collection_day(visit, mailed_on) is not none { return none }
  if visit.arrives > last_held_day(visit.stop, mailed_on) { return Miss.past_hold }
  opens = open_day(visit) else return Miss.never_open
  if opens < delivery_day(visit.stop, mailed_on) { Miss.not_there_yet } else { Miss.past_hold }
}

fn off_route_flags(plan: Plan) -> List<Flag> {
  claim every flag in result { is_founded(plan, flag) and flag.issue is :missed(_) }
  claim every id, _ in plan.book.parcels {
    plan.itinerary.visits.any(visit => visit.id == id)
      or result.has(Flag { stop: id, issue: :missed(:off_route) })
  }

  var found = List<Flag>()
  for id, _ in plan.book.parcels {
    if not plan.itinerary.visits.any(visit => visit.id == id) {
      found.push(Flag { stop: id, issue: :missed(:off_route) })
    }
  }

  found
}

fn record_flags(plan: Plan, today: Int) -> List<Flag> {
  claim every flag in result { is_founded(plan, flag) and flag.issue is :not_recorded(_) }
  claim every ration in plan.rations { asks_for_record(plan, ration, today, result) }
  claim every box in plan.boxes { asks_for_home_record(plan, box, today, result) }

  var found = List<Flag>()
  for at, visit in plan.itinerary.visits {
    invariant every earlier in plan.itinerary.visits[..at] {
      if is_counted_on(plan, earlier.id) and plan.itinerary.is_behind(earlier, today) {
        found.any(flag => flag.stop == earlier.id and flag.issue is :not_recorded(_))
      }
    }

    if is_counted_on(plan, visit.id) and plan.itinerary.has_left(visit, today) {
      found.push(Flag { stop: visit.id, issue: :not_recorded(own_days(plan.rations, visit.id)) })
    }
  }

  found
}

// The box from home may have no days, and still have gear.
fn is_counted_on(plan: Plan, place: Int) -> Bool {
  claim every ration in plan.rations {
    if is_taken_on_trust(ration) and ration.pickup.id == place { result }
  }

  claim every box in plan.boxes {
    if box.status == :carried and box.id == place { result }
  }

  plan.boxes.any(box => box.id == place and box.status == :carried)
    or plan.rations.any(ration => ration.source == :purchase and ration.pickup.id == place)
}

// A top-up that follows no box follows a recorded purchase.
fn purchase_flags(plan: Plan) -> List<Flag> {
  claim every flag in result { is_founded(plan, flag) and flag.issue is :runs_short(_) }
  claim every visit in plan.itinerary.visits { has_purchase_flag(plan, visit.id, result) }

  var found = List<Flag>()
  for visit in plan.itinerary.visits {
    days_short = plan.days_short(visit.id)
    if days_short > 0 and plan.box_for(visit.id) is none {
      found.push(Flag { stop: visit.id, issue: :runs_short(days_short) })
    }
  }

  found
}

fn carry_flags(plan: Plan, today: Int) -> List<Flag> {
  claim every flag in result { is_founded(plan, flag) and flag.issue is :heavy_carry(_) }
  claim every visit in plan.itinerary.visits { warns_of_load(plan, visit, today, result) }

  var found = List<Flag>()
  for visit in plan.itinerary.visits {
    days = plan.days_carried_from(visit)
    if days > plan.book.trip.max_carry_days and not plan.itinerary.has_left(visit, today) {
      found.push(Flag { stop: visit.id, issue: :heavy_carry(days) })
    }
  }

  found
}

fn packing_flags(plan: Plan, today: Int) -> List<Flag> {
  claim every flag in result {
    is_founded(plan, flag) and not is_wrongly_too_late(plan, flag, today)
  }

  claim every box in plan.boxes { has_food_flags(plan, box, result) }
  claim every id, item in plan.book.trip.gear {
    plan.boxes.any(box => brings(box, id, item, today))
      or result.any(flag => flag.issue == :gear_late(id))
  }

  found = plan.boxes.flat_map(box => box_flags(plan, box, today))
  found + plan.book.trip.gear.keys().filter_map(id => gear_flag(plan, id, today))
}

fn box_flags(plan: Plan, box: FoodBox, today: Int) -> List<Flag> {
  proved require plan.boxes.has(box)
  claim has_food_flags(plan, box, result)
  claim every flag in result {
    is_founded(plan, flag) and not is_wrongly_too_late(plan, flag, today)
  }

  box_issues(plan, box, today).map(issue => Flag { stop: box.id, issue })
}

fn box_issues(plan: Plan, box: FoodBox, today: Int) -> List<Issue> {
  proved require plan.boxes.has(box)
  claim result.any(issue => issue is :low_calories(_)) or not is_too_light(plan, box)
  claim result.any(issue => issue is :runs_short(_)) == runs_short(plan, box)
  claim every issue in result { issue is not :closed | :missed(_) | :gear_late(_) }
  claim if result.has(:too_late_to_mail) { misses_every_post(plan, box.id, today) }

  visit = box.visit else return []
  if box.is_missed() { return [] }

  var issues = List<Issue>()
  days_short = plan.days_short(box.id)
  prove (days_short > 0) == runs_short(plan, box)
  if days_short > 0 { issues.push(:runs_short(days_short)) }
  calories = plan.daily_calories(box)
  proof too_light_is_seen(plan, box)

  // A box of no days feeds none, so it has no calories to be short of.
  if calories < plan.book.trip.menu.calories and plan.days_fed_by(box) > 0 {
    issues.push(:low_calories(calories))
  }

  if box.to != destination_of(plan.book.trip, visit.stop) { issues.push(:address_changed) }
  if box.status is :unsent(mail_on) {
    if box.to.address.is_blank() { issues.push(:no_address) }
    if mail_on < today { issues.push(lateness(visit, mail_on, today)) }
  }

  issues
}

// The earlier food is already planned to last until the stop opens, so a wait counts from then.
fn lateness(visit: Visit, mail_on: Int, today: Int) -> Issue {
  claim result is :overdue(_, _) | :too_late_to_mail
  claim if result == :too_late_to_mail { not can_still_send(visit, today) }

  planned = pickup_day(visit)
  if delivery_day(visit.stop, next_post(today)) <= planned { return :overdue(mail_on, none) }
  sent = first_working_post(visit, today) else return :too_late_to_mail
  day = collection_day(visit, sent) else panic("a box that goes by that post is collected")
  later_post: Int? = if sent == next_post(today) { none } else { sent }
  :overdue(mail_on, Delay { collected_on: day, more_days: day - planned, later_post })
}

// No mail goes on a Sunday.
fn next_post(today: Int) -> Int {
  if weekday(today) == :sunday { today + 1 } else { today }
}

// An unsent box is taken to go on its date, or by the first post that works if that has passed.
fn will_be_collected(box: FoodBox, visit: Visit, today: Int) -> Bool {
  :unsent(mail_on) = box.status else return not box.is_missed()
  first_working_post(visit, max(mail_on, today)) is not none
}

// Gear is late if it has no box, or if its box won't be collected or comes after it's needed. The
// flag goes on that box's stop, or else on the last stop before the gear is needed.
pub fn gear_flag(plan: Plan, id: Id, today: Int) -> Flag? {
  require plan.book.trip.gear.has(id)
  claim if result is some(flag) {
    flag.issue == :gear_late(id) and is_founded(plan, flag)
  } else {
    plan.boxes.any(box => brings(box, id, plan.book.trip.gear[id], today))
  }

  // Gear counts as coming while its box can still be mailed so that it's collected in time.
  claim every box in plan.boxes {
    if box.status is :unsent(_) and brings(box, id, plan.book.trip.gear[id], today) {
      result is none
    }
  }

  item = plan.book.trip.gear[id]
  stop = carrier(plan.book, plan.itinerary, id, item) else {
    last = try plan.itinerary.visits.last_where(visit => visit.stop.mile <= item.needed_by)
    return Flag { stop: last.id, issue: :gear_late(id) }
  }

  box = try plan.box_for(stop)
  is_in_time = box.visit is some(visit)
    and will_be_collected(box, visit, today)
    and visit.stop.mile <= item.needed_by
  if is_in_time { none } else { Flag { stop, issue: :gear_late(id) } }
}
