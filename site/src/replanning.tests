// Replans the small trip in generated ways, and checks each plan by other means than the rules.
import json
import ./changes { changes }
import ./letter { letter }
import ./notices { Notice, explain, notices_for }
import ./pages { stale_places }
import ./put_away { sift }
import ./rules/book { Book, read_backup }
import ./rules/days { Day, Weekday, weekday }
import ./rules/examples {
  alder, axe, birch, cedar, mail, monday, recorded, replanned, small_trip, topped_up,
}
import ./rules/flags { Flag }
import ./rules/food_box { FoodBox }
import ./rules/itinerary { Itinerary, Visit, check_in }
import ./rules/plan { Plan }
import ./rules/rations { Ration }
import ./rules/sealing { parcel_of }
import ./rules/stock { stock }
import ./rules/trip { Pace, RestDays, Supply, Tenths }
import ./words

type StopId = Int where 1 <= it <= 3
type Place = Int where 0 <= it <= 3
type Few = Int where 0 <= it <= 8
type Soon = Int where -20 <= it <= 20
type Short = Int where 1 <= it <= 12

type Step =
  | pace(Pace)
  | rest(StopId, RestDays)
  | skip(StopId, Bool)
  | close(StopId, Weekday)
  | hold(StopId, Short)
  | supply(StopId, Supply)
  | shop(StopId, Bool)
  | leave_spare_food(StopId)
  | check_in(StopId, Soon)
  | mail(StopId, Soon, days: Few?)
  | delete(StopId)
  | finish_at(Short)
  | need_gear(Short)
  | record(Place, Few, gear: List<Short>)
  | erase_record(Place)
  | top_up(Place, Few)

fn after(book: Book, step: Step) -> Book {
  if step is :mail(id, day, days) {
    var mailed = copy book
    plan = Plan(book)
    if plan.box_for(id) is some(box) {
      _ = mailed.mail(id, parcel_of(plan, box, days else box.contents.days, monday + day))
    }

    return mailed
  }

  if step is :record(place, days, gear) {
    return recorded(book, [(place, days)], gear: gear.map(tens => 20 + tens))
  }

  if step is :top_up(place, days) { return topped_up(book, [(place, days)]) }
  if step is :erase_record(place) and book.records.get(place) is some(record) {
    var erased = copy book
    _ = erased.erase_record(place, record)
    return erased
  }

  replanned(book, trip => match step {
    :pace(pace) => trip.pace = pace
    :rest(id, days) => if trip.stops.has(id) { trip.stops[id].rest_days = days }
    :skip(id, is_skipped) => if trip.stops.has(id) { trip.stops[id].is_skipped = is_skipped }
    :close(id, day) => if trip.stops.has(id) { trip.stops[id].closed_on.push(day) }
    :hold(id, days) => if trip.stops.has(id) { trip.stops[id].hold_days = days }
    :supply(id, supply) => if trip.stops.has(id) { trip.stops[id].supply = supply }
    :shop(id, has_shop) => if trip.stops.has(id) { trip.stops[id].has_shop = has_shop }
    :leave_spare_food(id) => if trip.stops.has(id) { trip.stops[id].leaves_spare_food = true }
    :check_in(id, day) => check_in(edit trip, id, monday + day)
    :delete(id) => _ = trip.stops.swap_remove(id)
    :finish_at(tens) => trip.length = Tenths.units(tens * 100)
    :need_gear(tens) => trip.gear[20 + tens] = axe(needed_by: Tenths.units(tens * 100), ounces: 9)
    :mail(_, _, _) | :record(_, _, _) | :erase_record(_) | :top_up(_, _) => {}
  })
}

// Walks the hike a day at a time with a count of the food in the pack, going by what the page tells
// the hiker to pick up, and not by its rations.
fn goes_hungry(plan: Plan) -> Bool {
  var days_in_pack = 0
  for day in plan.itinerary.starts - 1..=plan.itinerary.finishes {
    if day >= plan.itinerary.starts { days_in_pack -= 1 }
    if days_in_pack < 0 { return true }
    for visit in plan.itinerary.visits {
      if visit.arrives != day { continue }
      days_in_pack += plan.days_to_buy(visit.id)
      if plan.box_for(visit.id) is some(box) and not box.is_missed() {
        days_in_pack += box.contents.days
      }

      // The start's record is its box, which has been counted.
      if visit.id != 0 { days_in_pack += plan.book.records.get(visit.id)?.days else 0 }
      days_in_pack += plan.book.top_ups.get(visit.id) else 0
    }
  }

  false
}

test "whatever is replanned, the hiker is fed, no gear goes twice, and it can all be put in words" (
  steps: List<Step>,
  today: Soon,
) {
  var book = Book(small_trip())
  for step in steps {
    before = Plan(book)
    book = after(book, step)
    plan = Plan(book)
    expect not goes_hungry(plan)
    for id, _ in book.trip.gear {
      expect plan.boxes.count(box => box.contents.gear.any(line => line.id == id)) <= 1
    }

    notices = notices_for(plan, monday + today)
    expect not letter(plan, notices, monday + today).is_blank()
    is_repacked = [0, 1, 2, 3].any(id => before.box_for(id)?.contents != plan.box_for(id)?.contents)
    if is_repacked and step is not :mail(_, _, _) | :record(_, _, _) | :erase_record(_) {
      expect not changes(before, plan, monday).is_empty()
    }

    if step is not :mail(_, _, _) {
      places = changes(before, plan, monday).map(change => change.place)
      expect stale_places(before, plan).all(place => places.has(place))
    }
  }
}

test "whatever is replanned, a record is flagged for just the days that it's short" (
  records: List<(Place, Few)>,
  steps: List<Step>,
) {
  var book = Book(small_trip())
  for (place, days) in records { book = after(book, :record(place, days, [])) }
  for step in steps { book = after(book, step) }
  plan = Plan(book)
  notices = notices_for(plan, monday)
  for place, record in book.records {
    if book.parcels.has(place) { continue }

    // With no record, the plan says how many days this place has to feed.
    var unrecorded = after(book, :erase_record(place))
    if place != 0 { unrecorded = after(unrecorded, :supply(place, :buy)) }
    needed = Plan(unrecorded).rations.filter(ration => ration.after == place).sum(it => it.days())
    fed = plan.rations.filter(ration => ration.source == :recorded and ration.pickup.id == place)
    expect fed.filter(it => not it.is_spare).sum(it => it.days()) == min(needed, record.days)
    expect fed.sum(ration => ration.days()) <= record.days
    carried_on = plan.rations.filter(it => it.after == place and it.is_spare).sum(it => it.days())
    short = needed - record.days - carried_on

    what = if place == 0 { "Box from home" } else { "Purchase" }
    titles =
      notices.filter(it => it.stop == place and it.title.ends_with(" short")).map(it => it.title)
    if short > 0 {
      expect titles == ["{what} is {words.days(short)} short"]
    } else {
      expect titles.is_empty()
    }
  }
}

// With these boxes in the mail, most replans call for a top-up.
fn partly_mailed(stops: [StopId]) -> Book {
  var book = Book(small_trip())
  for id in [alder, birch, cedar] {
    if id == alder or stops.has(id) { mail(edit book, id) }
  }

  book
}

// Returns the last day on which the hiker may still be at a place, or none if a check-in has shown
// that they're past it.
fn last_chance(plan: Plan, visit: Visit) -> Int? {
  visits = plan.itinerary.visits
  position = visits.find(visit) else panic("it's one of the plan's visits")
  if visits[position + 1..].any(later => later.stop.checked_in is not none) { return none }
  if position == 0 { plan.book.trip.starts } else { visit.arrives + visit.stop.rest_days }
}

fn can_still_shop(plan: Plan, visit: Visit, today: Int) -> Bool {
  last_chance(plan, visit) is some(day) and today <= day
}

// Returns how the flag on a stop's mailed box or record has to end.
fn advice(plan: Plan, stop: Int, today: Int) -> Text {
  var sentences = List<Text>()
  for shop in plan.itinerary.visits {
    days = plan.purchases_at(shop.id)
      .filter(ration => ration.source == :top_up and ration.after == stop)
      .sum(ration => ration.days())
    if days == 0 { continue }
    place = if shop.id == 0 { "before you start" } else { "at {shop.stop.name}" }
    sentences.push("Buy {words.days(days)} of food {place}.")
    if not can_still_shop(plan, shop, today) {
      sentences.push("That's behind you now, so check that you have it.")
    }
  }

  sentences.join(" ")
}

// Returns the stop and the words of the warning that a place has to have, if any.
fn request_to_record(plan: Plan, visit: Visit, today: Int) -> (Int, Text)? {
  if plan.book.records.has(visit.id) { return none }
  is_bought = visit.stop.supply == :buy and not plan.book.parcels.has(visit.id)
  if can_still_shop(plan, visit, today) or not (visit.id == 0 or is_bought) { return none }
  days = plan.rations
    .filter(ration => ration.pickup.id == visit.id and ration.source is :unsent_box | :purchase)
    .sum(ration => ration.days())
  if days == 0 and plan.box_for(visit.id) is none { return none }
  var what = "{words.days(days)} of food"
  if plan.box_for(visit.id) is some(box) {
    for line in box.contents.gear { what.add(", {line.name}") }
  }

  (visit.id, "The plan counts on what you took from here: {what}.")
}

test "on any day of any plan, the hiker is warned about just the places that are behind them" (
  mailed: List<StopId>,
  steps: List<Step>,
) {
  set_time_limit(120s)
  var book = partly_mailed(mailed)
  first = Plan(book)
  for step in steps { book = after(book, step) }
  plan = Plan(book)
  for today in plan.itinerary.starts - 1..=plan.itinerary.finishes {
    notices = notices_for(plan, today)
    for ration in plan.rations.filter(ration => ration.source == :top_up) {
      ending = advice(plan, ration.after, today)
      expect notices.any(notice => notice.stop == ration.after and notice.detail.ends_with(ending))
    }

    expect notices
        .filter(notice => notice.title == "Not recorded yet")
        .map(it => (it.stop, it.detail))
      == plan.itinerary.visits.filter_map(visit => request_to_record(plan, visit, today))

    for change in changes(first, plan, today) {
      visit = plan.itinerary.visits.first_where(visit => visit.stop.name == change.place)
      is_behind = visit is some(place) and not can_still_shop(plan, place, today)
      expect change.parts.has("but you've already left") == is_behind
    }
  }
}

test "a closed stop only says that nothing's picked up there if no day's food comes from it" (
  mailed: List<StopId>,
  steps: List<Step>,
  stop: StopId,
  supply: Supply,
  rest_days: RestDays,
) {
  var book = partly_mailed(mailed)
  for step in steps + [:supply(stop, supply), :shop(stop, true), :rest(stop, rest_days)] {
    book = after(book, step)
  }

  visit = Plan(book).itinerary.visit_to(stop) else return
  plan = Plan(after(book, :close(stop, weekday(visit.arrives))))
  notice = explain(plan, Flag { stop, issue: :closed }, monday)
  if plan.rations.any(ration => ration.pickup.id == stop) {
    expect not notice.detail.contains("nothing")
  }
}

// Returns all that a plan says of dates, boxes, records and each day's food.
fn outcome(plan: Plan) -> (Itinerary, List<Ration>, List<FoodBox>, Book) {
  (plan.itinerary, plan.rations, plan.boxes, replanned(plan.book, trip => trip.put_away.clear()))
}

// Each step may be followed by a press on one of the plan's flags, which is counted round them.
test "whatever is replanned and put away, just those flags go, and the plan is no different" (
  mailed: List<StopId>,
  steps: List<(Step, Few?, Bool)>,
  today: Soon,
) {
  set_time_limit(120s)
  var book = replanned(partly_mailed(mailed), trip => trip.max_carry_days = 3)
  var untouched = copy book, accepted = List<Text>()
  for (step, press, is_away) in steps {
    (book, untouched) = (after(book, step), after(untouched, step))
    all = notices_for(Plan(untouched), monday + today)
    if press is some(count) and not all.is_empty() {
      pressed = all[count % all.size]
      book.replan(trip => trip.set_put_away(pressed.words(), is_away))
      accepted.retain(text => text != place_and_words(pressed))
      if is_away and not is_always_flagged(pressed) { accepted.push(place_and_words(pressed)) }
    }

    plan = Plan(book)
    sifted = sift(plan, monday + today)
    expect sifted.shown == all.filter(notice => not accepted.has(place_and_words(notice)))
    expect sifted.away == all.filter(notice => accepted.has(place_and_words(notice)))
    expect outcome(plan) == outcome(Plan(untouched))
    expect changes(Plan(untouched), plan, monday + today).is_empty()
  }
}

fn place_and_words(notice: Notice) -> Text { "{notice.stop} / {notice.title} / {notice.detail}" }

fn is_always_flagged(notice: Notice) -> Bool {
  notice.title.starts_with("Closed on") or notice.detail.starts_with("The holding limit ends")
}

// Working out a plan isn't proved free of panics, so this tries books that no replan would make.
test "any backup that's accepted can be planned, put in words and added to" (
  saved: Book,
  today: Day,
) {
  set_time_limit(120s)
  var book = read_backup(json.encode(saved)) else panic("every book can be backed up")
  expect book.trip == saved.trip and book.parcels == saved.parcels
  expect book.records == saved.records and book.top_ups == saved.top_ups
  plan = Plan(book)
  expect not goes_hungry(plan)
  expect not letter(plan, notices_for(plan, today), today).is_blank()
  expect stock(plan).size == book.trip.pantry.size
  expect changes(plan, plan, today).is_empty()
  expect book.new_id() < book.new_id()
}
