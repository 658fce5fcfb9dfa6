// Follows the food in the pack a day at a time, as README.md tells it, and compares that with the
// plan.
import ./rules/book { Book }
import ./rules/days { Weekday }
import ./rules/examples { axe, monday, parcel_for, recorded, small_trip, topped_up }
import ./rules/flags { flags }
import ./rules/itinerary { Itinerary, Visit }
import ./rules/plan { Plan }
import ./rules/post { collection_day, open_day }
import ./rules/rations { Source }
import ./rules/trip { Id, Stop, Supply, Tenths, Trip, trailhead_id }
import ./spare_notes { resupply_note, top_up_note }

type Days = Int where 0 <= it <= 9
type Walk = Int where 1 <= it <= 4
type Rest = Int where 0 <= it <= 3
type Timing = in_time | late | too_early

data Town {
  days_away: Walk,
  supply: Supply,
  has_shop: Bool,
  rest_days: Rest,
  closed_on: List<Weekday>,
  leaves_spare_food: Bool,
  needs_gear: Bool,
  mailed: (Days, Timing)?,
  bought: Days?,
  top_up: Days?,
}

type Towns = List<Town> where it.size <= 6

fn book_of(from_home: Days?, top_up: Days?, towns: [Town]) -> Book {
  var trip = Trip { ..small_trip(), stops: Map(), max_carry_days: 5 }, mile = 0
  for at, town in towns {
    mile += town.days_away * trip.pace
    trip.stops[at + 1] = Stop {
      name: "Town {at + 1}",
      mile: Tenths.units(mile * 10),
      supply: town.supply,
      has_shop: town.has_shop,
      rest_days: town.rest_days,
      closed_on: town.closed_on,
      leaves_spare_food: town.leaves_spare_food,
    }

    if town.needs_gear {
      trip.gear[21 + at] = axe(needed_by: Tenths.units(mile * 10), ounces: 9)
    }
  }

  trip.length = Tenths.units(mile * 10 + 300)
  var book = Book(trip)
  if from_home is some(days) { book = recorded(book, [(trailhead_id, days)]) }
  if top_up is some(days) { book = topped_up(book, [(trailhead_id, days)]) }
  for at, visit in Itinerary(trip).visits[1..] {
    town = towns[at]
    if town.bought is some(days) { book = recorded(book, [(visit.id, days)]) }
    if town.top_up is some(days) { book = topped_up(book, [(visit.id, days)]) }
    (days, timing) = town.mailed else continue
    mailed_on = visit.arrives - match timing {
      :in_time => 9
      :late => 4
      :too_early => 60
    }

    _ = book.mail(visit.id, parcel_for(trip, visit.id, days, mailed_on))
  }

  book
}

// One day's food. Places are numbered in the order of the trail.
data Meal { source: Source, place: Int, picked_up: Int }

// Returns a day of a place's box or purchase, and how many of them it has if that's sealed.
fn resupply(book: Book, visit: Visit) -> (Meal, Int?)? {
  meal = Meal {
    source: :unsent_box,
    place: visit.id,
    picked_up: open_day(visit) else visit.arrives,
  }

  if book.parcels.get(visit.id) is some(parcel) {
    picked_up = collection_day(visit, parcel.mailed_on) else return (meal, 0)
    return (Meal { ..meal, source: :mailed_box, picked_up }, parcel.contents.days)
  }

  if book.records.get(visit.id) is some(record) {
    return (Meal { ..meal, source: :recorded }, record.days)
  }

  match visit.stop.supply {
    :mail => (meal, none)
    :buy => (Meal { ..meal, source: :purchase }, none)
    :nothing => none
  }
}

fn can_eat(meal: Meal, day: Int, visits: [Visit]) -> Bool {
  is_left_behind = visits.any(
    visit => visit.id > meal.place and visit.stop.leaves_spare_food and visit.last_day() < day
  )
  meal.picked_up < day and (meal.source == :recorded_top_up or not is_left_behind)
}

// Takes the day's food out of the pack, if there's any from `last_place` or before.
fn eat(edit spare: List<Meal>, day: Int, last_place: Int, visits: [Visit]) -> Meal? {
  meal = try spare
    .filter(meal => meal.place <= last_place and can_eat(meal, day, visits))
    .min_by(meal => (meal.source == :recorded_top_up, -meal.place))
  spare.remove(try spare.find(meal))
}

// Returns what's eaten on each day. One that's left out is a top-up.
fn meals(book: Book, itinerary: Itinerary) -> Map<Int, Meal> {
  visits = itinerary.visits
  resupplies = visits.filter_map(visit => resupply(book, visit))
  var eaten = Map<Int, Meal>(), spare = List<Meal>()
  for at, (meal, held) in resupplies {
    last_day = resupplies.get(at + 1)?.0.picked_up else itinerary.finishes
    for number in 1..=(held else (last_day - meal.picked_up)) {
      if meal.picked_up + number <= last_day {
        eaten[meal.picked_up + number] = meal
      } else {
        spare.push(meal)
      }
    }
  }

  for visit in visits {
    var days = book.top_ups.get(visit.id) else 0
    if book.parcels.has(visit.id) { days += book.records.get(visit.id)?.days else 0 }
    picked_up = open_day(visit) else visit.arrives
    spare += List.filled(days, Meal { source: :recorded_top_up, place: visit.id, picked_up })
  }

  for day in itinerary.starts..=itinerary.finishes {
    if not eaten.has(day) and eat(edit spare, day, visits.size, visits) is some(meal) {
      eaten[day] = meal
    }
  }

  for (own, held) in resupplies {
    if held is not none { continue }
    days = eaten.keys().filter(day => eaten[day] == own).sorted()
    for kept in 0..days.size {
      var rest = copy spare, fed = List<Meal>()
      for day in days[kept..] {
        if eat(edit rest, day, own.place, visits) is some(meal) { fed.push(meal) }
      }

      if kept + fed.size < days.size { continue }
      for at, meal in fed { eaten[days[kept + at]] = meal }
      spare = rest
      break
    }
  }

  eaten
}

test "the plan feeds each day as the model does, and packs, warns and counts to match" (
  from_home: Days?,
  top_up: Days?,
  towns: Towns,
) {
  set_time_limit(120s)
  book = book_of(from_home, top_up, towns)
  plan = Plan(book)
  eaten = meals(book, plan.itinerary)
  var places = Map<Int, Int>()
  for day in plan.itinerary.starts..=plan.itinerary.finishes {
    ration = plan.ration_on(day) else panic("it's a trail day")
    expect ration.source == (eaten.get(day)?.source else Source.top_up)
    if eaten.get(day) is some(meal) { expect ration.pickup.id == meal.place }
    places[day] = ration.pickup.id
  }

  found = flags(plan, monday - 99)
  for visit in plan.itinerary.visits {
    to_pack = eaten.count((_, meal) => meal.source == :unsent_box and meal.place == visit.id)
    if plan.box_for(visit.id) is some(box) and not box.is_sealed() {
      expect box.contents.days == to_pack and (to_pack > 0 or not box.contents.gear.is_empty())
    } else {
      expect to_pack == 0
    }

    load = places.count((day, place) => day > visit.last_day() and place <= visit.id)
    expect plan.days_carried_from(visit) == load
    expect found
        .filter(flag => flag.stop == visit.id and flag.issue is :heavy_carry(_))
        .map(flag => flag.issue)
      == if load > 5 { [:heavy_carry(load)] } else { [] }

    is_eaten = eaten.any((_, meal) => meal.source == :recorded_top_up and meal.place == visit.id)
    expect (top_up_note(plan, visit.id)?.contains("top-up passes on") == true) == is_eaten
    expect resupply_note(plan, visit.id)?.contains(" 0 ") != true
  }
}
