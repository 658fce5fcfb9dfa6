// What the tests share: three hikes whose dates are easy to work out by hand, which are small_trip,
// town_trip and long_book, and the ways to mail, record and replan them.
import ./book { Book }
import ./contents { pack }
import ./pantry { Food, Gear, Menu, Ounces }
import ./plan { Plan }
import ./post { Parcel, destination_of }
import ./rations { Ration }
import ./sealing { parcel_of, record_of }
import ./trip { Id, Miles, Stop, Trip, trailhead_id }

// March 1, 2027.
pub const monday = 20_878

pub const alder = 1
pub const birch = 2
pub const cedar = 3

pub const oats = 11
pub const wrap = 12
pub const chili = 13
pub const ramen = 14
pub const bar = 15

// A day has 2,500 calories with chili, and 2,300 with ramen.
fn small_pantry() -> Map<Id, Food> {
  var pantry = Map<Id, Food>()
  pantry[oats] = Food { name: "Oats", meal: :breakfast, calories: 500, ounces: 4, bought: 20 }
  pantry[wrap] = Food { name: "Wrap", meal: :lunch, calories: 600, ounces: 5, bought: 4 }
  pantry[chili] = Food { name: "Chili", meal: :dinner, calories: 900, ounces: 6.5 }
  pantry[ramen] = Food { name: "Ramen", meal: :dinner, calories: 700, ounces: 5 }
  pantry[bar] = Food { name: "Bar", meal: :snack, calories: 250, ounces: 2 }
  pantry
}

pub const axe_id = 21

pub fn axe(needed_by: Miles, ounces: Ounces = 12) -> Gear {
  Gear { name: "Ice axe", ounces, needed_by }
}

// At 10 miles a day from Monday, the hiker reaches Alder on Wednesday (+2), Birch on Friday (+4)
// and Cedar on Tuesday (+8), and finishes on Thursday (+10).
pub fn small_trip() -> Trip {
  var stops = Map<Id, Stop>()
  stops[cedar] = Stop { name: "Cedar", mile: 90, address: "3 Cedar St", hold_days: 5 }
  stops[alder] = Stop { name: "Alder", mile: 30, address: "1 Alder St", has_shop: true }
  stops[birch] = Stop {
    name: "Birch",
    mile: 50,
    address: "2 Birch St",
    closed_on: [:saturday, :sunday],
  }

  Trip {
    name: "Small Trail",
    starts: monday,
    length: 110,
    pace: 10,
    stops,
    menu: Menu { calories: 2_300, snacks: 2 },
    pantry: small_pantry(),
  }
}

// At 15 miles a day from Sunday, February 28, the hiker reaches Alder on March 2, Birch on the 4th
// and Cedar on the 11th, and buys food at each. They finish on the 15th.
pub fn town_trip() -> Trip {
  var stops = Map<Id, Stop>()
  town = Stop { name: "", mile: 0, supply: :buy, has_shop: true, address: "General Delivery" }
  stops[alder] = Stop { ..town, name: "Alder", mile: 45 }
  stops[birch] = Stop { ..town, name: "Birch", mile: 75 }
  stops[cedar] = Stop { ..town, name: "Cedar", mile: 180 }
  Trip { ..small_trip(), starts: monday - 1, length: 240, pace: 15, stops }
}

// At 15 miles a day from Monday, the hiker reaches Alder on March 4, Birch on the 10th and Cedar on
// the 14th, and finishes on the 20th. Only Alder sells food. The box from home is recorded with
// 4 days, and these boxes were mailed on February 20, with so many days.
pub fn long_book(mailed: List<(Id, Int)> = [(alder, 6), (birch, 4)]) -> Book {
  var stops = Map<Id, Stop>()
  town = Stop { name: "", mile: 0, address: "General Delivery" }
  stops[alder] = Stop { ..town, name: "Alder", mile: 60, has_shop: true }
  stops[birch] = Stop { ..town, name: "Birch", mile: 150 }
  stops[cedar] = Stop { ..town, name: "Cedar", mile: 210 }
  trip = Trip { ..small_trip(), length: 300, pace: 15, stops }

  var book = recorded(Book(trip), [(trailhead_id, 4)])
  for (id, days) in mailed { _ = book.mail(id, parcel_for(trip, id, days, monday - 9)) }
  book
}

// Returns a box of so many days, with no gear, whatever the plan has for its stop.
pub fn parcel_for(trip: Trip, stop: Id, days: Int, mailed_on: Int) -> Parcel {
  Parcel {
    to: destination_of(trip, trip.stops[stop]),
    mailed_on,
    contents: pack(trip, stop, days, []),
  }
}

// Mails a stop's box as it stands, on the date that the plan gives.
pub fn mail(edit book: Book, stop: Id) {
  plan = Plan(book)
  box = plan.box_for(stop) else panic("this stop has no box")
  :unsent(day) = box.status else panic("this box isn't waiting to be mailed")
  _ = book.mail(stop, parcel_of(plan, box, box.contents.days, day))
}

// Returns the book with a record of so many days at each of these places.
pub fn recorded(book: Book, records: [(Int, Int)], gear: List<Id> = []) -> Book {
  var after = copy book
  for (place, days) in records {
    _ = after.record(place, record_of(Plan(book), place, days, gear))
  }

  after
}

// Returns the book with a recorded top-up of so many days at each of these places.
pub fn topped_up(book: Book, top_ups: [(Int, Int)]) -> Book {
  var after = copy book
  for (place, days) in top_ups { _ = after.record_top_up(place, days) }
  after
}

pub fn replanned(book: Book, change: fn(edit Trip)) -> Book {
  var trip = copy book.trip, after = copy book
  change(edit trip)
  after.replan(replaced => replaced = copy trip)
  after
}

// The days are counted from 1 for the hike's first, and both ends are included.
pub fn spans(rations: [Ration], trip: Trip) -> List<Text> {
  rations.map(
    ration => "{ration.from - trip.starts + 1}-{ration.until - trip.starts} {ration.source.name} {ration.pickup.stop.name}"
  )
}
