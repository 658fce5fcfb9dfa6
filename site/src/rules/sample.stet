// A made-up hike for the first visit. It's always in its second week, with some boxes in the mail.
import ./book { Book }
import ./days { Day, weekday }
import ./pantry { Food, Gear, Menu }
import ./plan { Plan }
import ./sealing { parcel_of }
import ./trip { Id, Stop, Trip, trailhead_id }

pub const sample_name = "Cinder Crest Trail"

const stops: List<Stop> = [
  Stop {
    name: "Dry Fork",
    mile: 58.5,
    terrain: :gentle,
    has_shop: true,
    address: "General Delivery\nDry Fork Post Office",
    closed_on: [:saturday, :sunday],
    transit_days: 3,
  },
  Stop {
    name: "Juniper Wells",
    mile: 131.2,
    address: "c/o Wells Mercantile\n12 Depot Road, Juniper Wells",
    has_shop: true,
    hold_days: 21,
    rest_days: 1,
  },
  Stop {
    name: "Tin Cup Ranch",
    mile: 204,
    address: "c/o Tin Cup Ranch\nStar Route 4",
    closed_on: [:tuesday],
    hold_days: 7,
    transit_days: 9,
  },
  Stop {
    name: "Ocotillo",
    mile: 262.8,
    terrain: :gentle,
    address: "General Delivery\nOcotillo Post Office",
    has_shop: true,
    closed_on: [:sunday],
    hold_days: 15,
    transit_days: 10,
  },
  Stop { name: "Marlow", mile: 340.5, terrain: :steep, supply: :buy, has_shop: true, rest_days: 1 },
  Stop {
    name: "Obsidian Lodge",
    mile: 412,
    terrain: :steep,
    address: "c/o Obsidian Lodge\n1 Lodge Road",
    has_shop: true,
    hold_days: 14,
    transit_days: 7,
  },
  Stop {
    name: "Kettle Pass",
    mile: 474.6,
    terrain: :snow,
    address: "General Delivery\nKettle Pass Post Office",
    closed_on: [:saturday, :sunday],
  },
  Stop {
    name: "Lake Ansel",
    mile: 548.3,
    terrain: :steep,
    address: "c/o Ansel Boat Dock\nShore Road",
    has_shop: true,
    closed_on: [:monday],
    hold_days: 10,
    rest_days: 1,
  },
  Stop {
    name: "Sawyer's Bar",
    mile: 637,
    address: "General Delivery\nSawyer's Bar Post Office",
    has_shop: true,
    closed_on: [:sunday],
  },
]

const foods: List<Food> = [
  Food { name: "Oats with pecans", meal: :breakfast, calories: 560, ounces: 4.4, bought: 24 },
  Food { name: "Granola and milk", meal: :breakfast, calories: 600, ounces: 4.6, bought: 18 },
  Food { name: "Peanut butter wraps", meal: :lunch, calories: 680, ounces: 5.2, bought: 24 },
  Food { name: "Tuna and crackers", meal: :lunch, calories: 590, ounces: 5.8, bought: 16 },
  Food { name: "Chili mac", meal: :dinner, calories: 860, ounces: 6.8, bought: 18 },
  Food { name: "Coconut curry", meal: :dinner, calories: 820, ounces: 6.2, bought: 12 },
  Food { name: "Pesto couscous", meal: :dinner, calories: 780, ounces: 5.9, bought: 10 },
  Food { name: "Trail mix", meal: :snack, calories: 340, ounces: 2.3, bought: 72 },
  Food { name: "Chocolate bar", meal: :snack, calories: 280, ounces: 1.9, bought: 48 },
  Food { name: "Corn chips", meal: :snack, calories: 320, ounces: 2, bought: 40 },
]

const gear: List<Gear> = [
  Gear { name: "Ice axe", ounces: 11.5, needed_by: 420 },
  Gear { name: "Microspikes", ounces: 12, needed_by: 420 },
  Gear { name: "New shoes", ounces: 22, needed_by: 480 },
  Gear { name: "Bug net", ounces: 1, needed_by: 560 },
  Gear { name: "Second map set", ounces: 3, needed_by: 265 },
]

pub fn sample_book(today: Day) -> Book {
  var book = Book(sample_trip(starts: today - Int(weekday(today)) - 7))
  plan = Plan(book)
  for box in plan.boxes {
    if box.status is :unsent(day) and day < today {
      _ = book.mail(box.id, parcel_of(plan, box, box.contents.days, day))
    }

    if box.status == :carried { _ = book.record(trailhead_id, copy box.contents) }
  }

  book
}

fn sample_trip(starts: Day) -> Trip {
  var trip = Trip {
    name: sample_name,
    hiker: "Robin Hale",
    helper: "Sam",
    trailhead: "Mesa Gate",
    starts,
    finish: "Cape Aurora",
    length: 712,
    pace: 17,
    menu: Menu { calories: 3_200 },
    stops: numbered(stops, first: 1),
    pantry: numbered(foods, first: 101),
    gear: numbered(gear, first: 201),
  }

  trip.stops[1].checked_in = starts + 2
  trip
}

fn numbered<T: Copy + Owned>(items: [T], first: Id) -> Map<Id, T> {
  var by_id = Map<Id, T>()
  for at, item in items { by_id[first + at] = item }
  by_id
}
