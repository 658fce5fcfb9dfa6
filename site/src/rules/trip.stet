// All that a hiker can replan. Boxes that have been mailed are kept apart from it, in book.stet.
import ./days { Day, Weekday, weekday }
import ./pantry { Food, Gear, Menu }

pub const min_pace = 5
pub const max_pace = 40
pub const max_rest_days = 14
pub const max_extra_servings = 999

// The trailhead isn't one of the trip's stops, and has an id that none of them can have.
pub const trailhead_id = 0

pub type Id = Int where it >= 1
pub type Tenths = Decimal(1)
pub type Miles = Tenths where 0 <= it <= 5_000, "Enter a mile from 0 to 5,000."
pub type Pace = Int where min_pace <= it <= max_pace
pub type RestDays = Int where 0 <= it <= max_rest_days
pub type ExtraServings = Int where -max_extra_servings <= it <= max_extra_servings
pub type HoldDays = Int where 1 <= it <= 365, "Enter from 1 to 365 days."
pub type TransitDays = Int where 1 <= it <= 60, "Enter from 1 to 60 days."
pub type MarginDays = Int where 0 <= it <= 30, "Enter from 0 to 30 days."
pub type CarryDays = Int where 1 <= it <= 60, "Enter from 1 to 60 days."

// `effort` is how long a mile takes, as a percentage of the usual time.
pub table Terrain | label: Str | effort: Int {
  gentle          | "Gentle"   | 85
  rolling         | "Rolling"  | 100
  steep           | "Steep"    | 125
  snow            | "Snow"     | 160
}

pub table Supply | label: Str {
  mail           | "Mail a box"
  buy            | "Buy food here"
  nothing        | "No resupply"
}

// `terrain` is that of the trail which leads here from the stop before.
pub data Stop {
  name: Text,
  mile: Miles,
  terrain: Terrain = :rolling,
  supply: Supply = :mail,
  has_shop: Bool = false,
  address: Text = "",
  closed_on: List<Weekday> = [],
  hold_days: HoldDays = 30,
  transit_days: TransitDays = 5,
  rest_days: RestDays = 0,
  is_skipped: Bool = false,
  checked_in: Day? = none,
  leaves_spare_food: Bool = false,
}

pub fn Stop.is_open(self, day: Int) -> Bool { not @closed_on.has(weekday(day)) }

pub fn Stop.sells_food(self) -> Bool { @has_shop or @supply == :buy }

// A flag that's put away is known by its place and its exact words.
pub data FlagWords { stop: Int, title: Text, detail: Text }

// `margin_days` is how long before the hiker a box should reach its stop.
pub data Trip {
  name: Text,
  hiker: Text = "",
  helper: Text = "",
  trailhead: Text = "Trailhead",
  starts: Day,
  finish: Text = "Finish",
  length: Miles,
  last_terrain: Terrain = :rolling,
  pace: Pace = 16,
  margin_days: MarginDays = 4,
  max_carry_days: CarryDays = 10,
  stops: Map<Id, Stop> = Map(),
  menu: Menu = Menu {},
  pantry: Map<Id, Food> = Map(),
  gear: Map<Id, Gear> = Map(),
  // The servings that the hiker has added to a box or taken out of it, by its stop and the food.
  extras: Map<(Int, Id), ExtraServings> = Map(),
  // These are kept even while the plan has no such flag, since it may come back.
  put_away: Set<FlagWords> = Set(),
}

// A hike that's been cut short leaves out the stops past its new finish.
pub fn Trip.calls_at(self, stop: Stop) -> Bool { not stop.is_skipped and stop.mile < @length }

// Returns every stop, even those that are skipped, in the order that the trail passes them.
pub fn Trip.route(self) -> List<(Id, Stop)> {
  claim every entry in result { @stops.get(entry.0) == entry.1 }
  claim every id, stop in @stops { result.has((id, stop)) }
  claim every later in 0..result.size {
    every earlier in 0..later {
      result[earlier].0 != result[later].0 and result[earlier].1.mile <= result[later].1.mile
    }
  }

  @stops.map((id, stop) => (id, stop)).sorted_by(entry => entry.1.mile.units)
}

pub data TerrainChange { from: Miles, to: Miles, was: Terrain, becomes: Terrain }

// A deleted stop's stretch takes the terrain of the next one. Returns none if that changes no mile
// of the hike.
pub fn Trip.terrain_change_without(self, id: Id) -> TerrainChange? {
  route = @route()
  at = try route.find_where(entry => entry.0 == id)
  stop = route[at].1
  change = TerrainChange {
    from: if at == 0 { 0 } else { route[at - 1].1.mile },
    to: min(stop.mile, @length),
    was: stop.terrain,
    becomes: route.get(at + 1)?.1.terrain else @last_terrain,
  }

  if change.from < change.to and change.was != change.becomes { change } else { none }
}

pub fn Trip.set_put_away(edit self, flag: FlagWords, is_away: Bool) {
  // It's just that one flag, and nothing else about the trip changes.
  claim @put_away.has(flag) == is_away
  claim every other: FlagWords {
    other == flag or @put_away.has(other) == (old @put_away).has(other)
  }

  claim identical(self, Trip { ..old self, put_away: @put_away })

  if is_away { @put_away.add(flag) } else { @put_away.swap_remove(flag) }
}

// Takes another trip's menu and foods, none of which have been bought for this one yet.
pub fn Trip.borrow_pantry(edit self, other: Trip) {
  @menu = other.menu
  for id, food in other.pantry { @pantry[id] = Food { ..food, bought: 0 } }
}
