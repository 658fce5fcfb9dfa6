// What's in a box, and how an unsent one is packed.
import ./pantry { Calories, Gear, Meal, Ounces }
import ./trip { Id, Tenths, Trip, max_extra_servings }

const max_recorded_days = 999

// A line has its own copy of the food's details, so that a mailed box outlasts changes to the
// pantry.
pub data FoodLine {
  key id: Id,
  name: Text,
  meal: Meal,
  calories: Calories,
  ounces: Ounces,
  servings: Count,
}

pub data GearLine { key id: Id, name: Text, ounces: Ounces }

// `days` is how many days the food was packed for.
pub data Contents { days: Count, food: List<FoodLine>, gear: List<GearLine> }

// The limit is far beyond any hike's, and keeps a damaged backup from overflowing a total.
pub type Count = Int where 0 <= it <= 100_000_000

pub type RecordedDays = Int where 0 <= it <= max_recorded_days, "Enter from 0 to 999 days."

// What the hiker says they took from a place. A purchase is only counted in days, so has no lines.
pub type Record = Contents where it.days <= max_recorded_days

pub fn Contents.calories(self) -> Int { @food.sum(line => line.servings * line.calories) }

pub fn Contents.ounces(self) -> Tenths {
  Tenths.units(
    @food.sum(line => line.servings * line.ounces.units) + @gear.sum(line => line.ounces.units)
  )
}

pub fn Contents.servings_of(self, food: Int) -> Int {
  @food.first_where(line => line.id == food)?.servings else 0
}

pub fn Contents.lists(self, id: Id) -> Bool {
  @food.any(line => line.id == id) or @gear.any(line => line.id == id)
}

// Packs the daily menu for this many days, along with the hiker's own changes to this stop's box.
pub fn pack(trip: Trip, stop: Int, days: Count, gear: [(Id, Gear)]) -> Contents {
  claim result.days == days and result.food == pack_food(trip, stop, days)
  claim every line in result.gear { gear.any(entry => entry.0 == line.id) }
  claim every entry in gear { result.gear.any(line => line.id == entry.0) }

  Contents {
    days,
    food: pack_food(trip, stop, days),
    gear: gear.map(((id, item)) => GearLine { id, name: item.name, ounces: item.ounces }),
  }
}

pub fn pack_food(trip: Trip, stop: Int, days: Count) -> List<FoodLine> {
  var food = List<FoodLine>()
  for meal in Meal.all {
    food.extend(pack_meal(trip, stop, meal, days * trip.menu.servings(meal)))
  }

  food
}

// Adds servings to a box as it stands, or takes them out. That's kept as a difference from the
// daily menu, so that the box still grows and shrinks with its days.
pub fn change_servings(edit trip: Trip, stop: Int, days: Count, food: Id, by: Int) {
  wanted = max(0, pack(trip, stop, days, []).servings_of(food) + by)
  trip.extras.swap_remove((stop, food))
  extra = wanted - pack(trip, stop, days, []).servings_of(food)
  if extra != 0 {
    trip.extras[(stop, food)] = extra.clamp(-max_extra_servings, max_extra_servings)
  }
}

// A meal's foods take turns. Each box begins with a different one, so that the odd servings vary.
// A food that gets no turn still has a line, so that the hiker can add some.
fn pack_meal(trip: Trip, stop: Int, meal: Meal, total: Int) -> List<FoodLine> {
  choices = trip.pantry.map((id, food) => (id, food)).filter(((_, food)) => food.meal == meal)
  var lines = List<FoodLine>()
  for at, (id, food) in choices {
    turn = (at - stop).floor_mod(choices.size)
    share = total / choices.size + (if turn < total % choices.size { 1 } else { 0 })
    servings = max(0, share + (trip.extras.get((stop, id)) else 0))
    lines.push(FoodLine {
      id,
      name: food.name,
      meal,
      calories: food.calories,
      ounces: food.ounces,
      servings,
    })
  }

  lines
}
