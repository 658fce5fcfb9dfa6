// How much of each food the boxes take, against how much has been bought.
import fields
import ./pantry { Meal }
import ./plan { Plan }
import ./trip { Id, Tenths, Trip }

// `gone` counts the mailed boxes, and the box from home once it's recorded. `to_pack` has the rest.
pub data Stock {
  id: Id,
  name: Text,
  meal: Meal,
  calories: Int,
  ounces: Tenths,
  bought: Int,
  gone: Int,
  to_pack: Int,
  to_buy: Int,
}

pub Stock is fields.Fields

pub fn stock(plan: Plan) -> List<Stock> {
  plan.book.trip.pantry.map((id, food) => {
    needed = plan.boxes.sum(box => box.contents.servings_of(id))
    gone = plan.boxes.sum(box => if box.is_sealed() { box.contents.servings_of(id) } else { 0 })
    to_pack = needed - gone

    // What's gone must have been bought, even if nobody wrote that down.
    on_shelf = max(0, food.bought - gone)
    Stock {
      id,
      name: food.name,
      meal: food.meal,
      calories: food.calories,
      ounces: food.ounces,
      bought: food.bought,
      gone,
      to_pack,
      to_buy: max(0, to_pack - on_shelf),
    }
  })
}

// Returns the calories in the daily menu, on average over the turns that its foods take.
pub fn average_calories(trip: Trip) -> Int {
  Meal.all.sum(meal => {
    foods = trip.pantry.values().filter(food => food.meal == meal)
    if foods.is_empty() {
      0
    } else {
      foods.sum(food => food.calories) * trip.menu.servings(meal) / foods.size
    }
  })
}
