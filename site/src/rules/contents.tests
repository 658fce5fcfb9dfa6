import ./examples { alder, bar, birch, chili, oats, small_trip }
import ./pantry { Food }

fn servings(contents: Contents) -> List<Text> {
  contents.food.map(line => "{line.servings} {line.name}")
}

test "a box has the daily menu for each of its days" {
  contents = pack(small_trip(), birch, 3, [(9, Gear { name: "Map", ounces: 1.5, needed_by: 60 })])
  expect servings(contents) == ["3 Oats", "3 Wrap", "2 Chili", "1 Ramen", "6 Bar"]
  expect contents.calories() == 3 * 500 + 3 * 600 + 2 * 900 + 700 + 6 * 250
  expect contents.ounces() == 58.5
}

test "the odd dinner differs from box to box" {
  expect servings(pack(small_trip(), alder, 3, []))
    == ["3 Oats", "3 Wrap", "1 Chili", "2 Ramen", "6 Bar"]
}

test "a hiker's changes go in one box, and can't take a food below nothing" {
  var trip = small_trip()
  trip.extras[(birch, bar)] = 2
  trip.extras[(birch, chili)] = -5
  expect servings(pack(trip, birch, 3, [])) == ["3 Oats", "3 Wrap", "0 Chili", "1 Ramen", "8 Bar"]
  expect pack(trip, alder, 3, []).servings_of(bar) == 6
}

test "each meal's servings add up, and are shared evenly" (foods: List<Food>, days: u8, stop: u8) {
  var trip = small_trip()
  trip.pantry.clear()
  for at, food in foods { trip.pantry[at + 1] = food }
  contents = pack(trip, stop, days, [])
  for meal in Meal.all {
    shares = contents.food.filter(line => line.meal == meal).map(line => line.servings)
    expect shares.size == foods.count(food => food.meal == meal)
    if shares.is_empty() { continue }
    expect shares.sum() == Int(days) * trip.menu.servings(meal)
    expect shares.all(a => shares.all(b => a - b <= 1))
  }
}
