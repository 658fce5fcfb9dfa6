// The food and the gear that boxes are packed from.
import ./trip { Miles, Tenths }

pub const max_servings_a_day = 12

pub type Calories = Int where 0 <= it <= 5_000, "Enter from 0 to 5,000 calories."
pub type DailyCalories = Int where 1_000 <= it <= 9_000, "Enter from 1,000 to 9,000 calories."
pub type Ounces = Tenths where 0 <= it <= 999, "Enter from 0 to 999 ounces."
pub type Servings = Int where 0 <= it <= 99_999, "Enter from 0 to 99,999 servings."
pub type DailyServings = Int where 0 <= it <= max_servings_a_day

pub table Meal | label: Str  | plural: Str {
  breakfast    | "Breakfast" | "Breakfasts"
  lunch        | "Lunch"     | "Lunches"
  dinner       | "Dinner"    | "Dinners"
  snack        | "Snack"     | "Snacks"
}

// The calories and ounces are those of one serving. `bought` counts every serving that's been
// bought for the hike, including those that have been mailed.
pub data Food { name: Text, meal: Meal, calories: Calories, ounces: Ounces, bought: Servings = 0 }

// Something that has to reach the hiker by a certain mile, such as an ice axe or new shoes.
pub data Gear { name: Text, ounces: Ounces, needed_by: Miles }

// What the hiker eats in a day.
pub data Menu {
  calories: DailyCalories = 3_000,
  breakfasts: DailyServings = 1,
  lunches: DailyServings = 1,
  dinners: DailyServings = 1,
  snacks: DailyServings = 4,
}

pub fn Menu.servings(self, meal: Meal) -> edit DailyServings {
  match meal {
    :breakfast => @breakfasts
    :lunch => @lunches
    :dinner => @dinners
    :snack => @snacks
  }
}
