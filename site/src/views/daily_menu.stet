// What the hiker needs in a day, and how many servings of each meal a box has for it.
import unicode
import ../rules/pantry { DailyCalories, DailyServings, Meal, max_servings_a_day }
import ../rules/stock { average_calories }
import ../state
import ./stepper { Stepper }

pub view DailyMenu() {
  live has = average_calories(state.trip)
  live needs = state.trip.menu.calories

  <div class="card menu">
    <div class="need">
      <label>
        "Calories you need a day"
        <input
          inputmode="numeric"
          value={state.trip.menu.calories}
          on.change={set_calories(value)}
        />
      </label>
    </div>
    for meal in Meal.all {
      servings = state.trip.menu.servings(meal)
      <div class="meal">
        <span>{meal.plural}</span>
        <Stepper
          count={servings}
          most={max_servings_a_day}
          noun="a daily {unicode.lower(meal.label)}"
          on.change={set_servings(meal, value)}
        >
          "{servings}"
        </Stepper>
      </div>
    }
    <p class="total" class.danger={@has < @needs} class.success={@has >= @needs}>
      <b>"{@has.with_commas()} cal"</b>
      <span>
        if @has < @needs {
          "{(@needs - @has).with_commas()} short on an average day"
        } else {
          "on an average day"
        }
      </span>
    </p>
  </div>
}

fn set_calories(calories: DailyCalories) { state.replan(trip => trip.menu.calories = calories) }

fn set_servings(meal: Meal, servings: DailyServings) {
  state.replan(trip => trip.menu.servings(meal) = servings)
}
