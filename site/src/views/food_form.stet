// Adds a food to the pantry, or changes one.
import unicode
import ../rules/pantry { Calories, Food, Meal, Ounces, Servings }
import ../rules/trip { Id }
import ../state
import ./forms { Field, FormButtons, FormDialog, Name }

// `id` is none for a new food.
pub view FoodForm(id: Id?, on.close) {
  live food: Food? = if id is some(key) { state.trip.pantry.get(key) } else { none }

  fn save(name: Name, meal: Meal, calories: Calories, ounces: Ounces, bought: Servings) {
    key = id else state.new_id()
    state.replan(trip => trip.pantry[key] = Food {
      name: unicode.trim(name),
      meal,
      calories,
      ounces,
      bought,
    })

    on.close()
  }

  fn delete(key: Id, name: Text) {
    on.close()
    forms.delete_with_undo(name, trip => {
      trip.pantry.retain((other, _) => other != key)
      trip.extras.retain((place, _) => place.1 != key)
    })
  }

  <FormDialog title={if id is none { "Add a food" } else { "Edit a food" }} on.close={on.close()}>
    // allow(unchecked-edit): a field that hasn't been typed in follows another tab's changes.
    <form on.submit={save(form)}>
      <div class="fields">
        <Field label="Name" name="name" value={@food?.name} autofocus/>
        <label>
          "Eaten as"
          <select name="meal" value={(@food?.meal else Meal.dinner).name}>
            for meal in Meal.all { <option value={meal.name}>{meal.label}</option> }
          </select>
        </label>
        <Field
          label="Calories in a serving"
          name="calories"
          inputmode="numeric"
          value={@food?.calories}
        />
        <Field label="Ounces in a serving" name="ounces" inputmode="decimal" value={@food?.ounces}/>
      </div>
      <Field
        label="Servings bought so far"
        hint="Count those that have been mailed or taken from home too."
        name="bought"
        inputmode="numeric"
        value={@food?.bought else 0}
      />
      <FormButtons accept="Save food" on.cancel={on.close()}>
        if id is some(key) and @food is some(saved) {
          <button type="button" class="ghost danger" on.click={delete(key, saved.name)}>
            "Delete food"
          </button>
        }
      </FormButtons>
    </form>
  </FormDialog>
}
