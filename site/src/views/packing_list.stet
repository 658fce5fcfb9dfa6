// What goes in a box, meal by meal. The servings can be changed until it's sealed.
import icons { Icon }
import ../rules/contents { FoodLine, change_servings }
import ../rules/food_box { FoodBox }
import ../rules/pantry { Meal }
import ../state
import ../words
import ./stepper { Stepper }

pub view PackingList(box: FoodBox) {
  live is_sealed = box.is_sealed()
  live is_adjusted = not @is_sealed and state.trip.extras.any((place, _) => place.0 == box.id)

  fn reset() {
    stop = box.id
    state.replan(trip => trip.extras.retain((place, _) => place.0 != stop))
  }

  <div class="card stack packing">
    <header class="row">
      <h2>"Packing list"</h2>
      if @is_sealed {
        <span class="badge success end"><Icon name={icons.lock}/>"Sealed"</span>
      }
      if @is_adjusted {
        <button class="ghost small end screen-only" on.click={reset()}>
          "Back to the daily menu"
        </button>
      }
    </header>
    if box.contents.food.is_empty() {
      <p class="empty">
        "There's no food in this box. "
        if not @is_sealed { <a href="/pantry">"Add some to the pantry."</a> }
      </p>
    }
    for meal in Meal.all {
      lines = box.contents.food.filter(line => line.meal == meal)
      if lines.is_empty() { continue }
      <h3>"{meal.plural} " <small>"{lines.sum(line => line.servings)}"</small></h3>
      <ul>
        for line in lines {
          <FoodRow box={box} line={line} is_sealed={@is_sealed}/>
        }
      </ul>
    }
    if not box.contents.gear.is_empty() {
      <h3>"Gear"</h3>
      <ul>
        for line in box.contents.gear {
          <li><span class="name">{line.name}</span><small>{words.weight(line.ounces)}</small></li>
        }
      </ul>
    }
  </div>
}

view FoodRow(box: FoodBox, line: FoodLine, is_sealed: Bool) {
  fn change(by: Int) {
    (stop, days, food) = (box.id, box.contents.days, line.id)
    state.replan(trip => change_servings(edit trip, stop, days, food, by))
  }

  <li class.none={line.servings == 0}>
    <span class="name">{line.name}</span>
    <small>"{(line.servings * line.calories).with_commas()} cal"</small>
    if is_sealed {
      <b class="count">"× {line.servings}"</b>
    } else {
      <Stepper
        count={line.servings}
        most={Int.max_value()}
        noun="a serving of {line.name}"
        on.change={change(value - line.servings)}
      >
        <b class="count">"{line.servings}"</b>
      </Stepper>
    }
  </li>
}
