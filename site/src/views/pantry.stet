// The foods that boxes are packed from, and how much of each is still to be bought.
import icons { Icon }
import extra/data_table { column }
import ../rules/stock { Stock, stock }
import ../rules/trip { Id }
import ../state
import ./daily_menu { DailyMenu }
import ./food_form { FoodForm }
import ./layout { Layout }

view Pantry() at "/pantry" in Layout {
  var is_adding = false
  var editing: Id? = none

  <title>"Pantry · Box Book"</title>
  <header>
    <hgroup>
      <h1>"Pantry"</h1>
      <p>"Each meal's foods take turns in the boxes. Stock is counted in servings."</p>
    </hgroup>
    <button class="primary" on.click={@is_adding = true}>
      <Icon name={icons.plus}/>"Add a food"
    </button>
  </header>
  <DailyMenu/>
  <div class="card ledger"><FoodTable on.edit={@editing = value}/></div>
  if @is_adding { <FoodForm id={none} on.close={@is_adding = false}/> }
  if @editing is some(id) and state.trip.pantry.has(id) {
    <FoodForm id={id} on.close={@editing = none}/>
  }
}

view FoodTable(on.edit: Id) {
  live rows = stock(state.plan)
  live columns = [
    column("name", "Food"),
    column("meal", "Meal"),
    column("calories", "Calories"),
    column("ounces", "Ounces", cell_class: "wide-only"),
    column("bought", "Bought"),
    column("gone", "Gone", cell_class: "wide-only"),
    column("to_pack", "To pack"),
    column("to_buy", "To buy"),
    data_table.actions_column("Edit"),
  ]
  live table = data_table.table(@rows, row => "{row.id}", @columns, default_sort: "meal")

  <data_table.Table
    table={@table}
    label="Foods"
    empty="The pantry is empty. Add a food to start filling boxes."
  >
    view cell(row, field) {
      match field {
        "meal" => "{row.meal.label}"
        "to_buy" => <ToBuy row={row}/>
        "actions" => <button
          class="ghost icon small"
          aria-label="Edit {row.name}"
          on.click={on.edit(row.id)}
        >
          <Icon name={icons.pencil}/>
        </button>
        else => "{@table.cell_text(row, field)}"
      }
    }
  </data_table.Table>
  if @table.page_count > 1 { <data_table.Footer table={@table}/> }
}

view ToBuy(row: Stock) {
  if row.to_buy > 0 {
    <span class="badge warning">{row.to_buy.with_commas()}</span>
  } else {
    <span class="muted">"0"</span>
  }
}
