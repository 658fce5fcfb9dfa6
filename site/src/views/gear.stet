// The gear that has to reach the hiker along the way, and the box that each piece travels in.
import fields
import icons { Icon }
import unicode
import extra/data_table { column }
import ../rules/flags { gear_flag }
import ../rules/pantry { Gear, Ounces }
import ../rules/plan { Plan }
import ../rules/trip { Id, Miles, Tenths }
import ../state
import ./box_parts { status_of }
import ./forms { Field, FormButtons, FormDialog, Name }
import ./layout { Layout }

data Row {
  id: Id,
  name: Text,
  ounces: Tenths,
  needed_by: Tenths,
  box: Text,
  status: Text,
  is_late: Bool,
}

Row is fields.Fields

fn row_for(plan: Plan, id: Id, gear: Gear, today: Int) -> Row {
  is_late = gear_flag(plan, id, today) is not none
  row = Row {
    id,
    name: gear.name,
    ounces: gear.ounces,
    needed_by: gear.needed_by,
    box: "None",
    status: "",
    is_late,
  }

  box = plan.boxes.first_where(box => box.contents.gear.any(line => line.id == id)) else return row
  Row { ..row, box: box.to.name, status: status_of(box) }
}

view GearPage() at "/gear" in Layout {
  var is_adding = false
  var editing: Id? = none

  <title>"Gear · Box Book"</title>
  <header>
    <hgroup>
      <h1>"Gear"</h1>
      <p>"Each piece goes in the last unsent box before the mile where you need it."</p>
    </hgroup>
    <button class="primary" on.click={@is_adding = true}>
      <Icon name={icons.plus}/>"Add gear"
    </button>
  </header>
  <div class="card ledger"><GearTable on.edit={@editing = value}/></div>
  if @is_adding { <GearForm id={none} on.close={@is_adding = false}/> }
  if @editing is some(id) and state.trip.gear.has(id) {
    <GearForm id={id} on.close={@editing = none}/>
  }
}

view GearTable(on.edit: Id) {
  live rows = state.trip.gear.map((id, gear) => row_for(state.plan, id, gear, state.today))
  live columns = [
    column("name", "Gear"),
    column("ounces", "Ounces"),
    column("needed_by", "Needed by mile"),
    column("box", "Box"),
    column("status", "Status", sortable: false),
    data_table.actions_column("Edit"),
  ]
  live table = data_table.table(@rows, row => "{row.id}", @columns, default_sort: "needed_by")

  <data_table.Table
    table={@table}
    label="Gear"
    empty="No gear yet. Add what you'll need later on, such as new shoes."
  >
    view cell(row, field) {
      match field {
        "status" if row.is_late => <span class="badge danger">"Won't reach you in time"</span>
        "actions" => <button
          class="ghost icon small"
          aria-label="Edit {row.name}"
          on.click={on.edit(row.id)}
        >
          <Icon name={icons.pencil}/>
        </button>
        else => "{@table.cell_text(row, field)}"
      }
    }
  </data_table.Table>
  if @table.page_count > 1 { <data_table.Footer table={@table}/> }
}

// `id` is none for a new piece.
view GearForm(id: Id?, on.close) {
  live gear: Gear? = if id is some(key) { state.trip.gear.get(key) } else { none }

  fn save(name: Name, ounces: Ounces, needed_by: Miles) {
    key = id else state.new_id()
    state.replan(trip => trip.gear[key] = Gear { name: unicode.trim(name), ounces, needed_by })
    on.close()
  }

  fn delete(key: Id, name: Text) {
    on.close()
    forms.delete_with_undo(name, trip => trip.gear.retain((other, _) => other != key))
  }

  <FormDialog title={if id is none { "Add gear" } else { "Edit gear" }} on.close={on.close()}>
    // allow(unchecked-edit): a field that hasn't been typed in follows another tab's changes.
    <form on.submit={save(form)}>
      <Field label="Name" name="name" value={@gear?.name} autofocus/>
      <div class="fields">
        <Field label="Weight in ounces" name="ounces" inputmode="decimal" value={@gear?.ounces}/>
        <Field
          label="Mile where you need it"
          name="needed_by"
          inputmode="decimal"
          value={@gear?.needed_by}
        />
      </div>
      <FormButtons accept="Save gear" on.cancel={on.close()}>
        if id is some(key) and @gear is some(saved) {
          <button type="button" class="ghost danger" on.click={delete(key, saved.name)}>
            "Delete gear"
          </button>
        }
      </FormButtons>
    </form>
  </FormDialog>
}
