// Marks a box as mailed, which seals it, or takes that back.
import calls
import icons { Icon }
import time
import ../notices { why }
import ../rules/contents { RecordedDays }
import ../rules/days { date_of, day_of }
import ../rules/flags { why_missed }
import ../rules/food_box { FoodBox }
import ../rules/sealing { parcel_of }
import ../state
import ../words
import ./erasing
import ./forms { Field, FormButtons, FormDialog }

pub view MailButton(box: FoodBox) {
  if box.status is :unsent(_) {
    <MarkAsMailed box={box}/>
  } else if state.plan.book.parcels.get(box.id) is some(parcel) {
    <button class="ghost" on.click={erasing.ask_to_erase(box.id, :mailed_box(parcel))}>
      "It wasn't mailed"
    </button>
  }
}

view MarkAsMailed(box: FoodBox) {
  var is_open = false

  <button class="primary" on.click={@is_open = true}>
    <Icon name={icons.send}/>"Mark as mailed"
  </button>
  if @is_open { <MailForm box={box} on.close={@is_open = false}/> }
}

view MailForm(box: FoodBox, on.close) {
  var mailed_on: time.Date? = date_of(state.today)

  fn save(days: RecordedDays) {
    date = @mailed_on else fail calls.invalid("Enter the day that it was mailed.")
    day = day_of(date) else fail calls.invalid("Enter a date from 2000 to 2099.")
    if day > state.today { fail calls.invalid("That day hasn't come yet.") }
    on.close()
    state.mail(box.id, parcel_of(state.plan, box, days, day))
  }

  <FormDialog title="Mail the box to {box.to.name}" on.close={on.close()}>
    // allow(unchecked-edit): it only adds a mailed box, and never replaces one.
    <form on.submit={save(form)}>
      <p>
        "This seals its label and gear as they are now, and the days of food that went. Replanning won't change them."
      </p>
      <Field
        label="Days of food"
        hint="The plan has {words.days(box.contents.days)}. If it's changed since the box was packed, enter what went."
        name="days"
        inputmode="numeric"
        value={box.contents.days}
        autofocus
      />
      <label>"Mailed on" <input type="date" value={edit @mailed_on}/></label>
      if @mailed_on is some(date)
          and box.visit is some(visit)
          and why_missed(visit, date.day_number()) is some(miss) {
        <p class="alert danger">
          "You'd miss it on {words.date(visit.arrives)}. {why(miss, visit, date.day_number())}"
        </p>
      }
      <FormButtons accept="It's mailed" on.cancel={on.close()}/>
    </form>
  </FormDialog>
}
