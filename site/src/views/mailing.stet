// Marks a box as mailed, which seals it, or takes that back.
import calls
import icons { Icon }
import time
import widgets/dialog
import widgets/toasts
import ../notices { why }
import ../rules/contents { RecordedDays }
import ../rules/days { date_of, day_of }
import ../rules/flags { why_missed }
import ../rules/plan { FoodBox }
import ../state
import ../words
import ./forms { Field, FormButtons, FormDialog }

pub view MailButton(box: FoodBox) {
  match box.status {
    :carried | :recorded => {}
    :unsent(_) => <MarkAsMailed box={box}/>
    :mailed(_) => <button class="ghost" on.click={ask_to_take_back(box.id)}>
      "It wasn't mailed"
    </button>
  }
}

view MarkAsMailed(box: FoodBox) {
  var is_open = false

  <button class="primary" on.click={@is_open = true}>
    <Icon name={icons.send}/>"Mark as mailed"
  </button>
  if @is_open { <MailForm box={box} on.close={@is_open = false}/> }
}

view MailForm(box: FoodBox, on.close) {
  var mailed_on: time.Date? = date_of(state.today)

  fn save(days: RecordedDays) {
    date = @mailed_on else fail calls.invalid("Enter the day that it was mailed.")
    day = day_of(date) else fail calls.invalid("Enter a date from 2000 to 2099.")
    if day > state.today { fail calls.invalid("That day hasn't come yet.") }
    on.close()
    state.mail(box.id, state.plan.parcel_of(box, days, day))
  }

  <FormDialog title="Mail the box to {box.to.name}" on.close={on.close()}>
    // allow(unchecked-edit): it only adds a mailed box, and never replaces one.
    <form on.submit={save(form)}>
      <p>
        "This seals its label and gear as they are now, and the days of food that went. Replanning won't change them."
      </p>
      <Field
        label="Days of food"
        hint="The plan has {words.days(box.contents.days)}. If it's changed since the box was packed, enter what went."
        name="days"
        inputmode="numeric"
        value={box.contents.days}
        autofocus
      />
      <label>"Mailed on" <input type="date" value={edit @mailed_on}/></label>
      if @mailed_on is some(date)
          and box.visit is some(visit)
          and why_missed(visit, date.day_number()) is some(miss) {
        <p class="alert danger">
          "You'd miss it on {words.date(visit.arrives)}. {why(miss, visit, date.day_number())}"
        </p>
      }
      <FormButtons accept="It's mailed" on.cancel={on.close()}/>
    </form>
  </FormDialog>
}

action ask_to_take_back(stop: Int) {
  skip if running

  parcel = copy state.plan.book.parcels[stop]
  is_sure = await dialog.confirm(
    "Was the box to {parcel.to.name} never mailed?",
    detail: "The record of what went in it will be erased, and it will follow the plan again.",
    accept: "Make it unsent",
    is_destructive: true,
  )
  if is_sure and not state.take_back(stop, parcel) {
    toasts.show("That box has changed in another tab, so nothing was erased.")
  }
}
