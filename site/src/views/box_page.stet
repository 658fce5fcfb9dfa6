// One box: its packing list, its calories, its label and its dates. It prints as a packing slip.
import icons { Icon }
import ../rules/food_box { FoodBox }
import ../rules/post { delivery_day, last_held_day }
import ../rules/rations { own_ration }
import ../spare_notes { resupply_note }
import ../state
import ../words
import ./attention { StopNotices }
import ./box_parts { MailingLabel, days_fed, status_of }
import ./layout { Layout }
import ./mailing { MailButton }
import ./packing_list { PackingList }
import ./recording { RecordButton }

view BoxPage(id: Int) at "/boxes/{id}" in Layout {
  if state.plan.box_for(id) is some(box) {
    <title>"Box for {box.to.name} · Box Book"</title>
    <header>
      <hgroup>
        <h1>"Box for {box.to.name}"</h1>
        <p>"{status_of(box)} · {feeds(box)}"</p>
        if resupply_note(state.plan, id) is some(note) { <p class="spare">{note}</p> }
      </hgroup>
      <div class="row screen-only">
        <button class="ghost" on.click={Window.print()}><Icon name={icons.printer}/>"Print"</button>
        <MailButton box={box}/>
        if box.status is :carried | :recorded { <RecordButton kind={:resupply} place={box.id}/> }
      </div>
    </header>
    <StopNotices stop={id}/>
    <div class="slip">
      <PackingList box={box}/>
      <div class="stack">
        <MailingLabel box={box}/>
        if box.contents.days > 0 { <CalorieCheck box={box}/> }
        <Journey box={box}/>
      </div>
    </div>
  } else {
    <title>"There's no such box · Box Book"</title>
    <div class="empty">
      <h1>"There's no such box"</h1>
      <p>"Its stop may have been skipped or deleted, or spare food may feed all of its days."</p>
      <a class="button" href="/boxes">"See the boxes"</a>
    </div>
  }
}

fn feeds(box: FoodBox) -> Text {
  packed = "{words.days(box.contents.days)} of food"
  ration = own_ration(state.plan.rations, box.id) else return packed
  "{packed}, for {days_fed(ration, box.contents.days)}"
}

view CalorieCheck(box: FoodBox) {
  live has = state.plan.daily_calories(box)
  live needs = state.trip.menu.calories

  // The bar has room to show a quarter more than is needed.
  live percent = min(100, @has * 80 / @needs)

  <div class="card stack calories" class.short={@has < @needs}>
    <p><b>{@has.with_commas()}</b>" calories a day"</p>
    <div class="gauge"><span style.width="{@percent}%"></span></div>
    <small>
      if @has < @needs {
        "{(@needs - @has).with_commas()} short of the {@needs.with_commas()} you need"
      } else {
        "Enough for the {@needs.with_commas()} you need"
      }
    </small>
    <dl>
      <div><dt>"In the box"</dt><dd>"{box.contents.calories().with_commas()} cal"</dd></div>
      <div><dt>"Weight"</dt><dd>{words.weight(box.contents.ounces())}</dd></div>
    </dl>
  </div>
}

view Journey(box: FoodBox) {
  visit = box.visit else return
  sent = box.leaves_home() else return

  <dl class="card journey">
    <div>
      <dt>
        if box.status is :mailed(_) { "Mailed" } else { "Mail on" }
      </dt>
      <dd>{words.date(sent)}</dd>
    </div>
    <div><dt>"Due there"</dt><dd>{words.date(delivery_day(visit.stop, sent))}</dd></div>
    <div><dt>"You arrive"</dt><dd>{words.date(visit.arrives)}</dd></div>
    <div><dt>"Held until"</dt><dd>{words.date(last_held_day(visit.stop, sent))}</dd></div>
  </dl>
}
