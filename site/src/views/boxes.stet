// The helper's screen: what to mail and when, and what has gone.
import ../rules/food_box { FoodBox }
import ../state
import ../words
import ./box_parts { BoxIcon, MailingLabel, kind_of, status_of }
import ./helper_letter { HelperLetter }
import ./layout { Layout }

view Boxes() at "/boxes" in Layout {
  live to_mail = state.plan.mailing_order()
  live gone = state.plan.boxes.filter(box => box.status is not :unsent(_))
  live helper = if state.trip.helper.is_empty() { "your helper" } else { state.trip.helper }

  <title>"Boxes · Box Book"</title>
  <header>
    <hgroup>
      <h1>"Boxes"</h1><p>"What {@helper} mails, and when. Unsent boxes follow the plan."</p>
    </hgroup>
    <HelperLetter/>
  </header>
  <h2>"To mail"</h2>
  if @to_mail.is_empty() {
    <p class="empty">"There's nothing to mail. A box appears here for each stop that needs one."</p>
  } else {
    <Shelf label="To mail" boxes={@to_mail}/>
  }
  if not @gone.is_empty() {
    <h2>"Mailed or carried"</h2>
    <Shelf label="Mailed or carried" boxes={@gone}/>
  }
}

view Shelf(label: Str, boxes: [FoodBox]) {
  <ul class="shelf" aria-label={label}>
    for box in boxes { <li><BoxCard box={box}/></li> }
  </ul>
}

view BoxCard(box: FoodBox) {
  live notices = state.notices.filter(notice => notice.stop == box.id and notice.tone != :note)

  <a class="carton" href="/boxes/{box.id}" data-kind={kind_of(box)}>
    <span class="stamp">
      <BoxIcon box={box}/><b>{status_of(box)}</b>
      if box.status is :unsent(day) { <small>{words.from_today(day, state.today)}</small> }
    </span>
    <MailingLabel box={box}/>
    <span class="load">
      "{words.days(box.contents.days)} · {box.contents.calories().with_commas()} cal · {words.weight(box.contents.ounces())}"
    </span>
    for at, notice in @notices key at {
      <span
        class="badge"
        class.danger={notice.tone == :problem}
        class.warning={notice.tone == :warning}
      >
        {notice.title}
      </span>
    }
  </a>
}

pub view NextToMail() {
  box = state.plan.mailing_order().first() else return

  <div class="stack next">
    <h2>"Next to mail"</h2>
    <BoxCard box={box}/>
  </div>
}
