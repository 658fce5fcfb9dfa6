// How a box is shown on every screen.
import icons { Icon }
import ../rules/food_box { FoodBox }
import ../rules/rations { Ration }
import ../words

pub view BoxIcon(box: FoodBox) {
  match box.status {
    :carried | :recorded => <Icon name={icons.backpack}/>
    :unsent(_) => <Icon name={icons.package_open}/>
    :mailed(_) => <Icon name={if box.is_missed() { icons.package_x } else { icons.package_check }}/>
  }
}

// The style sheet gives each kind its color.
pub fn kind_of(box: FoodBox) -> Literal {
  if box.is_missed() {
    "missed"
  } else if box.status is :mailed(_) {
    "mailed_box"
  } else if box.status == :recorded {
    "recorded"
  } else {
    "unsent_box"
  }
}

pub fn status_of(box: FoodBox) -> Text {
  match box.status {
    :carried => "Carried from home"
    :recorded => "Carried and recorded"
    :unsent(day) => "Mail {words.date(day)}"
    :mailed(day) => if box.is_missed() {
      "Will be missed"
    } else {
      "Mailed {words.short_date(day)}"
    }
  }
}

pub fn days_fed(ration: Ration, days_held: Int) -> Text {
  spare = days_held - ration.days()
  words.span(ration.from, ration.until - 1) + if spare > 0 { ", with {spare} to spare" } else { "" }
}

// The address is the box's own, which for a mailed box may no longer be its stop's.
pub view MailingLabel(box: FoodBox) {
  <span class="mailing-label">
    <strong>{box.to.name}</strong>
    if box.status is :carried | :recorded {
      <span>"Goes in your pack on day one."</span>
    } else {
      if not box.to.hiker.is_empty() { <span>{box.to.hiker}</span> }
      <span class="address">
        if box.to.address.is_blank() { "No address yet" } else { {box.to.address} }
      </span>
      if box.status is :unsent(_) and box.visit is some(visit) {
        <small>"Hold for hiker, due {words.short_date(visit.arrives)}"</small>
      }
    }
  </span>
}
