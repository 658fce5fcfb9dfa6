// How a box is shown on every screen.
import icons { Icon }
import ../rules/plan { FoodBox }
import ../words

pub view BoxIcon(box: FoodBox) {
  match box.status {
    :carried => <Icon name={icons.backpack}/>
    :unsent(_) => <Icon name={icons.package_open}/>
    :mailed(_) => <Icon name={if box.is_missed() { icons.package_x } else { icons.package_check }}/>
  }
}

// The style sheet gives each kind its color.
pub fn kind_of(box: FoodBox) -> Literal {
  if box.is_missed() {
    "missed"
  } else if box.status is :mailed(_) {
    "mailed_box"
  } else {
    "unsent_box"
  }
}

pub fn status_of(box: FoodBox) -> Text {
  match box.status {
    :carried => "Carried from home"
    :unsent(day) => "Mail {words.date(day)}"
    :mailed(day) => if box.is_missed() {
      "Will be missed"
    } else {
      "Mailed {words.short_date(day)}"
    }
  }
}
