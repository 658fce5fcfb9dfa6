// A box as the plan has it, whether it's carried from home, still to be mailed or on its way.
import ./contents { Contents }
import ./days { Day }
import ./itinerary { Visit }
import ./post { Destination, can_collect, collection_day }
import ./rations { Source }

// The first box is carried from home, and so is never mailed. It's `recorded` once the hiker has
// said what they took.
pub type Status = carried | recorded | unsent(mail_on: Int) | mailed(on: Day)

// A box has the id of its stop. `visit` is none if the hiker no longer goes there.
pub data FoodBox { key id: Int, to: Destination, contents: Contents, status: Status, visit: Visit? }

// A sealed box no longer follows the plan.
pub fn FoodBox.is_sealed(self) -> Bool { @status is :recorded | :mailed(_) }

pub fn FoodBox.source(self) -> Source {
  match @status {
    :carried | :unsent(_) => :unsent_box
    :recorded => :recorded
    :mailed(_) => :mailed_box
  }
}

pub fn FoodBox.mail_on(self) -> Int? {
  if @status is :unsent(day) { day } else { none }
}

// Returns the day that it was mailed, or is to be.
pub fn FoodBox.leaves_home(self) -> Int? {
  if @status is :mailed(day) { day } else { @mail_on() }
}

pub fn FoodBox.is_missed(self) -> Bool {
  claim result
    == (@status is :mailed(on)
      and not (@visit is some(visit) and any day: Int { can_collect(visit, on, day) }))

  :mailed(on) = @status else return false
  visit = @visit else return true
  collection_day(visit, on) is none
}
