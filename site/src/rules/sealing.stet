// Makes what goes in the book when a box is marked as mailed, or a record is saved.
import ./contents { Contents, Record, RecordedDays, pack, pack_food }
import ./days { Day }
import ./food_box { FoodBox }
import ./gear { holds, is_mailed, unmailed }
import ./plan { Plan }
import ./post { Parcel }
import ./trip { Id, trailhead_id }

// Returns what goes in the book if this box was mailed with so many days of food. The plan may have
// changed since it was packed, so those needn't be the days that it has now.
pub fn parcel_of(plan: Plan, box: FoodBox, days: RecordedDays, mailed_on: Day) -> Parcel {
  claim result.to == box.to and result.mailed_on == mailed_on
  claim result.contents.days == days and result.contents.gear == box.contents.gear
  claim result.contents.food
    == pack_food(plan.book.trip, box.id, days).filter(line => line.servings != 0)

  // With the plan's own figure, it's sealed just as it stands.
  claim if plan.boxes.has(box) and not box.is_sealed() and days == box.contents.days {
    result.contents.food == box.contents.food.filter(line => line.servings != 0)
  }

  went = Contents { ..box.contents, days, food: pack_food(plan.book.trip, box.id, days) }
  Parcel { to: box.to, mailed_on, contents: without_empty_lines(went) }
}

fn without_empty_lines(contents: Contents) -> Contents {
  Contents { ..contents, food: contents.food.filter(line => line.servings > 0) }
}

// Returns what goes in the book if the hiker took this many days of food from a place. Gear is only
// taken from home, and can't be any that's been mailed.
pub fn record_of(plan: Plan, place: Int, days: RecordedDays, gear: [Id]) -> Record {
  claim result.days == days
  claim every line in result.gear { gear.has(line.id) and not is_mailed(plan.book, line.id) }
  claim every id, _ in plan.book.trip.gear {
    if place == trailhead_id and gear.has(id) and not is_mailed(plan.book, id) { holds(result, id) }
  }

  if place != trailhead_id { return Contents { days, food: [], gear: [] } }
  taken = unmailed(plan.book).filter(((id, _)) => gear.has(id))
  without_empty_lines(pack(plan.book.trip, place, days, taken))
}
