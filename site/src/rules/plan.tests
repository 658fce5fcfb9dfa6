import ./examples {
  alder, axe, axe_id, birch, cedar, chili, mail, monday, recorded, replanned, small_trip,
}
import ./post { Destination }
import ./trip { Miles, Trip }

// Returns each box's stop and days, and when it's to be mailed, in days after the start.
fn shown(book: Book) -> List<Text> {
  Plan(book).boxes.map(box => {
    status = match box.status {
      :carried => "carried"
      :recorded => "recorded"
      :unsent(day) => "{day - monday}"
      :mailed(_) => if box.is_missed() { "missed" } else { "mailed" }
    }

    "{box.to.name} {box.contents.days}d {status}"
  })
}

test "each box has its days and its mailing date" {
  // Nine days before Alder, Birch and Cedar are a Monday, a Wednesday and a Sunday.
  expect shown(Book(small_trip()))
    == ["Trailhead 3d carried", "Alder 2d -7", "Birch 4d -5", "Cedar 2d -2"]
}

test "a rest day adds to one box, and moves the later dates" {
  book = replanned(Book(small_trip()), trip => trip.stops[birch].rest_days = 2)
  expect shown(book)[2..] == ["Birch 6d -5", "Cedar 2d 1"]
}

test "skipping a mailed box's stop misses it, and fills the unsent box before" {
  var book = Book(small_trip())
  mail(edit book, birch)
  expect shown(book)[1..3] == ["Alder 2d -7", "Birch 4d mailed"]
  expect shown(replanned(book, trip => trip.stops[birch].is_skipped = true))[1..3]
    == ["Alder 6d -7", "Birch 4d missed"]
}

test "a mailed box outlasts its stop, its food and any other change to the trip" (other: Trip) {
  var book = Book(small_trip())
  mail(edit book, birch)
  before = Plan(book).box_for(birch) else panic("it was mailed")
  book.replan(trip => trip = copy other)
  after = Plan(book).box_for(birch) else panic("it was mailed")
  expect after.to == Destination { name: "Birch", hiker: "", address: "2 Birch St" }
  expect after.contents == before.contents and after.contents.servings_of(chili) == 2
}

test "a mailed box has more calories for each day, unless its spare days are eaten" {
  var book = Book(small_trip())
  mail(edit book, birch)
  plan = Plan(replanned(book, trip => trip.stops[cedar].mile = 70))
  expect plan.daily_calories(plan.boxes[2]) == 2_400
  cut_short = Plan(replanned(book, trip => trip.length = 70))
  expect cut_short.daily_calories(cut_short.boxes[2]) == 4 * 2_400 / 2
}

fn boxes_with_gear(book: Book) -> List<Text> {
  Plan(book).boxes.filter(box => not box.contents.gear.is_empty()).map(box => box.to.name)
}

fn book_with_axe(needed_by: Miles) -> Book {
  replanned(Book(small_trip()), trip => trip.gear[axe_id] = axe(needed_by))
}

test "gear goes in the last unsent box before it's needed" {
  expect boxes_with_gear(book_with_axe(29.9)) == ["Trailhead"]
  expect boxes_with_gear(book_with_axe(50)) == ["Birch"]
  expect boxes_with_gear(replanned(book_with_axe(50), trip => trip.stops[birch].is_skipped = true))
    == ["Alder"]
}

test "gear that's been mailed isn't packed again" {
  var book = book_with_axe(50)
  mail(edit book, birch)
  expect boxes_with_gear(replanned(book, trip => trip.gear[axe_id].needed_by = 95)) == ["Birch"]
}

test "gear has no box once those before its mile have gone without it" {
  var book = book_with_axe(95)
  mail(edit book, alder)
  expect boxes_with_gear(replanned(book, trip => trip.gear[axe_id].needed_by = 40)).is_empty()
}

test "gear that was taken from home is in no other box" {
  expect boxes_with_gear(recorded(book_with_axe(50), [(trailhead_id, 3)], gear: [axe_id]))
    == ["Trailhead"]
}

test "gear that wasn't taken goes in another box if there is one, and never in the recorded one" {
  expect boxes_with_gear(recorded(book_with_axe(50), [(trailhead_id, 3)])) == ["Birch"]
  expect boxes_with_gear(recorded(book_with_axe(20), [(trailhead_id, 3)])).is_empty()
}

test "gear passes over a stop whose recorded purchase stands in place of a box" {
  expect boxes_with_gear(recorded(book_with_axe(50), [(birch, 4)])) == ["Alder"]
}

test "the box from home is recorded as it would be packed, and outlasts any replan" (other: Trip) {
  adjusted = replanned(Book(small_trip()), trip => trip.extras[(trailhead_id, chili)] = -9)
  book = replanned(recorded(adjusted, [(trailhead_id, 5)]), trip => trip = copy other)
  box = Plan(book).box_for(trailhead_id) else panic("it was recorded")
  expect box.contents.food.map(line => "{line.servings} {line.name}")
    == ["5 Oats", "5 Wrap", "2 Ramen", "10 Bar"]
}
