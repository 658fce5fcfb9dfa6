import ./examples { alder, birch, cedar, long_book, recorded, replanned, spans, topped_up }
import ./plan { Plan }
import ./trip { Stop, trailhead_id }

// These hikes begin on March 1, so their days are those of March.
fn eaten(book: Book) -> List<Text> { spans(Plan(book).rations, book.trip) }

test "boxes are used before recorded top-ups, and each kind from the latest stop back" {
  book = topped_up(long_book(mailed: [(alder, 7), (birch, 4)]), [(trailhead_id, 1), (birch, 2)])
  expect eaten(book)[3..] == [
    "15-16 unsent_box Cedar",
    "17-17 mailed_box Alder",
    "18-19 recorded_top_up Birch",
    "20-20 recorded_top_up Trailhead",
  ]
}

test "a top-up's days are fed before any box is cut, even an earlier one" {
  book = topped_up(long_book(mailed: [(alder, 6), (cedar, 3)]), [(alder, 4)])
  expect eaten(book)[2..] == [
    "11-13 unsent_box Birch",
    "14-14 recorded_top_up Alder",
    "15-17 mailed_box Cedar",
    "18-20 recorded_top_up Alder",
  ]
}

test "a recorded top-up cuts its own stop's box, and never an earlier one" {
  book = topped_up(long_book(mailed: []), [(birch, 1)])
  expect eaten(book)[1..4]
    == ["5-10 unsent_box Alder", "11-13 unsent_box Birch", "14-14 recorded_top_up Birch"]
  expect eaten(replanned(book, trip => trip.stops[birch].supply = :nothing))[1..]
    == ["5-14 unsent_box Alder", "15-19 unsent_box Cedar", "20-20 recorded_top_up Birch"]
}

test "a recorded top-up feeds no day until its stop has opened" {
  // The hiker reaches Birch on Wednesday the 10th, and rests there until it opens on Friday.
  book = replanned(topped_up(long_book(mailed: [(alder, 6)]), [(birch, 3)]), trip => {
    trip.stops[birch].supply = :nothing
    trip.stops[birch].closed_on = [:wednesday, :thursday]
    trip.stops[birch].rest_days = 2
  })

  expect eaten(book)[2..5]
    == ["11-12 top_up Alder", "13-15 recorded_top_up Birch", "16-16 top_up Alder"]
}

test "a recorded top-up feeds nothing while its stop is skipped, deleted or past the finish" {
  way = each(0..3)
  book = replanned(long_book(mailed: []), trip => match way {
    0 => trip.stops[birch].is_skipped = true
    1 => _ = trip.stops.swap_remove(birch)
    else => trip.length = 140
  })

  expect eaten(topped_up(book, [(birch, 7)])) == eaten(book)
}

test "a purchase that's recorded beside a mailed box is a top-up, as well as any other there" {
  book = topped_up(recorded(long_book(), [(birch, 2)]), [(birch, 1)])
  expect eaten(book)[2..]
    == ["11-14 mailed_box Birch", "15-17 unsent_box Cedar", "18-20 recorded_top_up Birch"]
}

test "spare days feed the whole stay where they're left, and no day after it" {
  // Birch's box is missed, and the hiker is there from the 10th to the 12th.
  book = replanned(long_book(mailed: [(alder, 20), (birch, 4)]), trip => {
    trip.stops[birch] = Stop {
      ..trip.stops[birch],
      hold_days: 1,
      rest_days: 2,
      leaves_spare_food: true,
    }
  })

  expect eaten(book)[2..]
    == ["11-12 mailed_box Alder", "13-16 top_up Alder", "17-22 unsent_box Cedar"]
  expect eaten(replanned(book, trip => trip.stops[birch].is_skipped = true))[1..]
    == ["5-14 mailed_box Alder", "15-20 mailed_box Alder"]
}

test "a box's own days go on past a stop where spare food is left" {
  book = replanned(long_book(mailed: [(alder, 12)]), trip => {
    trip.stops[birch] = Stop { ..trip.stops[birch], supply: :nothing, leaves_spare_food: true }
  })

  expect eaten(book)[1..] == ["5-14 mailed_box Alder", "15-20 unsent_box Cedar"]
}

test "spare days that are to be left only cut a box if top-ups feed all the days after the stay" {
  // The hiker is at Cedar from the 14th to the 16th, with a day of Birch's box to spare.
  book = replanned(long_book(mailed: [(alder, 6), (birch, 5)]), trip => {
    trip.stops[cedar] = Stop { ..trip.stops[cedar], rest_days: 2, leaves_spare_food: true }
  })

  expect eaten(book)[3..] == ["15-22 unsent_box Cedar"]
  expect eaten(topped_up(book, [(alder, 5)]))[3..]
    == ["15-17 unsent_box Cedar", "18-22 recorded_top_up Alder"]
  expect eaten(topped_up(book, [(alder, 6)]))[3..]
    == ["15-15 unsent_box Cedar", "16-16 mailed_box Birch", "17-22 recorded_top_up Alder"]
}
