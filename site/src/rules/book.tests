import ./contents { pack }
import ./examples { birch, monday, small_trip }
import ./post { destination_of }

fn parcel(days: u8) -> Parcel {
  trip = small_trip()
  Parcel {
    to: destination_of(trip, trip.stops[birch]),
    mailed_on: monday,
    contents: pack(trip, birch, days, []),
  }
}

test "a box can't be mailed twice, unless it's taken back" {
  var book = Book(small_trip())
  expect book.mail(birch, parcel(4))
  expect not book.mail(birch, parcel(6))
  expect book.parcels[birch] == parcel(4)
  expect book.take_back(birch, parcel(4))
  expect book.mail(birch, parcel(6))
}

test "an id isn't given out again, even once its stop has gone" {
  var book = Book(small_trip())
  expect book.new_id() == 16
  book.replan(trip => trip = small_trip())
  expect book.new_id() == 17
}

test "a deleted stop's id isn't given out, even in a book that was saved without counting it" {
  var book = Book { trip: small_trip() }
  book.replan(trip => _ = trip.stops.swap_remove(birch))
  expect book.new_id() == 16
}

test "a huge id in a backup doesn't stop the count" {
  var trip = small_trip()
  trip.stops[Int.max_value()] = trip.stops[birch]
  var book = Book(trip)
  expect book.new_id() == 16
}

test "a book reads back as it was saved" (book: Book) {
  expect json.try_decode<Book>(json.encode(book)) == book
}
