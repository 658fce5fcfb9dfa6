import ./contents { Contents, GearLine }
import ./examples { birch, monday, parcel_for, small_trip }
import ./trip { FlagWords, trailhead_id }

fn parcel(days: u8) -> Parcel { parcel_for(small_trip(), birch, days, monday) }

test "a box can't be mailed twice, unless it's taken back" {
  var book = Book(small_trip())
  expect book.mail(birch, parcel(4))
  expect not book.mail(birch, parcel(6))
  expect book.parcels[birch] == parcel(4)
  expect book.take_back(birch, parcel(4))
  expect book.mail(birch, parcel(6))
}

fn bought(days: u8) -> Record { Contents { days, food: [], gear: [] } }

test "a record stands until that very record is erased" {
  var book = Book(small_trip())
  expect book.record(birch, bought(4))
  expect not book.record(birch, bought(6)) and not book.erase_record(birch, bought(6))
  expect book.records[birch] == bought(4)
  expect book.erase_record(birch, bought(4))
  expect book.record(birch, bought(6))
}

test "a top-up stands until that very top-up is erased, and apart from its stop's purchase" {
  var book = Book(small_trip())
  expect book.record(birch, bought(1)) and book.record_top_up(birch, 4)
  expect not book.record_top_up(birch, 6) and not book.erase_top_up(birch, 6)
  expect book.top_ups[birch] == 4
  expect book.erase_top_up(birch, 4) and book.records[birch] == bought(1)
  expect book.record_top_up(birch, 6)
}

test "nothing new takes an id that's only left in a top-up" {
  var book = Book(small_trip())
  expect book.record_top_up(16, 4)
  expect book.new_id() == 17
}

test "nothing new takes an id that's only left in a record" {
  var book = Book(small_trip())
  hat = GearLine { id: 17, name: "Hat", ounces: 2 }
  expect book.record(16, bought(4))
  expect book.record(trailhead_id, Contents { days: 3, food: [], gear: [hat] })
  expect book.new_id() == 18
}

test "a new stop doesn't inherit the flags that were put away at a deleted one" {
  var trip = small_trip()
  trip.set_put_away(FlagWords { stop: 16, title: "No address", detail: "" }, true)
  var book = Book(trip)
  expect book.new_id() == 17
}

test "an older book opens with no records, and one with a record of 1,000 days is refused" {
  older = `{"trip":{"name":"Old","starts":20878,"length":40.0},"parcels":[],"next_id":1}`
  expect read_backup(older)?.records.size == 0

  var book = Book(small_trip())
  expect book.record(birch, bought(4))
  text = json.encode(book)
  expect read_backup(text.replace(`"days":4`, `"days":999`))?.records.size == 1
  expect read_backup(text.replace(`"days":4`, `"days":1000`)) is none
}

test "an id isn't given out again, even once its stop has gone" {
  var book = Book(small_trip())
  expect book.new_id() == 16
  book.replan(trip => trip = small_trip())
  expect book.new_id() == 17
}

test "a deleted stop's id isn't given out, even in a book that was saved without counting it" {
  var book = Book { trip: small_trip() }
  book.replan(trip => _ = trip.stops.swap_remove(birch))
  expect book.new_id() == 16
}

test "a huge id in a backup doesn't stop the count" {
  var trip = small_trip()
  trip.stops[Int.max_value()] = trip.stops[birch]
  var book = Book(trip)
  expect book.new_id() == 16
}

test "a book reads back as it was saved" (book: Book) {
  expect json.try_decode<Book>(json.encode(book)) == book
}
