// All that's saved: the trip, which can be replanned at will, and the sealed food, which can't.
//
// Food is *sealed* once it no longer follows the plan, and there are three kinds. A *mailed box* is
// one that the helper has sent. A *record* is what the hiker took from home, or bought as a stop's
// resupply. A *recorded top-up* is what they bought on top of that.
import json { Json }
import ./contents { Record, RecordedDays }
import ./post { Parcel }
import ./trip { Id, Trip }

// `parcels` has each mailed box under the id of the stop that it went to. `records` has the
// box from home under the trailhead's id, and each purchase under its stop's. `top_ups` has the
// days in each recorded top-up, under the same ids.
pub type Book {
  pub readonly trip: Trip,
  pub readonly parcels: Map<Id, Parcel> = Map(),
  pub readonly records: Map<Int, Record> = Map(),
  pub readonly top_ups: Map<Int, RecordedDays> = Map(),
  pub readonly next_id: Id = 1,
}
  // Nothing changes a mailed box, short of the hiker saying that it was never mailed.
  claim every method except [take_back] {
    every id, parcel in old @parcels { @parcels.get(id) == parcel }
  }

  // Nor does anything change a record, short of the hiker erasing it.
  claim every method except [erase_record] {
    every place, record in old @records { @records.get(place) == record }
  }

  claim every method except [erase_top_up] {
    every place, days in old @top_ups { @top_ups.get(place) == days }
  }

pub Book is Json

// One piece of sealed food, as the book has it at some place.
pub type Sealed = mailed_box(Parcel) | record(Record) | top_up(RecordedDays)

pub fn Book.new(trip: Trip) -> Book { Book { trip, next_id: id_after(trip) } }

// Returns none if the text isn't a backup.
pub fn read_backup(text: Str) -> Book? {
  // However it's been edited, the count has room to go on.
  claim if result is some(book) { book.next_id <= largest_counted_id + 1 }

  book = try json.try_decode<Book>(text)
  if book.next_id <= largest_counted_id { return book }

  // It's safe to count afresh, since a backup comes with nothing to undo.
  Book { ..book, next_id: id_after(book.trip) }
}

pub fn Book.replan(edit self, change: pure fn(edit Trip)) {
  claim identical(@parcels, old @parcels) and @next_id >= old @next_id
  claim identical(@records, old @records) and identical(@top_ups, old @top_ups)

  // Undo can bring back a stop that this deletes, so its id must never be given to another.
  claim every id, _ in old @trip.stops { id < @next_id or id > largest_counted_id }

  @next_id = max(@next_id, id_after(@trip))
  change(edit @trip)
}

// Only a backup that's been edited by hand has a larger id, and counting on from it could overflow.
const largest_counted_id = 1_000_000_000_000

fn id_after(trip: Trip) -> Id {
  claim every id, _ in trip.stops { id < result or id > largest_counted_id }

  ids = trip.stops.keys() + trip.pantry.keys() + trip.gear.keys()
  (ids.filter(id => id <= largest_counted_id).max() else 0) + 1
}

// Returns an id for a stop, a food or a piece of gear. The count is outside the trip, so that Undo
// can't hand the id of a mailed box's stop to another.
pub fn Book.new_id(edit self) -> Id {
  claim not @trip.stops.has(result) and not @parcels.has(result) and not @records.has(result)
  claim not @top_ups.has(result) and not @trip.pantry.has(result) and not @trip.gear.has(result)
  claim result >= old @next_id and @next_id > result

  // Nothing new inherits what a deleted thing has left in a sealed box or among the adjustments.
  claim every _, parcel in @parcels {
    parcel.contents.food.all(line => line.id != result)
      and parcel.contents.gear.all(line => line.id != result)
  }

  claim every _, record in @records {
    record.food.all(line => line.id != result) and record.gear.all(line => line.id != result)
  }

  claim every place, _ in @trip.extras { place.0 != result and place.1 != result }
  claim every flag in @trip.put_away { flag.stop != result }

  while @is_in_use(@next_id) { @next_id += 1 }
  @next_id += 1
  @next_id - 1
}

// A book from an early version may have counted none of these.
fn Book.is_in_use(self, id: Id) -> Bool {
  @trip.stops.has(id)
    or @top_ups.has(id)
    or @trip.pantry.has(id)
    or @trip.gear.has(id)
    or @trip.extras.any((place, _) => place.0 == id or place.1 == id)
    or @trip.put_away.any(flag => flag.stop == id)
    or @parcels.any((stop, parcel) => stop == id or parcel.contents.lists(id))
    or @records.any((place, record) => place == id or record.lists(id))
}

// Returns false, and changes nothing, if this stop's box has been mailed already.
pub fn Book.mail(edit self, stop: Id, parcel: Parcel) -> Bool {
  claim result == not old @parcels.has(stop)
  claim if result { @parcels.get(stop) == parcel } else { identical(self, old self) }

  if @parcels.has(stop) { return false }
  @parcels[stop] = parcel
  true
}

// Makes a box unsent again, when it was marked as mailed by mistake.
// Returns false, and changes nothing, unless the box is still the one that the hiker saw.
pub fn Book.take_back(edit self, stop: Id, seen: Parcel) -> Bool {
  claim result == ((old @parcels).get(stop) == seen)
  claim if result { not @parcels.has(stop) } else { identical(self, old self) }
  claim every id, parcel in old @parcels { id == stop or @parcels.get(id) == parcel }

  if @parcels.get(stop) != seen { return false }
  @parcels.swap_remove(stop)
  true
}

// Returns false, and changes nothing, if this place has a record already.
pub fn Book.record(edit self, place: Int, taken: Record) -> Bool {
  claim result == not old @records.has(place)
  claim if result { @records.get(place) == taken } else { identical(self, old self) }

  if @records.has(place) { return false }
  @records[place] = taken
  true
}

// Returns false, and changes nothing, unless the record is still the one that the hiker saw.
pub fn Book.erase_record(edit self, place: Int, seen: Record) -> Bool {
  claim result == ((old @records).get(place) == seen)
  claim if result { not @records.has(place) } else { identical(self, old self) }
  claim every other, record in old @records { other == place or @records.get(other) == record }

  if @records.get(place) != seen { return false }
  @records.swap_remove(place)
  true
}

// Returns false, and changes nothing, if this place has a recorded top-up already.
pub fn Book.record_top_up(edit self, place: Int, days: RecordedDays) -> Bool {
  claim result == not old @top_ups.has(place)
  claim if result { @top_ups.get(place) == days } else { identical(self, old self) }

  if @top_ups.has(place) { return false }
  @top_ups[place] = days
  true
}

// Returns false, and changes nothing, unless the top-up is still the one that the hiker saw.
pub fn Book.erase_top_up(edit self, place: Int, seen: RecordedDays) -> Bool {
  claim result == ((old @top_ups).get(place) == seen)
  claim if result { not @top_ups.has(place) } else { identical(self, old self) }
  claim every other, days in old @top_ups { other == place or @top_ups.get(other) == days }

  if @top_ups.get(place) != seen { return false }
  @top_ups.swap_remove(place)
  true
}

// A mailed box stays its stop's resupply, so a purchase that's recorded there is a top-up too.
pub fn Book.topped_up_at(self, place: Int) -> Int {
  purchase = if @parcels.has(place) { @records.get(place)?.days else 0 } else { 0 }
  purchase + (@top_ups.get(place) else 0)
}

// Returns false, and leaves the saved book alone, unless it's still the one that the hiker saw.
pub fn replace_if_unchanged(edit saved: Book, seen: Book, other: Book) -> Bool {
  claim result == (old saved == seen)
  claim identical(saved, if result { other } else { old saved })

  if saved != seen { return false }
  saved = copy other
  true
}
