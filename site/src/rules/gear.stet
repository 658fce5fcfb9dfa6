// Decides which box each piece of gear travels in.
import ./book { Book }
import ./contents { Contents }
import ./itinerary { Itinerary, Visit }
import ./pantry { Gear }
import ./trip { Id, trailhead_id }

pub spec fn holds(contents: Contents, id: Id) -> Bool { contents.gear.any(line => line.id == id) }

pub spec fn is_mailed(book: Book, id: Id) -> Bool {
  book.parcels.any((_, parcel) => holds(parcel.contents, id))
}

// The gear could still be put in this stop's box, and would come in time.
spec fn can_take(book: Book, visit: Visit, gear: Gear) -> Bool {
  visit.stop.supply == :mail
    and not book.parcels.has(visit.id)
    and not book.records.has(visit.id)
    and visit.stop.mile <= gear.needed_by
}

// Returns the stop whose box has this gear. That's the sealed box that it went in, or else the last
// unsent one before it's needed. It's none if all of those were mailed without it, since by then
// the hiker may have left home, or if that leaves a box from home that was recorded without it.
pub fn carrier(book: Book, itinerary: Itinerary, id: Id, gear: Gear) -> Int? {
  claim if book.records.get(trailhead_id) is some(record) and holds(record, id) {
    result == trailhead_id
  } else if is_mailed(book, id) {
    book.parcels.any((stop, parcel) => result == stop and holds(parcel.contents, id))
  } else {
    result is none
      or itinerary.visits.any(visit => result == visit.id and can_take(book, visit, gear))
  }

  if book.records.get(trailhead_id) is some(record) and record.gear.any(line => line.id == id) {
    return trailhead_id
  }

  for stop, parcel in book.parcels {
    if parcel.contents.gear.any(line => line.id == id) { return stop }
  }

  in_time = itinerary.visits[1..].filter(visit => visit.stop.mile <= gear.needed_by)
  for visit in reverse in_time {
    is_sealed = book.parcels.has(visit.id) or book.records.has(visit.id)
    if visit.stop.supply == :mail and not is_sealed { return visit.id }
  }

  if book.records.has(trailhead_id) { return none }
  if in_time.any(visit => book.parcels.has(visit.id)) { none } else { trailhead_id }
}

pub fn to_pack(book: Book, itinerary: Itinerary, stop: Int) -> List<(Id, Gear)> {
  claim every entry in result {
    book.trip.gear.get(entry.0) == entry.1 and carrier(book, itinerary, entry.0, entry.1) == stop
  }

  claim every id, gear in book.trip.gear {
    if carrier(book, itinerary, id, gear) == stop { result.has((id, gear)) }
  }

  all_gear = book.trip.gear.map((id, gear) => (id, gear))
  all_gear.filter(((id, gear)) => carrier(book, itinerary, id, gear) == stop)
}

// Returns the gear that the hiker could have taken from home.
pub fn unmailed(book: Book) -> List<(Id, Gear)> {
  claim every entry in result { book.trip.gear.has(entry.0) and not is_mailed(book, entry.0) }
  claim every id, gear in book.trip.gear { is_mailed(book, id) or result.has((id, gear)) }

  all_gear = book.trip.gear.map((id, gear) => (id, gear))
  all_gear.filter(
    ((id, _)) => not book.parcels.any(
      (_, parcel) => parcel.contents.gear.any(line => line.id == id)
    )
  )
}
