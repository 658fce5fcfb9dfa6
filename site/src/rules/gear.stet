// Decides which box each piece of gear travels in.
import ./book { Book }
import ./itinerary { Itinerary }
import ./pantry { Gear }
import ./trip { Id, trailhead_id }

// Returns the stop whose box has this gear. That's the mailed box that it went in, or else the last
// unsent one before it's needed. It's none if all of those were mailed without it, since by then
// the hiker may have left home.
pub fn carrier(book: Book, itinerary: Itinerary, id: Id, gear: Gear) -> Int? {
  for stop, parcel in book.parcels {
    if parcel.contents.gear.any(line => line.id == id) { return stop }
  }

  in_time = itinerary.visits[1..].filter(visit => visit.stop.mile <= gear.needed_by)
  for visit in reverse in_time {
    if visit.stop.supply == :mail and not book.parcels.has(visit.id) { return visit.id }
  }

  if in_time.any(visit => book.parcels.has(visit.id)) { none } else { trailhead_id }
}

pub fn to_pack(book: Book, itinerary: Itinerary, stop: Int) -> List<(Id, Gear)> {
  all_gear = book.trip.gear.map((id, gear) => (id, gear))
  all_gear.filter(((id, gear)) => carrier(book, itinerary, id, gear) == stop)
}
