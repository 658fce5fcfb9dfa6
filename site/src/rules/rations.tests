import ./examples {
  alder, birch, cedar, monday, parcel_for, recorded, small_trip, spans, town_trip,
}
import ./post { Parcel }
import ./trip { Id, Supply, Trip, trailhead_id }

fn allotted(
  trip: Trip,
  parcels: Map<Id, Parcel> = Map(),
  records: List<(Int, Int)> = [],
) -> List<Text> {
  var book = recorded(Book(trip), records)
  for stop, parcel in parcels { _ = book.mail(stop, parcel) }
  spans(allot(Itinerary(trip), book), trip)
}

// A box for four days, which reaches Birch on the Monday that the hike starts.
fn mailed_to_birch() -> Map<Id, Parcel> {
  var parcels = Map<Id, Parcel>()
  parcels[birch] = parcel_for(small_trip(), birch, 4, monday - 5)
  parcels
}

test "each box lasts until the hiker reaches the next" {
  expect allotted(small_trip()) == [
    "1-3 unsent_box Trailhead",
    "4-5 unsent_box Alder",
    "6-9 unsent_box Birch",
    "10-11 unsent_box Cedar",
  ]
}

test "a stop with no resupply, or a skipped one, leaves its days to the one before" {
  var trip = small_trip()
  trip.stops[alder].supply = :buy
  trip.stops[birch].supply = :nothing
  trip.stops[cedar].is_skipped = true
  expect allotted(trip) == ["1-3 unsent_box Trailhead", "4-11 purchase Alder"]
}

test "a rest day eats from that stop's box, unless it's spent waiting for the stop to open" {
  var trip = small_trip()
  trip.stops[alder].rest_days = 1
  trip.stops[birch].rest_days = 3
  expect allotted(trip)[1..3] == ["4-8 unsent_box Alder", "9-13 unsent_box Birch"]
}

test "the days that a mailed box can't stretch to are bought at the last shop" {
  var trip = small_trip()
  trip.stops[birch].rest_days = 2
  expect allotted(trip, mailed_to_birch())[2..4] == ["6-9 mailed_box Birch", "10-11 top_up Alder"]
  trip.stops[birch].has_shop = true
  expect allotted(trip, mailed_to_birch())[3] == "10-11 top_up Birch"
}

test "a missed box feeds nobody, and nor does a shop that's closed" {
  var trip = small_trip()
  trip.stops[alder].rest_days = 1
  trip.stops[birch].has_shop = true
  expect allotted(trip, mailed_to_birch())[2] == "7-10 top_up Alder"
  trip.stops[alder].has_shop = false
  expect allotted(trip, mailed_to_birch())[2] == "7-10 top_up Trailhead"
}

test "a mailed box is used even if its stop is no longer meant to have one" {
  var trip = small_trip()
  trip.stops[birch].supply = :nothing
  expect allotted(trip, mailed_to_birch())[2] == "6-9 mailed_box Birch"
}

test "a record is allotted no more days than it gives, and none past the next resupply" {
  expect allotted(town_trip(), records: [(trailhead_id, 2), (alder, 0), (birch, 9)]) == [
    "1-2 recorded Trailhead",
    "3-3 top_up Trailhead",
    "4-5 top_up Alder",
    "6-12 recorded Birch",
    "13-16 purchase Cedar",
  ]
}

test "a recorded purchase is its stop's resupply, whatever the stop is set to" {
  var trip = town_trip()
  trip.stops[birch].supply = each(Supply.mail, Supply.nothing)
  expect allotted(trip, records: [(birch, 5)])[2..4]
    == ["6-10 recorded Birch", "11-12 top_up Birch"]
}

test "a recorded purchase feeds nothing while its stop is skipped, deleted or past the finish" {
  var trip = town_trip()
  match each(0..3) {
    0 => trip.stops[birch].is_skipped = true
    1 => _ = trip.stops.swap_remove(birch)
    else => trip.length = 70
  }

  expect allotted(trip, records: [(birch, 7)]) == allotted(trip)
}

test "a mailed box stays its stop's resupply, even if a purchase is recorded there" {
  var trip = small_trip()
  trip.stops[birch].supply = :buy
  expect allotted(trip, mailed_to_birch(), records: [(birch, 2)])[2] == "6-9 mailed_box Birch"
}
