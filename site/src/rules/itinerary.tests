import ./examples { alder, birch, cedar, monday, small_trip }

// Returns each arrival and then the finish, in days after the start.
fn dates(trip: Trip) -> List<Int> {
  itinerary = Itinerary(trip)
  itinerary.visits[1..].map(visit => visit.arrives - monday) + [itinerary.finishes - monday]
}

test "stops are reached in the order of their miles" {
  expect dates(small_trip()) == [2, 4, 8, 10]
  expect Itinerary(small_trip()).day_count() == 11
}

test "part of a day counts as a whole one" {
  expect dates(Trip { ..small_trip(), pace: 19 }) == [1, 3, 6, 8]
  expect dates(Trip { ..small_trip(), pace: 20 }) == [1, 2, 4, 5]
}

test "a rest day moves all that comes after it" {
  var trip = small_trip()
  trip.stops[alder].rest_days = 2
  expect dates(trip) == [2, 6, 10, 12]
}

test "a skipped stop's rest days go, but its terrain still has to be walked" {
  var trip = small_trip()
  trip.stops[birch] = Stop { ..trip.stops[birch], terrain: :snow, rest_days: 3, is_skipped: true }

  // 20 miles of snow count as 32, and 40 more make 72.
  expect dates(trip) == [2, 10, 12]
}

test "stops at or past the finish are left out" {
  expect dates(Trip { ..small_trip(), length: 90 }) == [2, 4, 8]
  expect dates(Trip { ..small_trip(), length: 35 }) == [2, 3]
}

test "two stops at the same mile are a day apart" {
  var trip = small_trip()
  trip.stops[birch].mile = 30
  expect dates(trip) == [2, 3, 9, 11]
}

test "a check-in fixes its date, and the pace only moves what follows" {
  var trip = Trip { ..small_trip(), pace: 20 }
  trip.stops[alder].checked_in = monday + 5
  expect dates(trip) == [5, 6, 8, 9]
}

test "a check-in can't come before the hiker has left the stop before" {
  var trip = small_trip()
  trip.stops[cedar].checked_in = monday
  expect dates(trip) == [2, 4, 5, 7]
}

test "each kind of terrain takes its own time" {
  // At five miles a day, 500 miles take a day for each percent of effort.
  days = [Terrain.gentle, :rolling, :steep, :snow].map(last_terrain => {
    Itinerary(Trip { name: "", starts: monday, length: 500, pace: 5, last_terrain }).day_count()
  })

  expect days == [85, 100, 125, 160]
}

test "after a check-in, no pace moves that stop or any before it" (pace: Pace, late: Day) {
  position = each(1..=3)
  var trip = small_trip()
  before = Itinerary(trip).visits
  day = max(late, before[position - 1].arrives + 1)
  check_in(edit trip, before[position].id, day)
  trip.pace = pace
  after = Itinerary(trip).visits
  expect after[..position].map(visit => visit.arrives)
    == before[..position].map(visit => visit.arrives)
  expect after[position].arrives == day
  expect after[position + 1..].all(visit => visit.stop.checked_in is none)
}
