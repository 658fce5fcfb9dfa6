// When to mail a box, and whether the hiker will get one that's been mailed.
import ./contents { Contents }
import ./days { Day, weekday }
import ./itinerary { Visit }
import ./trip { MarginDays, Stop, Trip, max_rest_days }

pub data Destination { name: Text, hiker: Text, address: Text }

// A box as it was when it went in the mail.
pub data Parcel { to: Destination, mailed_on: Day, contents: Contents }

pub fn destination_of(trip: Trip, stop: Stop) -> Destination {
  Destination { name: stop.name, hiker: trip.hiker, address: stop.address }
}

pub fn delivery_day(stop: Stop, mailed_on: Int) -> Int { mailed_on + stop.transit_days }

pub fn last_held_day(stop: Stop, mailed_on: Int) -> Int {
  delivery_day(stop, mailed_on) + stop.hold_days
}

// The hiker is at the stop on this day, and it's open.
pub spec fn can_call(visit: Visit, day: Int) -> Bool {
  visit.arrives <= day <= visit.arrives + visit.stop.rest_days
    and not visit.stop.closed_on.has(weekday(day))
}

// The stop is closed on every day of the hiker's stay.
pub spec fn never_opens(visit: Visit) -> Bool {
  every day: Int { not can_call(visit, day) }
}

// The hiker can collect a box on a day when they're there, the stop is open, and it holds the box.
pub spec fn can_collect(visit: Visit, mailed_on: Int, day: Int) -> Bool {
  can_call(visit, day) and 0 <= day - mailed_on - visit.stop.transit_days <= visit.stop.hold_days
}

// Returns the first day from `from` to `to` on which the stop is open.
fn first_open_day(stop: Stop, from: Int, to: Int) -> Int? {
  claim if result is some(day) { from <= day <= to and stop.is_open(day) }
  claim every day in from..(result else (to + 1)) { not stop.is_open(day) }

  for day in from..to + 1 {
    if stop.is_open(day) { return day }
  }

  none
}

// Returns the first day of the hiker's stay on which the stop is open.
pub fn open_day(visit: Visit) -> Int? {
  claim if result is some(day) { can_call(visit, day) } else { never_opens(visit) }
  claim every day: Int {
    if can_call(visit, day) { result is some(first) and first <= day }
  }

  first_open_day(visit.stop, visit.arrives, visit.last_day())
}

// Returns the day on which the plan has the hiker buy food, or collect a box that's mailed on time.
// If the stop never opens, that's their arrival, and it's flagged.
pub fn pickup_day(visit: Visit) -> Int { open_day(visit) else visit.arrives }

// Returns the first day on which the hiker can collect a box, or none if they'll miss it.
pub fn collection_day(visit: Visit, mailed_on: Int) -> Int? {
  claim if result is some(day) { can_collect(visit, mailed_on, day) }
  claim every day: Int {
    if can_collect(visit, mailed_on, day) { result is some(first) and first <= day }
  }

  from = max(visit.arrives, delivery_day(visit.stop, mailed_on))
  to = min(visit.last_day(), last_held_day(visit.stop, mailed_on))
  first_open_day(visit.stop, from, to)
}

// Mail goes on this day, and the hiker would collect a box that went then.
pub spec fn can_send_on(visit: Visit, sent: Int) -> Bool {
  weekday(sent) != :sunday and any day: Int { can_collect(visit, sent, day) }
}

// Returns the first day, from `from` on, to mail a box that the hiker will collect. A box that goes
// sooner may come and go while the stop is closed.
pub fn first_working_post(visit: Visit, from: Int) -> Int? {
  claim if result is some(sent) { sent >= from and can_send_on(visit, sent) }
  claim every sent: Int {
    if sent >= from and can_send_on(visit, sent) { result is some(first) and first <= sent }
  }

  for sent in from..visit.last_day() {
    if weekday(sent) != :sunday and collection_day(visit, sent) is not none { return sent }
  }

  none
}

// Returns the day for the helper to mail a box, so that it waits for the hiker for the margin, or
// for as much of that as the stop will hold it.
pub fn mailing_day(visit: Visit, margin: MarginDays) -> Int {
  claim weekday(result) != :sunday

  // A helper who keeps to the date never makes the hiker miss the box or wait for it.
  claim collection_day(visit, result) == open_day(visit)
  claim visit.arrives <= last_held_day(visit.stop, result)

  // Avoiding a Sunday moves the date by no more than a day.
  spec waits = (open_day(visit) else visit.arrives) - delivery_day(visit.stop, result)
  claim (waits - min(margin, visit.stop.hold_days)).abs() <= 1

  stop = visit.stop
  wait = min(margin, stop.hold_days)
  day = pickup_day(visit) - wait - stop.transit_days
  if weekday(day) != :sunday { return day }
  if wait < stop.hold_days { day - 1 } else { day + 1 }
}

// Returns the fewest further rest days after which the stop is open, and has the box if one was
// mailed. It's none if no wait will do.
pub fn days_to_wait(visit: Visit, mailed_on: Int?) -> Int? {
  longest = Visit { ..visit, stop: Stop { ..visit.stop, rest_days: max_rest_days } }
  day = try (if mailed_on is some(mailed) {
    collection_day(longest, mailed)
  } else {
    open_day(longest)
  })

  max(0, day - visit.last_day())
}
