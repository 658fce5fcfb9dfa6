// Works out when the hiker reaches each stop.
import ./days { Day }
import ./trip { Pace, Stop, Terrain, Trip, trailhead_id }

// The hiker arrives at the end of a day's walk, stays for the rest days, and then walks on.
pub data Visit { key id: Int, stop: Stop, arrives: Int }

pub fn Visit.last_day(self) -> Int { @arrives + @stop.rest_days }

pub fn Visit.is_trailhead(self) -> Bool { @id == trailhead_id }

// The first visit is to the trailhead, on the eve of the hike, so that the food which is carried
// from home can be planned as any other box is. The trail days run from `starts` to `finishes`.
pub type Itinerary {
  pub readonly visits: List<Visit>,
  pub readonly starts: Int,
  pub readonly finishes: Int,
}
  claim @visits.size >= 1 and @visits[0] == trailhead_visit(@visits[0].stop.name, @starts)
  claim are_in_order(@visits)
  claim every visit in @visits { visit.last_day() < @finishes }

spec fn are_in_order(visits: [Visit]) -> Bool {
  every later in 0..visits.size {
    every earlier in 0..later { visits[earlier].last_day() < visits[later].arrives }
  }
}

pub fn Itinerary.new(trip: Trip) -> Itinerary {
  claim result.starts == trip.starts

  // The hiker visits every stop that isn't skipped, and no other.
  claim every visit in result.visits {
    visit.is_trailhead()
      or (trip.stops.get(visit.id) == visit.stop
        and not visit.stop.is_skipped
        and visit.stop.mile < trip.length)
  }

  claim every id, stop in trip.stops {
    if not stop.is_skipped and stop.mile < trip.length {
      result.visits.any(visit => visit.id == id and visit.stop == stop)
    }
  }

  var visits: List<Visit> = [trailhead_visit(trip.trailhead, trip.starts)]
  var leaves_after = trip.starts - 1, walked = 0, effort: Size = 0
  for (id, stop) in trip.route() {
    invariant are_in_order(visits) and visits.all(visit => visit.last_day() <= leaves_after)

    effort += effort_of(walked, min(stop.mile.units, trip.length.units), stop.terrain)
    walked = min(stop.mile.units, trip.length.units)
    if not trip.calls_at(stop) { continue }

    expected = stop.checked_in else (leaves_after + walking_days(effort, trip.pace))

    // A check-in can't put the hiker here while they're still at the stop before.
    arrives = max(expected, leaves_after + 1)
    visits.push(Visit { id, stop, arrives })
    leaves_after = arrives + stop.rest_days
    effort = 0
  }

  effort += effort_of(walked, trip.length.units, trip.last_terrain)
  Itinerary {
    visits,
    starts: trip.starts,
    finishes: leaves_after + walking_days(effort, trip.pace),
  }
}

pub fn Itinerary.day_count(self) -> Int { @finishes - @starts + 1 }

pub fn Itinerary.visit_to(self, id: Int) -> Visit? { @visits.first_where(visit => visit.id == id) }

// The page can't know where the hiker really is, so it goes by the plan's dates and the check-ins.
// The visit to the trailhead is on the eve of the hike, but they're still there the next morning.
pub fn Itinerary.has_left(self, visit: Visit, today: Int) -> Bool {
  last_day_there = if visit.is_trailhead() { @starts } else { visit.last_day() }
  today > last_day_there
    or @visits.any(later => later.arrives > visit.arrives and later.stop.checked_in is not none)
}

pub fn Itinerary.visit_before(self, id: Int) -> Visit? {
  position = try @visits.find_where(visit => visit.id == id)
  @visits.get(position - 1)
}

// Fixes the day of one arrival. The earlier ones are fixed where the plan has them, or a later
// change of pace would rewrite the past.
pub fn check_in(edit trip: Trip, id: Int, day: Day) {
  visits = Itinerary(trip).visits
  position = visits.find_where(visit => visit.id == id) else return
  for visit in visits[..position + 1] {
    if edit trip.stops.get(visit.id) is some(stop) {
      stop.checked_in = if visit.id == id { day } else { Day.of(visit.arrives) }
    }
  }
}

fn trailhead_visit(name: Str, starts: Int) -> Visit {
  Visit { id: trailhead_id, stop: Stop { name, mile: 0, has_shop: true }, arrives: starts - 1 }
}

// Effort is counted in thousandths of an ordinary mile, and `from` and `to` are in tenths of a
// mile.
fn effort_of(from: Int, to: Int, terrain: Terrain) -> Size { (to - from) * terrain.effort }

// Part of a day counts as a whole one, so that the food never runs short by rounding.
fn walking_days(effort: Size, pace: Pace) -> Int {
  claim result >= 1 and result * pace * 1000 >= effort
  claim result == 1 or (result - 1) * pace * 1000 < effort

  max(1, effort.ceil_div(pace * 1000))
}
