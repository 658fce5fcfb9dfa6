// Works out when the hiker reaches each stop.
import ./days { Day }
import ./trip { Miles, Pace, Stop, Terrain, Trip, trailhead_id }

// The hiker arrives at the end of a day's walk, stays for the rest days, and then walks on.
pub data Visit { key id: Int, stop: Stop, arrives: Int }

pub fn Visit.last_day(self) -> Int { @arrives + @stop.rest_days }

pub fn Visit.is_trailhead(self) -> Bool { @id == trailhead_id }

// The first visit is to the trailhead, on the eve of the hike, so that the food which is carried
// from home can be planned as any other box is. The trail days run from `starts` to `finishes`.
pub type Itinerary {
  pub readonly visits: List<Visit>,
  pub readonly starts: Int,
  pub readonly finishes: Int,
}
  claim @visits.size >= 1 and @visits[0] == trailhead_visit(@visits[0].stop.name, @starts)
  claim are_in_order(@visits)
  claim every visit in @visits { visit.last_day() < @finishes }

  // These loose bounds show that sums on the plan's days can't overflow.
  claim 0 < @starts and @finishes < 1 << 60

  // The visits follow the trail, and no stop has two.
  claim every later in 0..@visits.size {
    every earlier in 0..later {
      @visits[earlier].id != @visits[later].id
        and @visits[earlier].stop.mile <= @visits[later].stop.mile
    }
  }

spec fn are_in_order(visits: [Visit]) -> Bool {
  every later in 0..visits.size {
    every earlier in 0..later { visits[earlier].last_day() < visits[later].arrives }
  }
}

// A tenth of a mile has the terrain of the first stop past it, even if that one isn't visited.
spec fn terrain_at(trip: Trip, tenth: Int) -> Terrain {
  trip.route().first_where(entry => tenth < entry.1.mile.units)?.1.terrain else trip.last_terrain
}

// Adds up the trail between two points, a tenth of a mile at a time, in thousandths of a usual
// mile.
spec fn effort_between(trip: Trip, from: Int, to: Int) -> Int {
  range_list(from, to).sum(tenth => terrain_at(trip, tenth).effort)
}

// The hiker sets out the morning after their rest days. `day` is the first by whose end they've
// covered the trail to `mile`.
spec fn is_reached_on(trip: Trip, from: Visit, mile: Miles, day: Int) -> Bool {
  opaque
  days = day - (from.arrives + from.stop.rest_days)
  effort = effort_between(trip, from.stop.mile.units, mile.units)
  days >= 1
    and days * trip.pace * 1000 >= effort
    and (days == 1 or (days - 1) * trip.pace * 1000 < effort)
}

// A check-in stands, unless the hiker is still at the stop before on that day.
spec fn follows(trip: Trip, before: Visit, visit: Visit) -> Bool {
  if visit.stop.checked_in is some(day) {
    visit.arrives == max(day, before.arrives + before.stop.rest_days + 1)
  } else {
    is_reached_on(trip, before, visit.stop.mile, visit.arrives)
  }
}

pub fn Itinerary.new(trip: Trip) -> Itinerary {
  claim result.starts == trip.starts

  // The hiker visits every stop that isn't skipped, and no other.
  claim every visit in result.visits {
    visit.is_trailhead()
      or (trip.stops.get(visit.id) == visit.stop
        and not visit.stop.is_skipped
        and visit.stop.mile < trip.length)
  }

  claim every id, stop in trip.stops {
    if not stop.is_skipped and stop.mile < trip.length {
      result.visits.any(visit => visit.id == id and visit.stop == stop)
    }
  }

  // Each date follows from the one before, by the pace, the terrain, rest days and check-ins.
  claim result.visits[0].arrives == trip.starts - 1 and result.visits[0].stop.rest_days == 0
  claim every at in 1..result.visits.size {
    follows(trip, result.visits[at - 1], result.visits[at])
  }

  claim is_reached_on(trip, result.visits[result.visits.size - 1], trip.length, result.finishes)

  var visits: List<Visit> = [trailhead_visit(trip.trailhead, trip.starts)]
  var leaves_after = trip.starts - 1, walked = 0, effort: Size = 0
  route = trip.route()
  for at, (id, stop) in route {
    invariant visits.size >= 1 and leaves_after == visits[visits.size - 1].last_day()

    // The dates so far are right, and `effort` is that of the trail since the last visit.
    invariant every i in 1..visits.size { follows(trip, visits[i - 1], visits[i]) }
    invariant effort == effort_between(trip, visits[visits.size - 1].stop.mile.units, walked)
    invariant walked == if at == 0 { 0 } else { min(route[at - 1].1.mile.units, trip.length.units) }
    invariant effort <= walked * 160 and leaves_after <= 50_000 + at * 2_000
    invariant every entry in route[..at] {
      if trip.calls_at(entry.1) {
        visits.any(visit => visit.id == entry.0 and visit.stop == entry.1)
      }
    }

    invariant every visit in visits {
      every later in at..route.size { visit.id != route[later].0 }
    }

    proof even_ground_adds(
      trip,
      visits[visits.size - 1],
      walked,
      min(stop.mile.units, trip.length.units),
      stop.terrain,
    )

    effort += effort_of(walked, min(stop.mile.units, trip.length.units), stop.terrain)
    walked = min(stop.mile.units, trip.length.units)
    if not trip.calls_at(stop) { continue }

    expected = stop.checked_in else (leaves_after + walking_days(effort, trip.pace))

    // A check-in can't put the hiker here while they're still at the stop before.
    arrives = max(expected, leaves_after + 1)

    // This is the one new date, and the invariant has the rest.
    prove follows(trip, visits[visits.size - 1], Visit { id, stop, arrives })
    visits.push(Visit { id, stop, arrives })
    leaves_after = arrives + stop.rest_days
    effort = 0
  }

  proof even_ground_adds(
    trip,
    visits[visits.size - 1],
    walked,
    trip.length.units,
    trip.last_terrain,
  )
  effort += effort_of(walked, trip.length.units, trip.last_terrain)
  Itinerary {
    visits,
    starts: trip.starts,
    finishes: leaves_after + walking_days(effort, trip.pace),
  }
}

// Trail that's all of one terrain adds its length times that terrain's effort to a leg.
proof fn even_ground_adds(trip: Trip, left: Visit, from: Int, to: Int, terrain: Terrain) {
  spec start = left.stop.mile.units

  require start <= from <= to
  require every tenth in from..to { terrain_at(trip, tenth) == terrain }

  claim effort_between(trip, start, to)
    == effort_between(trip, start, from) + (to - from) * terrain.effort

  sum_bounds(
    range_list(from, to),
    tenth => terrain_at(trip, tenth).effort,
    terrain.effort,
    terrain.effort,
  )
}

pub fn Itinerary.day_count(self) -> Int { @finishes - @starts + 1 }

pub fn Itinerary.visit_to(self, id: Int) -> Visit? { @visits.first_where(visit => visit.id == id) }

// A visit is behind the hiker once its last day has gone, which for the start is
// the hike's first day, or once they've checked in further on.
pub spec fn Itinerary.is_behind(self, visit: Visit, today: Int) -> Bool {
  any at in 0..@visits.size {
    @visits[at] == visit
      and (today > (if at == 0 { @starts } else { visit.arrives + visit.stop.rest_days })
        or any later in at + 1..@visits.size { @visits[later].stop.checked_in is not none })
  }
}

// The page can't know where the hiker really is, so it goes by the plan's dates and the check-ins.
// The visit to the trailhead is on the eve of the hike, but they're still there the next morning.
pub fn Itinerary.has_left(self, visit: Visit, today: Int) -> Bool {
  claim if @visits.has(visit) { result == @is_behind(visit, today) }

  last_day_there = if visit.is_trailhead() { @starts } else { visit.last_day() }
  today > last_day_there
    or @visits.any(later => later.arrives > visit.arrives and later.stop.checked_in is not none)
}

pub fn Itinerary.visit_before(self, id: Int) -> Visit? {
  position = try @visits.find_where(visit => visit.id == id)
  @visits.get(position - 1)
}

// Fixes the day of one arrival. Earlier ones that have no check-in are fixed where the plan has
// them, or a later change of pace would rewrite the past.
pub fn check_in(edit trip: Trip, id: Int, day: Day) {
  claim if (old trip).stops.get(id) is some(was) and (old trip).calls_at(was) {
    trip.stops.get(id) is some(now) and now.checked_in == day
  }

  // No other check-in is changed, even one that doesn't fit the plan, and nor is anything else
  // about a stop.
  claim every other, was in old trip.stops {
    trip.stops.get(other) is some(now)
      and now == Stop { ..was, checked_in: now.checked_in }
      and (other == id or was.checked_in is none or now.checked_in == was.checked_in)
  }

  visits = Itinerary(trip).visits
  position = visits.find_where(visit => visit.id == id) else return
  for visit in visits[..position + 1] {
    if edit trip.stops.get(visit.id) is some(stop) {
      if visit.id == id {
        stop.checked_in = day
      } else if stop.checked_in is none {
        stop.checked_in = Day.of(visit.arrives)
      }
    }
  }
}

fn trailhead_visit(name: Str, starts: Int) -> Visit {
  Visit { id: trailhead_id, stop: Stop { name, mile: 0, has_shop: true }, arrives: starts - 1 }
}

// Effort is counted in thousandths of an ordinary mile, and `from` and `to` are in tenths of a
// mile.
fn effort_of(from: Int, to: Int, terrain: Terrain) -> Size { (to - from) * terrain.effort }

// Part of a day counts as a whole one, so that the food never runs short by rounding.
fn walking_days(effort: Size, pace: Pace) -> Int {
  claim result >= 1 and result * pace * 1000 >= effort
  claim result == 1 or (result - 1) * pace * 1000 < effort

  max(1, effort.ceil_div(pace * 1000))
}
