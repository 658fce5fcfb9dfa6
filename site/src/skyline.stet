// The geometry of the picture of the trail. Places along it are percentages of its length.
import ./rules/plan { Plan }
import ./rules/trip { Miles, Terrain, Trip }

// The picture is 100 units each way, and stops sit in valleys this far from its top.
pub const valley = 74.0

pub fn place_of(trip: Trip, mile: Miles) -> F64 {
  100 * F64(min(mile.units, trip.length.units)) / F64(max(1, trip.length.units))
}

// Returns where the hiker is at the end of a day, if each day of a leg covers as much ground.
pub fn camp(plan: Plan, day: Int) -> F64 {
  var from = 0.0, left_after = plan.itinerary.starts - 1
  for visit in plan.itinerary.visits {
    to = place_of(plan.book.trip, visit.stop.mile)
    if day < visit.arrives {
      return between(from, to, day - left_after, visit.arrives - left_after)
    }

    if day <= visit.last_day() { return to }
    (from, left_after) = (to, visit.last_day())
  }

  between(from, 100, day - left_after, plan.itinerary.finishes - left_after)
}

fn between(from: F64, to: F64, days_done: Int, days: Int) -> F64 {
  from + (to - from) * F64(days_done.clamp(0, max(1, days))) / F64(max(1, days))
}

// The hills between two stops, which are a sketch of the terrain and not a survey.
pub data Hill { from: F64, to: F64, terrain: Terrain }

table peak(terrain: Terrain) -> F64 {
  :gentle  => 11
  :rolling => 24
  :steep   => 44
  :snow    => 66
}

pub fn hills(trip: Trip) -> List<Hill> {
  var found = List<Hill>(), from = 0.0
  for (_, stop) in trip.route() {
    to = place_of(trip, stop.mile)
    found.push(Hill { from, to, terrain: stop.terrain })
    from = to
  }

  found.push(Hill { from, to: 100, terrain: trip.last_terrain })
  found.filter(hill => hill.from < hill.to)
}

// Returns how far the ground is from the top of the picture.
pub fn ground(hills: [Hill], place: F64) -> F64 {
  hill = hills.first_where(hill => place <= hill.to) else return valley
  slope = 1 - (2 * (place - hill.from) / (hill.to - hill.from) - 1).abs()
  crags = 0.86 + 0.09 * (place * 2.3).sin() + 0.05 * (place * 5.9).sin()
  valley - peak(hill.terrain) * slope * (1.5 - 0.5 * slope) * crags
}

// Returns the points of a polygon that fills the picture below a line.
pub fn outline(depth_at: fn(F64) -> F64) -> Text {
  var points = "0,100"
  for step in 0..=250 {
    place = F64(step) / 2.5
    points.add(" {place.to_fixed(1)},{depth_at(place).to_fixed(1)}")
  }

  points + " 100,100"
}

// Says which of these places have room for a name, going from left to right.
pub fn has_room(places: [F64]) -> List<Bool> {
  var room = List<Bool>(), last = -3.0
  for place in places {
    fits = place - last >= 7.5 and place <= 96
    if fits { last = place }
    room.push(fits)
  }

  room
}

expect has_room([2, 10, 12, 20, 99]) == [false, true, false, true, false]
