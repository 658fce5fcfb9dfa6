// A small hike that the tests share, whose dates are easy to work out by hand.
import ./trip { Id, Stop, Trip }

// March 1, 2027.
pub const monday = 20_878

pub const alder = 1
pub const birch = 2
pub const cedar = 3

// At 10 miles a day from Monday, the hiker reaches Alder on Wednesday (+2), Birch on Friday (+4)
// and Cedar on Tuesday (+8), and finishes on Thursday (+10).
pub fn small_trip() -> Trip {
  var stops = Map<Id, Stop>()
  stops[cedar] = Stop { name: "Cedar", mile: 90, address: "3 Cedar St", hold_days: 5 }
  stops[alder] = Stop { name: "Alder", mile: 30, address: "1 Alder St", has_shop: true }
  stops[birch] = Stop {
    name: "Birch",
    mile: 50,
    address: "2 Birch St",
    closed_on: [:saturday, :sunday],
  }

  Trip { name: "Small Trail", starts: monday, length: 110, pace: 10, stops }
}
