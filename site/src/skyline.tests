import ./rules/examples { birch, small_trip }

test "the hills follow the terrain, and each stop is in a valley" {
  var trip = Trip { ..small_trip(), length: 100, last_terrain: :gentle }
  trip.stops[birch].terrain = :snow
  land = hills(trip)
  expect land.map(hill => hill.terrain) == [:rolling, :snow, :rolling, :gentle]
  expect land.map(hill => hill.to) == [30, 50, 90, 100]
  expect ground(land, 50) == valley
  expect ground(land, 40) < ground(land, 70) < ground(land, 95)
}
