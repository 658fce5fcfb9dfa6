import test_tabs { BrowserTab, css, open_tab }
import ../pages { arrivals, listed, mailings, open_book, saved_book, small_book, supplies }
import ../rules/book { Book }
import ../rules/examples { birch, cedar, long_book, replanned }
import ../rules/trip { Tenths, Terrain, Trip }

with test_tabs

test "a new stop takes its place by its mile, and splits a box" {
  tab = open_book(small_book())
  tab.click("Add a stop")
  tab.type("Name", " Beech ")
  tab.type("Trail mile", "70")
  tab.type("Days in the mail", "2")
  tab.click("Sun")
  tab.click("Save stop")
  expect tab.texts(css(".stop h3")) == ["Trailhead", "Alder", "Birch", "Beech", "Cedar", "Finish"]
  expect supplies(tab)[2..4] == ["2 days of food", "2 days of food"]
  expect mailings(tab)[3] == "Mail Mon, Mar 15"
  expect tab.texts(css(".attention .notice"))
    == ["Beech: Closed on Sunday, when you arrive", "Beech: No address"]
}

test "a stop needs a name, a mile on the trail and an open day" {
  tab = open_book(small_book())
  tab.click("Add a stop")
  tab.type("Trail mile", "110")
  tab.click("Save stop")
  expect tab.is_visible("Enter a name.")
  tab.type("Name", "Beech")
  tab.click("Save stop")
  expect tab.is_visible("Enter a mile between the start and the finish, at 110.")
  tab.type("Trail mile", "70")
  for day in ["Mon", "Tue", "Wed", "Thu", "Fri", "Sat", "Sun"] { tab.click(day) }
  tab.click("Save stop")
  expect tab.is_visible("Tick at least one day.")
  tab.click("Cancel")
  expect tab.count(css(".stop")) == 5 and tab.is_disabled("Undo")
}

test "editing a stop keeps its rest days, and saving it unchanged changes nothing" {
  tab = open_book(small_book())
  tab.click("Edit Birch")
  tab.click("Save stop")
  expect tab.is_disabled("Undo")
  tab.click("Add a rest day at Birch")
  tab.click("Edit Birch")
  tab.type("Resupply", "buy")
  tab.click("Save stop")
  expect supplies(tab)[2] == "Buy 5 days of food"
}

test "a half-filled form is forgotten when it's canceled" {
  tab = open_book(small_book())
  tab.click("Edit Alder")
  tab.type("Name", "Ash")
  tab.press("escape")
  tab.click("Edit Alder")
  expect tab.value("Name") == "Alder"
}

test "deleting a stop keeps its mailed box, and the toast only undoes the deletion" {
  tab = open_book(small_book(mailed: [birch]))
  tab.click("Edit Birch")
  tab.click("Delete stop")
  expect arrivals(tab).last() == "Deleted"
  tab.click("Undo that")
  expect mailings(tab)[2] == "Mailed Mar 10"

  tab.click("Edit Alder")
  tab.click("Delete stop")
  tab.click("Skip Cedar")
  tab.click("Undo that")
  expect arrivals(tab) == ["Mon Mar 15", "Fri Mar 19", "Skipped", "Thu Mar 25"]
}

test "a form that's open doesn't undo another tab's change to the same stop" {
  first = open_book(small_book())
  second = open_tab("/")
  first.click("Edit Alder")
  first.type("Days it holds a box", "9")
  second.click("Edit Alder")
  second.type("Trail mile", "20")
  second.click("Wed")
  second.click("Save stop")
  first.click("Save stop")
  expect second.is_visible("Mile 20 · holds 9 days")
  expect second.texts(css("#stop-1 .shut")) == ["W"]
}

test "the toast brings a stop back even if other changes have come and gone since" {
  tab = open_book(small_book())
  tab.click("Edit Alder")
  tab.click("Delete stop")
  tab.click("Skip Cedar")
  tab.click("Put back Cedar")
  tab.click("Undo that")
  expect arrivals(tab) == ["Mon Mar 15", "Wed Mar 17", "Fri Mar 19", "Tue Mar 23", "Thu Mar 25"]
}

fn snowy_book() -> Book {
  replanned(long_book(), trip => trip.stops[cedar].terrain = :snow)
}

fn delete(tab: BrowserTab, name: Str) {
  tab.click("Edit {name}")
  tab.click("Delete stop")
}

fn question(from: Int, to: Int, was: Str, becomes: Str) -> Text {
  "Miles {from} to {to} would change from {was} to {becomes}. Skipping the stop keeps the terrain as it is."
}

fn finish(tab: BrowserTab) -> Text { tab.texts(css(".figures dd"))[0] }

test "deleting the stop after the snow asks first, and a no changes nothing" {
  tab = open_book(snowy_book())
  delete(tab, "Cedar")
  expect tab.is_visible(question(150, 210, "Snow", "Rolling"))
  tab.press("escape")
  tab.click("Cancel")
  expect saved_book(tab) == snowy_book() and tab.is_disabled("Undo")
  expect finish(tab) == "Tue, Mar 23"
  tab.click("Skip Cedar")
  expect finish(tab) == "Tue, Mar 23"
}

test "a yes deletes the stop, and either Undo brings it back with its snow" {
  tab = open_book(snowy_book())
  delete(tab, "Cedar")
  tab.click("Delete it")
  expect finish(tab) == "Sat, Mar 20" and tab.is_visible("Deleted Cedar.")
  tab.click(each("Undo", "Undo that"))
  expect finish(tab) == "Tue, Mar 23" and saved_book(tab).trip == snowy_book().trip
}

test "deleting the stop before the snow asks too, and one on even ground doesn't" {
  snowy = open_book(snowy_book())
  delete(snowy, "Birch")
  expect snowy.is_visible(question(60, 150, "Rolling", "Snow"))
  rolling = open_book(long_book())
  delete(rolling, "Cedar")
  expect rolling.is_visible("Deleted Cedar.")
}

test "the terrain after the last stop only counts once no stop is past the finish" {
  tab = open_book(long_book())
  tab.click("Edit the hike")
  tab.type("Length in miles", "0")
  tab.click("Save details")
  expect tab.is_visible("Enter how long the hike is.")
  tab.type("Length in miles", "205")
  tab.type("Terrain after the last stop", "snow")
  tab.click("Save details")
  expect finish(tab) == "Sun, Mar 14" and listed(tab).is_empty()

  delete(tab, "Cedar")
  expect tab.is_visible(question(150, 205, "Rolling", "Snow"))
  tab.click("Delete it")
  expect finish(tab) == "Tue, Mar 16" and listed(tab) == ["Birch: Mailed box is 2 days short"]
}

test "the question is asked again if another tab has changed the terrain meanwhile" {
  first = open_book(snowy_book())
  second = open_tab("/")
  delete(first, "Cedar")
  delete(second, "Birch")
  second.click("Delete it")
  first.click("Delete it")
  expect first.is_visible(question(60, 210, "Snow", "Rolling"))
  expect saved_book(first).trip.stops.has(cedar)
}

test "a yes does nothing if another tab has deleted that stop meanwhile" {
  first = open_book(snowy_book())
  second = open_tab("/")
  for tab in [first, second] { delete(tab, "Cedar") }
  for tab in [second, first] { tab.click("Delete it") }
  expect second.is_visible("Undo that") and not first.is_visible("Undo that")
  expect not first.is_visible("Delete it") and first.is_disabled("Undo")
}

// There are few enough miles that stops often share one, or lie at or past the finish.
type Mile = Int where 0 <= it <= 7
type StopId = Int where 1 <= it <= 3
data Waypoint { mile: Mile, terrain: Terrain, is_skipped: Bool }

// A mile has the terrain of the nearest stop that's past its start, and of the older in a tie.
fn terrain_of_mile(trip: Trip, mile: Int) -> Terrain {
  ahead = trip.stops.values().filter(stop => stop.mile.units > mile * 10)
  ahead.min_by(stop => stop.mile.units)?.terrain else trip.last_terrain
}

test "deleting any stop asks just when a mile's terrain would change, and names just those miles" (
  waypoints: (Waypoint, Waypoint, Waypoint),
  last_terrain: Terrain,
  length: Mile,
  id: StopId,
) {
  set_time_limit(120s)
  before = replanned(small_book(), trip => {
    (trip.length, trip.last_terrain) = (Tenths.units(length * 10), last_terrain)
    for at, waypoint in [waypoints.0, waypoints.1, waypoints.2] {
      edit stop = trip.stops[at + 1]
      stop.mile = Tenths.units(waypoint.mile * 10)
      (stop.terrain, stop.is_skipped) = (waypoint.terrain, waypoint.is_skipped)
    }
  })

  after = replanned(before, trip => trip.stops.retain((other, _) => other != id))
  var miles = List<Int>()
  for mile in 0..length {
    if terrain_of_mile(before.trip, mile) != terrain_of_mile(after.trip, mile) { miles.push(mile) }
  }

  tab = open_book(before)
  delete(tab, before.trip.stops[id].name)
  if not miles.is_empty() {
    for mile in miles {
      (was, becomes) = (terrain_of_mile(before.trip, mile), terrain_of_mile(after.trip, mile))
      expect tab.is_visible(question(miles[0], miles[0] + miles.size, was.label, becomes.label))
    }

    expect saved_book(tab) == before
    tab.click("Delete it")
  }

  expect saved_book(tab).trip == after.trip
}
