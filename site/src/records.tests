// What the hiker took from home, or bought in a town. Today is Monday, March 1, 2027.
import test_tabs { BrowserTab, css }
import ./pages { flags_at, open_book }
import ./rules/book { Book }
import ./rules/examples { alder, birch, cedar, monday, replanned, town_trip }
import ./rules/pantry { Gear }
import ./rules/trip { Trip, trailhead_id }

with test_tabs

const axe = 21

// The hiker reached Alder on February 25 and Birch on the 27th, and gets to Cedar on March 6.
fn a_week_in() -> Book { Book(Trip { ..town_trip(), starts: monday - 6 }) }

fn axe_for_cedar() -> Book {
  replanned(Book(town_trip()), trip => {
    trip.stops[cedar].supply = :mail
    trip.gear[axe] = Gear { name: "Ice axe", ounces: 12, needed_by: 200 }
  })
}

fn listed(tab: BrowserTab) -> List<Text> { tab.texts(css(".attention .notice")) }

fn not_recorded(what: Str) -> List<Text> {
  ["Not recorded yet. The plan counts on what you took from here: {what}."]
}

test "once the start is behind me, a lasting warning names the days that the plan counts on" {
  tab = open_book(Book(town_trip()))
  expect flags_at(tab, trailhead_id) == not_recorded("3 days of food")
  tab.click("Skip Alder")
  tab.reload()
  expect flags_at(tab, trailhead_id) == not_recorded("5 days of food")
  expect tab.texts(css(".attention [data-tone=warning]")) == ["Trailhead: Not recorded yet"]
}

test "there's no such warning on the first day" {
  expect listed(open_book(Book(Trip { ..town_trip(), starts: monday }))).is_empty()
}

test "a town's purchase has the warning once I've left" {
  tab = open_book(a_week_in())
  expect flags_at(tab, trailhead_id) == not_recorded("3 days of food")
  expect flags_at(tab, alder) == not_recorded("2 days of food")
  expect flags_at(tab, birch) == not_recorded("7 days of food")
  expect flags_at(tab, cedar).is_empty()
}

test "the warning names gear that has moved into the box from home" {
  tab = open_book(axe_for_cedar())
  tab.click("Skip Cedar")
  expect flags_at(tab, trailhead_id) == not_recorded("3 days of food, Ice axe")
}
