// What the page says to buy when a mailed box falls short. Today is Monday, March 1, 2027.
import test_tabs { BrowserTab, css, open_tab }
import ./pages { changed, flags_at, on_calendar, open_book }
import ./rules/book { Book }
import ./rules/examples { alder, birch, cedar, monday, parcel_for, replanned, small_trip }
import ./rules/trip { Id, Stop, Trip, trailhead_id }

with test_tabs

const behind = "That's behind you now, so check that you have it."

// The hike began on February 23, and the hiker reached Alder on the 26th. Alder's box feeds them up
// to March 6, which at this pace is the day that they reach Cedar.
fn open_hike(change: fn(edit Trip)) -> BrowserTab {
  var stops = Map<Id, Stop>()
  stops[alder] = Stop { name: "Alder", mile: 60, checked_in: monday - 3 }
  stops[birch] = Stop { name: "Birch", mile: 120, supply: :nothing, has_shop: true }
  stops[cedar] = Stop { name: "Cedar", mile: 180, has_shop: true }
  trip = Trip { ..small_trip(), starts: monday - 6, length: 240, pace: 15, stops }

  var book = Book(trip)
  for (id, days, mailed_on) in [(alder, 8, monday - 12), (cedar, 4, monday - 4)] {
    _ = book.mail(id, parcel_for(trip, id, days, mailed_on))
  }

  open_book(replanned(book, change))
}

// Returns the small print of each top-up on a stop's card.
fn top_ups_at(tab: BrowserTab, stop: Int) -> List<Text> {
  tab.texts(css("#stop-{stop} [data-kind=top_up] small"))
}

test "a town is behind the hiker once they've left it, with no later check-in" {
  (dry_fork, juniper_wells) = (1, 2)
  tab = open_tab("/")
  tab.type("Pace", "14")
  flag = "Mailed box is 1 day short. Buy 1 day of food at Dry Fork. {behind}"
  expect flags_at(tab, dry_fork) == [flag]
  expect top_ups_at(tab, dry_fork) == ["3,200 cal, for Mar 2", "Already behind you"]
  expect flags_at(tab, juniper_wells)
    == ["Mailed box is 1 day short. Buy 1 day of food at Juniper Wells."]

  // The second is for Tin Cup Ranch, which is closed on the Tuesday that the hiker gets there.
  expect top_ups_at(tab, juniper_wells)
    == ["3,200 cal, for Mar 9", "12,800 cal, for Mar 10 to Mar 13"]
  expect changed(tab)[..2]
    == ["Dry Fork buy 1 day, but you've already left", "Juniper Wells buy 5 days"]
  tab.reload()
  expect flags_at(tab, dry_fork) == [flag]
}

test "a stop isn't behind the hiker until the day after their last rest day there" {
  tab = open_hike(trip => {
    trip.pace = 12
    trip.stops[alder].has_shop = true
    trip.stops[birch].has_shop = false
  })

  expect flags_at(tab, alder)
    == ["Mailed box is 2 days short. Buy 2 days of food at Alder. {behind}"]
  for _ in 0..2 { tab.click("Add a rest day at Alder") }
  expect changed(tab)[0] == "Alder buy 3 → 4 days, but you've already left"
  tab.click("Add a rest day at Alder")
  expect flags_at(tab, alder) == ["Mailed box is 5 days short. Buy 5 days of food at Alder."]
  expect top_ups_at(tab, alder) == ["11,500 cal, for Mar 7 to Mar 11"]
  expect changed(tab)[0] == "Alder buy 4 → 5 days"
}

test "the start is behind the hiker from the second day, with no check-in" {
  days_out = each(0, 1)
  tab = open_hike(trip => {
    (trip.starts, trip.pace) = (monday - days_out, 12)
    trip.stops[alder].checked_in = none
    trip.stops[birch].has_shop = false
  })

  flag = "Mailed box is 2 days short. Buy 2 days of food before you start."
  expect flags_at(tab, alder) == [if days_out == 0 { flag } else { "{flag} {behind}" }]
  expect top_ups_at(tab, trailhead_id).has("Already behind you") == (days_out == 1)
}

test "a top-up is bought at a shop on the way, even one with no resupply" {
  tab = open_hike(_ => {})
  tab.type("Pace", "12")
  expect flags_at(tab, alder) == ["Mailed box is 2 days short. Buy 2 days of food at Birch."]
  expect top_ups_at(tab, birch) == ["4,600 cal, for Mar 7 to Mar 8"]
  expect top_ups_at(tab, trailhead_id).is_empty()
  expect flags_at(tab, cedar) == ["Mailed box is 1 day short. Buy 1 day of food at Cedar."]
  expect changed(tab) == ["Birch buy 2 days", "Cedar buy 1 day", "Finish Mar 10 → Mar 13"]
  expect on_calendar(tab, ["03-06", "03-07", "03-08", "03-09"])
    == ["Alder box", "Birch top-up", "Birch top-up", "Cedar box"]
}

test "a shop that's reached on the box's last day sells all that's missing" {
  tab = open_hike(trip => trip.pace = 8)
  expect flags_at(tab, alder) == ["Mailed box is 8 days short. Buy 8 days of food at Birch."]
  expect top_ups_at(tab, birch) == ["18,400 cal, for Mar 7 to Mar 14"]
}

test "a shop can't feed the day that it's reached, so a shortfall is split" {
  tab = open_hike(_ => {})
  tab.type("Pace", "7")
  expect flags_at(tab, alder) == [
    "Mailed box is 10 days short. Buy 1 day of food before you start. {behind} Buy 9 days of food at Birch.",
  ]
  expect top_ups_at(tab, trailhead_id) == ["2,300 cal, for Mar 7", "Already behind you"]
  expect top_ups_at(tab, birch) == ["20,700 cal, for Mar 8 to Mar 16"]
  expect changed(tab)[..2] == ["Trailhead buy 1 day, but you've already left", "Birch buy 9 days"]
  expect tab.texts(css(".rations [data-kind=top_up]")) == ["1d", "9d", "5d"]
  expect tab.attribute(css(".rations span:nth-child(4)"), "data-tip") == "9 days of food from Birch"
  expect on_calendar(tab, ["03-07", "03-08", "03-16"])
    == ["Trailhead top-up", "Birch top-up", "Birch top-up"]
}

test "a closed shop on the way only counts if it opens during the stay" {
  tab = open_hike(trip => {
    trip.pace = 12
    trip.stops[birch].closed_on = [:wednesday]
  })

  expect flags_at(tab, alder)
    == ["Mailed box is 2 days short. Buy 2 days of food before you start. {behind}"]
  tab.click("Add a rest day at Birch")
  expect flags_at(tab, alder) == ["Mailed box is 3 days short. Buy 3 days of food at Birch."]
  expect top_ups_at(tab, birch) == ["6,900 cal, for Mar 7 to Mar 9"]
}

test "a missed box's days are split among shops too" {
  tab = open_hike(trip => {
    trip.stops[alder].has_shop = true
    trip.stops[alder].hold_days = 1
  })

  expect flags_at(tab, alder) == [
    "Mailed box will be missed. The holding limit ends on Tue, Feb 23. Buy 4 days of food at Alder. {behind} Buy 4 days of food at Birch.",
  ]
  expect top_ups_at(tab, alder) == ["9,200 cal, for Feb 27 to Mar 2", "Already behind you"]
  expect top_ups_at(tab, birch) == ["9,200 cal, for Mar 3 to Mar 6"]
}

test "days spent waiting for the next box are bought at its stop, once that has opened" {
  // The hiker reaches Cedar on Saturday the 6th. It opens on the 7th, and has their box on the 9th.
  tab = open_hike(trip => {
    trip.stops[cedar].closed_on = [:saturday]
    trip.stops[cedar].transit_days = 12
    trip.stops[cedar].rest_days = 3
  })

  expect flags_at(tab, alder)
    == ["Mailed box is 3 days short. Buy 1 day of food at Birch. Buy 2 days of food at Cedar."]
  expect top_ups_at(tab, cedar) == ["4,600 cal, for Mar 8 to Mar 9"]
}

test "a closed stop with no resupply says when it opens, if a top-up is bought there" {
  tab = open_hike(trip => {
    trip.pace = 12
    trip.stops[birch].closed_on = [:wednesday]
  })

  closed = "Closed on Wednesday, when you arrive."
  expect flags_at(tab, birch) == ["{closed} You pick nothing up here."]
  tab.click("Add a rest day at Birch")
  expect flags_at(tab, birch) == ["{closed} It opens on Thu, Mar 4, while you're resting here."]
  tab.click("Edit Birch")
  tab.click("Sells food, if a box falls short")
  tab.click("Save stop")
  expect flags_at(tab, birch) == ["{closed} You pick nothing up here."]
}
