import test_tabs { BrowserTab, css }
import ../pages { arrivals, mailings, open_book, small_book, supplies }
import ../rules/examples { birch, cedar, replanned }

with test_tabs

fn listed(tab: BrowserTab) -> List<Text> { tab.texts(css(".attention .notice")) }

fn on_cards(tab: BrowserTab) -> List<Text> { tab.texts(css(".stop .notice p")) }

test "a closed day is flagged, and stays as a note once it's waited out" {
  tab = open_book(small_book())
  expect listed(tab).is_empty() and tab.count(css(".all-clear")) == 1
  tab.click("Add a rest day at Alder")
  expect listed(tab) == ["Birch: Closed on Saturday, when you arrive"]
  expect tab.count(css(".all-clear")) == 0
  tab.click("Wait 2 days at Birch")
  expect on_cards(tab)
    == ["Closed on Saturday, when you arrive. It opens on Mon, Mar 22, while you're resting here."]
  expect supplies(tab)[1..3] == ["5 days of food", "4 days of food"]
}

test "arriving after the holding limit is flagged, and the food is bought instead" {
  tab = open_book(small_book(mailed: [cedar]))
  tab.click("Add a rest day at Birch")
  expect on_cards(tab) == [
    "Mailed box will be missed. The holding limit ends on Tue, Mar 23. Buy 2 days of food at Alder.",
  ]
  expect tab.count(css(".notice button")) == 0
}

test "a hiker who outruns a box is offered the wait for it" {
  tab = open_book(
    replanned(small_book(mailed: [cedar]), trip => trip.stops[cedar].transit_days = 7)
  )
  tab.type("Pace", "20")
  expect on_cards(tab) == [
    "Mailed box will be missed. It isn't due there until Sat, Mar 20. Buy 1 day of food at Alder.",
  ]
  tab.click("Wait 1 day at Cedar")
  expect listed(tab).is_empty() and mailings(tab)[3] == "Mailed Mar 13"
}

test "a skipped stop's mailed box is flagged, and the flag puts it back" {
  tab = open_book(small_book(mailed: [birch]))
  tab.click("Skip Birch")
  expect on_cards(tab) == [
    "Mailed box will be missed. You're skipping this stop. Call to have the box forwarded or sent home.",
  ]
  tab.click("Stop after all at Birch")
  expect listed(tab).is_empty() and arrivals(tab)[2] == "Fri Mar 19"
}

test "a box whose stop was deleted is still on the trail, and flagged" {
  tab = open_book(replanned(small_book(mailed: [birch]), trip => _ = trip.stops.swap_remove(birch)))
  expect listed(tab) == ["Birch: Mailed box will be missed"]
  expect mailings(tab).last() == "Will be missed"
}

test "problems are listed before warnings" {
  tab = open_book(small_book(mailed: [birch, cedar]))
  tab.click("Skip Cedar")
  expect listed(tab) == ["Cedar: Mailed box will be missed", "Birch: Mailed box is 2 days short"]
}

test "a top-up at a shop that the hiker has passed says so" {
  tab = open_book(
    replanned(small_book(mailed: [birch]), trip => trip.stops[birch].checked_in = trip.starts + 4)
  )
  tab.click("Add a rest day at Birch")
  expect on_cards(tab) == [
    "Mailed box is 1 day short. Buy 1 day of food at Alder. That's behind you now, so check that you have it.",
  ]
}
