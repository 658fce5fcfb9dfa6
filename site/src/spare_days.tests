// Food that's left in the pack feeds later days. Today is Monday, March 1, 2027.
import test_tabs { BrowserTab, css, open_tab }
import ./pages { flags_at, listed, on_calendar, open_book, supplies }
import ./rules/book { Book }
import ./rules/examples { alder, birch, cedar, long_book, replanned }
import ./rules/trip { Pace }

with test_tabs

fn at_pace(pace: Pace) -> Book { replanned(long_book(), trip => trip.pace = pace) }

test "spare days feed the days that would be top-ups, the latest stop's first" {
  tab = open_book(replanned(at_pace(20), trip => trip.stops[birch].rest_days = 3))
  expect listed(tab).is_empty() and supplies(tab).last() == "5 days of food"
  expect on_calendar(tab, ["03-12", "03-13", "03-14", "03-15"])
    == ["Birch box", "Alder box", "Trailhead box", "Cedar box"]

  tab.click("Trail")
  tab.click("Add a rest day at Birch")
  expect flags_at(tab, birch) == ["Mailed box is 1 day short. Buy 1 day of food at Alder."]
  expect tab.texts(css("[data-kind=top_up] small")) == ["2,300 cal, for Mar 15"]
}

test "a box's calories are spread over all the days that it feeds" {
  // Alder's 14,400 calories feed 5 days of its own, and then March 13.
  tab = open_book(replanned(at_pace(20), trip => trip.stops[birch].rest_days = 3))
  expect tab.texts(css("#stop-1 .supply small")) == ["2,400 cal a day · 7 lb"]
  tab.visit("/pantry")
  tab.type("Calories you need a day", "2401")
  tab.press("enter")
  tab.click("Trail")
  expect flags_at(tab, alder) == ["Short of calories. The box has 2,400 a day, and you need 2,401."]
}

test "a missed box is still flagged when spare days feed all of its own" {
  ocotillo = 4
  tab = open_tab("/")
  tab.type("Pace", "25")
  expect flags_at(tab, ocotillo)[0]
    == "Mailed box will be missed. It isn't due there until Sat, Mar 6."
  expect tab.count(css(".supply[data-kind=top_up]")) == 0
}
