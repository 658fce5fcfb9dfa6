import test_tabs { css, open_tab, wait }
import ../pages { arrivals, mailings, open_book, small_book, supplies }
import ../rules/examples { birch }

with test_tabs

test "the trail shows each stop's date, box and mailing date" {
  tab = open_book(small_book(mailed: [birch]))
  expect tab.texts(css(".stop h3")) == ["Trailhead", "Alder", "Birch", "Cedar", "Finish"]
  expect arrivals(tab) == ["Mon Mar 15", "Wed Mar 17", "Fri Mar 19", "Tue Mar 23", "Thu Mar 25"]
  expect supplies(tab) == ["3 days of food", "2 days of food", "4 days of food", "2 days of food"]
  expect mailings(tab)
    == ["Carried from home", "Mail Mon, Mar 8", "Mailed Mar 10", "Mail Sat, Mar 13"]
  expect tab.texts(css("#stop-2 .supply small")) == ["2,400 cal a day · 4.7 lb"]
  expect tab.texts(css(".figures dd")) == ["Thu, Mar 25", "11", "1 of 3"]
}

test "a stop's week marks its closed days and the day of arrival" {
  tab = open_book(small_book())
  expect tab.attribute(css("#stop-2 .week"), "aria-label") == "Closed Saturday, Sunday"
  expect tab.texts(css("#stop-2 .shut")) == ["S", "S"]
  expect tab.texts(css("#stop-2 .arrival")) == ["F"]
}

test "the first visit has a sample hike, whose day moves on overnight" {
  tab = open_tab("/")
  expect tab.is_visible("Cinder Crest Trail") and tab.is_visible("Day 8 on the trail")
  wait(16h)
  expect tab.is_visible("Day 9 on the trail")
}
