import test_tabs { css, open_tab, wait }
import ../pages { arrivals, listed, mailings, open_book, small_book, supplies }
import ../rules/examples { birch, long_book, replanned }

with test_tabs

test "the trail shows each stop's date, box and mailing date" {
  tab = open_book(small_book(mailed: [birch]))
  expect tab.texts(css(".stop h3")) == ["Trailhead", "Alder", "Birch", "Cedar", "Finish"]
  expect arrivals(tab) == ["Mon Mar 15", "Wed Mar 17", "Fri Mar 19", "Tue Mar 23", "Thu Mar 25"]
  expect supplies(tab) == ["3 days of food", "2 days of food", "4 days of food", "2 days of food"]
  expect mailings(tab)
    == ["Carried from home", "Mail Mon, Mar 8", "Mailed Mar 10", "Mail Sat, Mar 13"]
  expect tab.texts(css("#stop-2 .supply small")) == ["2,400 cal a day · 4.7 lb"]
  expect tab.texts(css(".figures dd")) == ["Thu, Mar 25", "11", "1 of 3"]
}

test "a stop's week marks its closed days and the day of arrival" {
  tab = open_book(small_book())
  expect tab.attribute(css("#stop-2 .week"), "aria-label") == "Closed Saturday, Sunday"
  expect tab.texts(css("#stop-2 .shut")) == ["S", "S"]
  expect tab.texts(css("#stop-2 .arrival")) == ["F"]
}

test "the first visit has a sample hike, whose day moves on overnight" {
  tab = open_tab("/")
  expect tab.is_visible("Cinder Crest Trail") and tab.is_visible("Day 8 on the trail")
  wait(16h)
  expect tab.is_visible("Day 9 on the trail")
}

test "a faster pace shrinks the boxes and brings their dates forward" {
  tab = open_book(small_book())
  tab.type("Pace", "20")
  expect tab.texts(css(".pace output")) == ["20 miles a day"]
  expect arrivals(tab)[1..] == ["Tue Mar 16", "Wed Mar 17", "Fri Mar 19", "Sat Mar 20"]
  expect supplies(tab) == ["2 days of food", "1 day of food", "2 days of food", "1 day of food"]
  expect mailings(tab)[1..] == ["Mail Sat, Mar 6", "Mail Mon, Mar 8", "Mail Wed, Mar 10"]
}

test "a rest day grows an unsent box, and is still there after a reload" {
  tab = open_book(small_book())
  expect tab.is_disabled("Remove a rest day at Birch")
  tab.click("Add a rest day at Birch")
  tab.reload()
  expect supplies(tab)[2] == "5 days of food"
  expect mailings(tab)[3] == "Mail Mon, Mar 15"
}

test "a rest day leaves a mailed box alone, and is bought at the shop before" {
  tab = open_book(small_book(mailed: [birch]))
  tab.click("Add a rest day at Birch")
  expect supplies(tab)[1..4] == ["2 days of food", "Buy 1 day of food", "4 days of food"]
  expect tab.texts(css("#stop-1 .supply small"))[1] == "2,300 cal, for Mar 24"
}

test "a stay has 14 rest days at most, whose food isn't carried on the trail" {
  tab = open_book(long_book())
  for _ in 0..14 { tab.click("Add a rest day at Cedar") }
  expect tab.is_disabled("Add a rest day at Cedar")
  expect supplies(tab).last() == "20 days of food" and mailings(tab).last() == "Mail Fri, Mar 5"
  expect arrivals(tab).last() == "Sat Apr 3"
  expect tab.texts(css("#stop-3 .load b")) == ["Leave with 6 days of food"]
  expect listed(tab).is_empty()
}

test "skipping a stop misses its mailed box, until it's put back" {
  tab = open_book(small_book(mailed: [birch]))
  tab.click("Skip Birch")
  expect arrivals(tab)[2] == "Skipped"
  expect supplies(tab)[1..3] == ["6 days of food", "4 days of food"]
  expect mailings(tab)[2] == "Will be missed"
  tab.click("Put back Birch")
  expect supplies(tab)[1] == "2 days of food" and mailings(tab)[2] == "Mailed Mar 10"
}

test "a drag of the pace is undone in one step, and can be redone" {
  tab = open_book(small_book())
  expect tab.is_disabled("Undo")
  tab.click("Skip Alder")
  for pace in ["11", "12", "13"] { tab.type("Pace", pace) }
  tab.click("Undo")
  expect tab.value("Pace") == "10" and arrivals(tab)[1] == "Skipped"
  tab.press("control+z")
  expect arrivals(tab)[1] == "Wed Mar 17" and tab.is_disabled("Undo")
  tab.click("Redo")
  tab.click("Redo")
  expect tab.value("Pace") == "13" and tab.is_disabled("Redo")
}

test "Undo goes back 100 steps, and no further" {
  set_time_limit(120s)
  tab = open_book(long_book())
  tab.click("Add a rest day at Cedar")
  for _ in 0..50 {
    tab.click("Skip Cedar")
    tab.click("Put back Cedar")
  }

  for _ in 0..100 { tab.click("Undo") }
  expect tab.is_disabled("Undo") and supplies(tab).last() == "7 days of food"
}

test "two tabs keep each other's changes, and neither can undo the other's" {
  first = open_book(small_book())
  second = open_tab("/")
  first.click("Skip Alder")
  second.click("Skip Cedar")
  expect arrivals(first)[1..4] == ["Skipped", "Fri Mar 19", "Skipped"]
  expect first.is_disabled("Undo")
}

test "the heading counts down to the start, and the last day is still a trail day" {
  expect open_book(small_book()).is_visible("Starts in 14 days")
  expect open_book(replanned(small_book(), trip => trip.starts -= 24))
    .is_visible("Day 11 on the trail")
  expect open_book(replanned(small_book(), trip => trip.starts -= 25))
    .is_visible("Due to finish yesterday")
}
