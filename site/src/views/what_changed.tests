import test_tabs { BrowserTab, css }
import ../pages { changed, open_book, small_book }
import ../rules/examples { birch, replanned }

with test_tabs

test "a rest day lists the boxes that it changes, and no others" {
  tab = open_book(small_book())
  expect changed(tab).is_empty()
  tab.click("Add a rest day at Birch")
  expect changed(tab)
    == ["Birch 4 → 5 days", "Cedar mail Mar 13 → Mar 15", "Finish Mar 25 → Mar 26"]
  tab.click("Dismiss the changes")
  expect changed(tab).is_empty()
}

test "skipping a stop, and undoing that, each say what they did" {
  tab = open_book(small_book(mailed: [birch]))
  tab.click("Skip Birch")
  expect changed(tab) == ["Alder 2 → 6 days", "Birch mailed box will be missed"]
  tab.click("Undo")
  expect changed(tab) == ["Alder 6 → 2 days", "Birch mailed box is back in reach"]
  tab.click("Skip Cedar")
  expect changed(tab) == ["Alder buy 2 days", "Cedar no box needed"]
}

test "a drag of the pace is compared with where it began" {
  tab = open_book(small_book())
  for pace in ["30", "20"] { tab.type("Pace", pace) }
  expect changed(tab).last() == "Finish Mar 25 → Mar 20"
  tab.click("Dismiss the changes")
  tab.type("Pace", "10")
  expect changed(tab).last() == "Finish Mar 20 → Mar 25"
}

test "it says so when the box from home would have to grow after the hiker has set out" {
  at_home = open_book(small_book())
  at_home.click("Skip Alder")
  expect changed(at_home)[0] == "Trailhead 3 → 5 days"
  on_trail = open_book(replanned(small_book(), trip => trip.starts -= 15))
  on_trail.click("Skip Alder")
  expect changed(on_trail)[0] == "Trailhead 3 → 5 days, but you've already left"
}
