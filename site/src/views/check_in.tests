import test_tabs { BrowserTab }
import ../pages { arrivals, open_book, small_book }
import ../rules/examples { long_book, replanned }

with test_tabs

// The hike began on February 22, so the plan has Alder on the 24th and Birch on the 26th.
fn open_a_week_in() -> BrowserTab {
  open_book(replanned(small_book(), trip => trip.starts -= 21))
}

fn check_in_at(tab: BrowserTab, stop: Str, date: Str) {
  tab.click("Check in at {stop}")
  tab.type("I got here on", date)
  tab.click("Save check-in")
}

test "after a check-in, the pace only moves what's ahead" {
  tab = open_a_week_in()
  check_in_at(tab, "Birch", "2027-03-01")
  tab.type("Pace", "20")
  expect arrivals(tab)[1..] == ["Wed Feb 24", "Mon Mar 1", "Wed Mar 3", "Thu Mar 4"]
  expect tab.is_visible("Skip Cedar") and not tab.is_visible("Skip Birch")
}

test "a check-in can be cleared" {
  tab = open_a_week_in()
  check_in_at(tab, "Alder", "2027-02-25")
  expect arrivals(tab)[1] == "Thu Feb 25"
  tab.click("Checked in at Alder")
  tab.click("Clear check-in")
  expect arrivals(tab)[1] == "Wed Feb 24"
}

test "a check-in can't be before the start, and clearing one leaves those that it filled in" {
  tab = open_book(replanned(long_book(mailed: []), trip => trip.starts -= 14))
  check_in_at(tab, "Alder", "2027-02-14")
  expect tab.is_visible("That's before the hike starts.")
  tab.click("Cancel")
  check_in_at(tab, "Cedar", "2027-03-01")
  tab.click("Checked in at Cedar")
  tab.click("Clear check-in")
  tab.type("Pace", "20")
  expect tab.is_visible("Checked in at Alder") and tab.is_visible("Checked in at Birch")
  expect arrivals(tab)[1..] == ["Thu Feb 18", "Wed Feb 24", "Sat Feb 27", "Thu Mar 4"]
}

test "a check-in can't be in the future, or before the stop before" {
  tab = open_a_week_in()
  check_in_at(tab, "Birch", "2027-03-02")
  expect tab.is_visible("That day hasn't come yet.")
  tab.type("I got here on", "2027-02-24")
  tab.click("Save check-in")
  expect tab.is_visible("The plan has you at Alder until Wed, Feb 24. Put that right first.")
}

test "there's nowhere to check in before the hike starts" {
  expect not open_book(small_book()).is_visible("Check in at Alder")
}

test "checking in keeps the date of an earlier check-in that doesn't fit the plan" {
  tab = open_book(replanned(small_book(), trip => trip.starts -= 28))
  check_in_at(tab, "Birch", "2027-02-19")

  // Rest days at the wrong stop push Birch to the 21st, until they're taken off again.
  for _ in 0..3 { tab.click("Add a rest day at Alder") }
  check_in_at(tab, "Cedar", "2027-02-25")
  expect tab.is_visible("Birch: Check-in doesn't fit")
  for _ in 0..3 { tab.click("Remove a rest day at Alder") }
  expect arrivals(tab)[1..4] == ["Wed Feb 17", "Fri Feb 19", "Thu Feb 25"]
}
