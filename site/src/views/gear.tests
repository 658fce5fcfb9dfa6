import json
import test_tabs { BrowserTab, css }
import ../pages { open_book, small_book }
import ../rules/examples { alder, monday, replanned }
import ../rules/sample { sample_book }

with test_tabs

fn add_axe(tab: BrowserTab, mile: Str) {
  tab.click("Add gear")
  tab.type("Name", "Axe")
  tab.type("Weight in ounces", "11.5")
  tab.type("Mile where you need it", mile)
  tab.click("Save gear")
}

fn cells(tab: BrowserTab) -> List<Text> { tab.texts(css("tbody tr > *"))[..5] }

test "gear moves to an earlier box when its stop is skipped" {
  tab = open_book(small_book(), "/gear")
  add_axe(tab, "60")
  expect cells(tab) == ["Axe", "11.5", "60.0", "Birch", "Mail Wed, Mar 10"]
  tab.click("Trail")
  tab.click("Skip Birch")
  expect tab.texts(css(".changed li"))[0] == "Alder 2 → 6 days, different gear"
  tab.click("Gear")
  expect cells(tab)[3..] == ["Alder", "Mail Mon, Mar 8"]
}

test "gear that no box can bring in time is flagged, until it's deleted" {
  tab = open_book(small_book(mailed: [alder]), "/gear")
  add_axe(tab, "40")
  expect cells(tab)[3..] == ["None", "Won't reach you in time"]
  tab.click("Trail")
  expect tab.texts(css(".attention .notice")) == ["Alder: Axe won't reach you in time"]
  tab.click("Gear")
  tab.click("Edit Axe")
  tab.click("Delete gear")
  expect tab.is_visible("No gear yet. Add what you'll need later on, such as new shoes.")
}

test "gear is flagged while its unsent box is for a stop that's closed for the whole stay" {
  tab = open_book(replanned(small_book(), trip => trip.stops[alder].rest_days = 1), "/gear")
  add_axe(tab, "60")
  expect cells(tab)[3..] == ["Birch", "Won't reach you in time"]
  tab.click("Trail")
  expect tab.is_visible("Birch: Axe won't reach you in time")
  tab.click("Wait 2 days at Birch")
  expect not tab.is_visible("Birch: Axe won't reach you in time")
}

test "gear is flagged if it's too late to mail its box, unless a rest there makes up for that" {
  // The hike starts today, so the hiker is at Alder on Wednesday, and a box would come on Saturday.
  tab = open_book(replanned(small_book(), trip => trip.starts -= 14), "/gear")
  add_axe(tab, "40")
  expect cells(tab)[3..] == ["Alder", "Won't reach you in time"]
  tab.click("Trail")
  for _ in 0..2 { tab.click("Add a rest day at Alder") }
  expect tab.is_visible("Alder: Axe won't reach you in time")
  tab.click("Add a rest day at Alder")
  expect not tab.is_visible("Alder: Axe won't reach you in time")
}

test "new gear isn't taken for a deleted piece in a mailed box, in a book from an early version" {
  // The map set went to Ocotillo. Early versions began counting ids at 1, whatever the trip had.
  book = replanned(sample_book(monday), trip => _ = trip.gear.swap_remove(205))
  tab = open_book(book)
  tab.store(:local, "book", json.encode(book).replace(`"next_id":206`, `"next_id":1`))
  tab.click("Add a rest day at Marlow")
  tab.click("Gear")
  add_axe(tab, "415")
  expect cells(tab)[..4] == ["Axe", "11.5", "415.0", "Obsidian Lodge"]
}
