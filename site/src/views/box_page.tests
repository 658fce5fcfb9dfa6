import test_tabs { BrowserTab, css }
import ../pages { open_book, small_book }
import ../rules/examples { axe, axe_id, birch, cedar, replanned }

with test_tabs

fn counts(tab: BrowserTab) -> List<Text> { tab.texts(css(".count")) }

test "a box shows its food, gear, calories and dates" {
  book = replanned(small_book(), trip => trip.gear[axe_id] = axe(needed_by: 60, ounces: 21))
  tab = open_book(book)
  tab.click(css("#stop-2 a.supply"))
  expect tab.is_visible("Mail Wed, Mar 10 · 4 days of food, for Mar 20 to Mar 23")
  expect tab.texts(css(".name")) == ["Oats", "Wrap", "Chili", "Ramen", "Bar", "Ice axe"]
  expect counts(tab) == ["4", "4", "2", "2", "8"]
  expect tab.texts(css(".packing li small"))
    == ["2,000 cal", "2,400 cal", "1,800 cal", "1,400 cal", "2,000 cal", "1.3 lb"]
  expect tab.texts(css(".calories b")) == ["2,400"]
    and tab.is_visible("Enough for the 2,300 you need")
  expect (tab.attribute(css(".gauge span"), "style") else "").contains("width: 83%")
  expect tab.texts(css(".calories dd")) == ["9,600 cal", "6 lb"]
  expect tab.texts(css(".journey dd"))
    == ["Wed, Mar 10", "Mon, Mar 15", "Fri, Mar 19", "Wed, Apr 14"]
  expect tab.is_visible("Hold for hiker, due Mar 19")
}

test "taking food out fails the calorie check, and the daily menu brings it back" {
  tab = open_book(small_book(), "/boxes/2")
  for _ in 0..2 { tab.click("Remove a serving of Chili") }
  expect counts(tab)[2] == "0" and tab.is_disabled("Remove a serving of Chili")
  expect tab.is_visible("350 short of the 2,300 you need")
  expect tab.texts(css(".notice b")) == ["Short of calories."]
  tab.click("Back to the daily menu")
  expect counts(tab)[2] == "2" and tab.count(css(".notice")) == 0
}

test "one press adds a serving, even after the box has shrunk below what was taken out" {
  tab = open_book(small_book(), "/boxes/2")
  for _ in 0..7 { tab.click("Remove a serving of Bar") }
  tab.visit("/")
  tab.type("Pace", "20")
  tab.visit("/boxes/2")
  tab.click("Add a serving of Bar")
  expect counts(tab)[4] == "1"
}

test "a mailed box can't be changed, and says how many days it has to spare" {
  tab = open_book(
    replanned(small_book(mailed: [birch]), trip => trip.stops[cedar].mile = 80),
    "/boxes/2",
  )
  expect tab.is_visible("Mailed Mar 10 · 4 days of food, for Mar 20 to Mar 22, with 1 to spare")
  expect tab.count(css(".stepper")) == 0 and counts(tab)[0] == "× 4"
}

test "a skipped stop has no box" {
  tab = open_book(replanned(small_book(), trip => trip.stops[birch].is_skipped = true), "/boxes/2")
  expect tab.is_visible("There's no such box")
}

test "a box's page has its heading as its title, even if there's no such box" {
  book = replanned(small_book(mailed: [birch]), trip => trip.stops[birch].name = "Beech")
  tab = open_book(book, "/boxes/{each(0, 1, 2, 99)}")
  expect tab.title() == "{tab.texts(css("h1"))[0]} · Box Book"
}
