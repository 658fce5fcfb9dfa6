import test_tabs { BrowserTab, css, open_tab }
import ../pages { open_book, small_book }
import ../rules/examples { birch, recorded, replanned }
import ../rules/trip { trailhead_id }

with test_tabs

fn row(tab: BrowserTab, number: Int) -> List<Text> {
  tab.texts(css("tbody tr > *")).chunks(9).list()[number][..8]
}

test "the pantry counts what's mailed, what's left to pack and what's still to buy" {
  tab = open_book(small_book(mailed: [birch]), "/pantry")
  expect row(tab, 0) == ["Oats", "Breakfast", "500", "4.0", "20", "4", "7", "0"]
  expect row(tab, 1) == ["Wrap", "Lunch", "600", "5.0", "4", "4", "7", "7"]
  expect row(tab, 4) == ["Bar", "Snack", "250", "2.0", "0", "8", "14", "14"]
  tab.click("Edit Wrap")
  tab.type("Servings bought so far", "9")
  tab.click("Save food")
  expect row(tab, 1)[4..] == ["9", "4", "7", "2"]
}

test "the box from home is gone once it's recorded, and no longer to pack" {
  tab = open_book(recorded(small_book(mailed: [birch]), [(trailhead_id, 3)]), "/pantry")
  expect row(tab, 0)[4..] == ["20", "7", "4", "0"]
  expect row(tab, 1)[4..] == ["4", "7", "4", "4"]
}

test "the made-up hike has 11 of its oats gone, and 12 to pack" {
  tab = open_tab("/pantry")
  expect tab.texts(css("thead th"))[5..7] == ["Gone", "To pack"]
  expect row(tab, 0)[0] == "Oats with pecans" and row(tab, 0)[5..7] == ["11", "12"]
}

test "a new food takes its turn in the unsent boxes" {
  tab = open_book(small_book(), "/pantry")
  tab.click("Add a food")
  tab.type("Name", "Grits")
  tab.type("Eaten as", "breakfast")
  tab.type("Calories in a serving", "9000")
  tab.type("Ounces in a serving", "3.5")
  tab.click("Save food")
  expect tab.is_visible("Enter from 0 to 5,000 calories.")
  tab.type("Calories in a serving", "400")
  tab.click("Save food")
  expect tab.texts(css(".total b")) == ["2,350 cal"]
  tab.visit("/boxes/2")
  expect tab.texts(css(".name"))[..2] == ["Oats", "Grits"]
    and tab.texts(css(".count"))[..2] == ["2", "2"]
}

test "deleting a food takes it out of the unsent boxes, and not the mailed one" {
  tab = open_book(small_book(mailed: [birch]), "/pantry")
  tab.click("Edit Chili")
  tab.click("Delete food")
  tab.visit("/boxes/1")
  expect tab.texts(css(".name")) == ["Oats", "Wrap", "Ramen", "Bar"]
  tab.visit("/boxes/2")
  expect tab.texts(css(".name")) == ["Oats", "Wrap", "Chili", "Ramen", "Bar"]
}

test "the daily menu is checked against the calories that are needed" {
  tab = open_book(small_book(), "/pantry")
  tab.type("Calories you need a day", "2600")
  tab.press("enter")
  expect tab.is_visible("200 short on an average day")
  tab.click("Add a daily snack")
  expect tab.texts(css(".total b")) == ["2,650 cal"] and tab.is_visible("on an average day")
  tab.type("Calories you need a day", "26")
  tab.press("enter")
  tab.reload()
  expect tab.value("Calories you need a day") == "2600"
}

test "an empty pantry says what to do" {
  tab = open_book(replanned(small_book(), trip => trip.pantry.clear()), "/boxes/1")
  tab.click("Add some to the pantry.")
  expect tab.is_visible("The pantry is empty. Add a food to start filling boxes.")
}
