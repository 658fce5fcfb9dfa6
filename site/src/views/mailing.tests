import test_tabs { BrowserTab, css, open_tab }
import ../pages { flags_at, listed, mailings, open_book, saved_book, small_book, supplies }
import ../rules/examples { alder, axe, axe_id, birch, cedar, long_book, replanned }

with test_tabs

fn mail_today(tab: BrowserTab) {
  tab.click("Mark as mailed")
  tab.click("It's mailed")
}

test "a mailed box stays as it was through replanning, Undo and a reload" {
  tab = open_book(small_book())
  tab.click("Skip Cedar")
  tab.click(css("#stop-2 a.supply"))
  mail_today(tab)
  sealed: List<Text> = ["× 6", "× 6", "× 3", "× 3", "× 12"]
  expect tab.texts(css(".count")) == sealed
  tab.click("Undo")
  tab.click("Trail")
  tab.type("Pace", "30")
  tab.reload()
  expect supplies(tab)[2] == "6 days of food" and mailings(tab)[2] == "Mailed Mar 1"
  tab.visit("/boxes/2")
  expect tab.texts(css(".count")) == sealed
}

test "mailing a box so early that it would be sent back is warned of, and then flagged" {
  tab = open_book(small_book(), "/boxes/3")
  tab.click("Mark as mailed")
  expect tab.is_visible("You'd miss it on Tue, Mar 23. The holding limit ends on Thu, Mar 11.")
  tab.click("It's mailed")
  expect tab.texts(css(".notice b")) == ["Mailed box will be missed."]
}

test "the date has to be given, and can't be in the future" {
  tab = open_book(small_book(), "/boxes/2")
  tab.click("Mark as mailed")
  tab.type("Mailed on", "")
  tab.click("It's mailed")
  expect tab.is_visible("Enter the day that it was mailed.")
  tab.type("Mailed on", "2027-03-02")
  tab.click("It's mailed")
  expect tab.is_visible("That day hasn't come yet.")
  tab.type("Mailed on", "2027-02-26")
  tab.click("It's mailed")
  expect tab.texts(css(".journey dd"))[0] == "Fri, Feb 26"
}

test "a box that was marked by mistake follows the plan again, but only after a yes" {
  tab = open_book(small_book(mailed: [birch]), "/boxes/2")
  tab.click("It wasn't mailed")
  tab.press("escape")
  expect tab.is_visible("Sealed")
  tab.click("It wasn't mailed")
  tab.click("Make it unsent")
  expect tab.is_visible("Mark as mailed") and not tab.is_visible("Sealed")
}

test "when two tabs mail one box, the first stands and the second's form goes" {
  first = open_book(small_book(), "/boxes/2")
  second = open_tab("/boxes/2")
  second.click("Mark as mailed")
  mail_today(first)
  expect second.is_visible("Sealed") and not second.is_visible("It's mailed")
  first.click("It wasn't mailed")
  first.click("Make it unsent")
  expect not second.is_visible("It's mailed")
}

test "the box from home can't be mailed" {
  expect not open_book(small_book(), "/boxes/0").is_visible("Mark as mailed")
}

test "Undo doesn't hand a new stop's mailed box to one that was deleted" {
  tab = open_book(small_book())
  tab.click("Edit Birch")
  tab.click("Delete stop")
  tab.click("Add a stop")
  tab.type("Name", "Dogwood")
  tab.type("Trail mile", "70")
  tab.click("Save stop")
  tab.click(css(".stop:nth-child(3) a.supply"))
  mail_today(tab)
  for _ in 0..2 { tab.click(css(".tools [aria-label=Undo]")) }
  tab.click("Trail")
  expect mailings(tab)[2] == "Mail Wed, Mar 10"
  expect tab.texts(css(".attention .notice")) == ["Dogwood: Mailed box will be missed"]
}

test "a yes doesn't erase a box that another tab has mailed since the question was asked" {
  first = open_book(small_book(mailed: [birch]), "/boxes/2")
  second = open_tab("/boxes/2")
  first.click("It wasn't mailed")
  second.click("It wasn't mailed")
  second.click("Make it unsent")
  mail_today(second)
  first.click("Make it unsent")
  expect second.is_visible("Sealed") and second.texts(css(".journey dd"))[0] == "Mon, Mar 1"
  expect first.is_visible("That box has changed in another tab, so nothing was erased.")
}

// The claims on Book stop at its methods, and the page could save a different book altogether.
test "each kind of save keeps the other mailed boxes, and the trip if it's about a box" {
  book = small_book(mailed: [birch, cedar])
  tab = open_book(book, "/boxes/1")
  mail_today(tab)
  expect saved_book(tab).parcels.keys() == [birch, cedar, alder]
  tab.click("It wasn't mailed")
  tab.click("Make it unsent")
  expect saved_book(tab).parcels == book.parcels and saved_book(tab).trip == book.trip

  tab.click("Trail")
  tab.click("Add a stop")
  tab.type("Name", "Dogwood")
  tab.type("Trail mile", "70")
  tab.click("Save stop")
  expect saved_book(tab).parcels == book.parcels and saved_book(tab).trip.stops.size == 4
}

// Cedar's box was for 6 days when the helper mailed it, and the plan now has it at 8.
fn marking_late() -> BrowserTab {
  tab = open_book(long_book())
  for _ in 0..2 { tab.click("Add a rest day at Cedar") }
  tab.click(css("#stop-3 a.supply"))
  tab.click("Mark as mailed")
  tab
}

test "a box that's marked late has the days that went, and is flagged as short" {
  tab = marking_late()
  tab.type("Days of food", "6")
  tab.click("It's mailed")
  expect tab.texts(css(".count")) == ["× 6", "× 6", "× 3", "× 3", "× 12"]
  tab.click("Trail")
  expect listed(tab) == ["Cedar: Mailed box is 2 days short"]
  expect flags_at(tab, cedar) == ["Mailed box is 2 days short. Buy 2 days of food at Alder."]

  // With the 4 days from home, Alder's 6 and Birch's 4, that's 20 breakfasts gone.
  tab.click("Pantry")
  expect tab.texts(css("tbody tr", showing: "Oats")) == ["Oats Breakfast 500 4.0 20 20 0 0"]
}

test "the plan's days are offered, and seal the box as it stands" {
  tab = marking_late()
  expect tab.value("Days of food") == "8"
  tab.click("It's mailed")
  expect tab.texts(css(".count")) == ["× 8", "× 8", "× 4", "× 4", "× 16"]
  tab.click("Trail")
  expect supplies(tab).last() == "8 days of food" and listed(tab).is_empty()
}

test "the days that went are a whole number from 0 to 999" {
  tab = marking_late()
  for days in ["1000", "-1", "2.5", ""] {
    tab.type("Days of food", days)
    tab.click("It's mailed")
    expect tab.attribute("Days of food", "aria-invalid") == "true"
    expect not saved_book(tab).parcels.has(cedar)
  }

  most_or_least = each(0, 999)
  tab.type("Days of food", "{most_or_least}")
  tab.click("It's mailed")
  expect saved_book(tab).parcels[cedar].contents.days == most_or_least
}

test "a box of other days keeps its changed servings, its gear and its label" {
  tab = open_book(
    replanned(long_book(), trip => trip.gear[axe_id] = axe(needed_by: 220)),
    "/boxes/3",
  )
  tab.click("Add a serving of Bar")
  for _ in 0..3 { tab.click("Remove a serving of Wrap") }
  tab.click("Mark as mailed")
  tab.type("Days of food", "2")
  tab.click("It's mailed")
  expect tab.texts(css(".packing .name")) == ["Oats", "Chili", "Ramen", "Bar", "Ice axe"]
  expect tab.texts(css(".count")) == ["× 2", "× 1", "× 1", "× 5"]
  expect tab.texts(css(".mailing-label")) == ["Cedar General Delivery"]
}
