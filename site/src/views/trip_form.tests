import test_tabs { BrowserTab, css, open_tab }
import ../pages { arrivals, mailings, open_book, saved_book, small_book, supplies }
import ../rules/examples { axe, axe_id, cedar, long_book, replanned }

with test_tabs

fn fill_in_new_hike(tab: BrowserTab) {
  tab.type("Trail", "Long Path")
  tab.type("First day", "2027-04-05")
  tab.type("Length in miles", "40")
  tab.click("Start hike")
}

test "a new start date and margin move the unsent boxes" {
  tab = open_book(small_book())
  tab.click("Edit the hike")
  tab.type("First day", "2027-03-22")
  tab.type("Days of margin", "1")
  tab.click("Save details")
  expect mailings(tab)[1..] == ["Mail Thu, Mar 18", "Mail Sat, Mar 20", "Mail Wed, Mar 24"]
}

test "cutting the hike short misses the box past the new finish" {
  tab = open_book(small_book(mailed: [cedar]))
  tab.click("Book")
  tab.click("Hike details")
  tab.type("Length in miles", "60")
  tab.click("Save details")
  expect arrivals(tab)[3..] == ["Past the finish", "Sat Mar 20"]
  expect tab.texts(css(".attention .notice")) == ["Cedar: Mailed box will be missed"]
}

test "a date that's half typed, or centuries away, is refused" {
  tab = open_book(small_book())
  tab.click("Book")
  tab.click("Hike details")
  tab.type("First day", "0027-03-22")
  tab.click("Save details")
  expect tab.is_visible("Enter the year in full.")
  tab.type("First day", "2207-03-22")
  tab.click("Save details")
  expect tab.is_visible("Enter a date from 2000 to 2099.") and arrivals(tab)[0] == "Mon Mar 15"
}

test "the sample gives way to a new hike without a question, and lends its pantry" {
  tab = open_tab("/")
  tab.click("Plan my own hike")
  fill_in_new_hike(tab)
  expect arrivals(tab) == ["Mon Apr 5", "Wed Apr 7"] and supplies(tab) == ["3 days of food"]
  expect tab.count(css(".notice")) == 0 and not tab.is_visible("Plan my own hike")
}

test "a new hike keeps the pantry's foods, but not the servings bought or the gear" {
  tab = open_book(replanned(long_book(), trip => trip.gear[axe_id] = axe(needed_by: 60)))
  tab.click("Book")
  tab.click("Start a new hike")
  tab.type("Trail", "Long Path")
  tab.type("Length in miles", "80")
  tab.click("Start hike")
  tab.click("Replace it")
  expect supplies(tab) == ["5 days of food"] and saved_book(tab).trip.gear.is_empty()

  // The last four columns are Bought, Gone, To pack and To buy.
  tab.click("Pantry")
  expect tab.texts(css("tbody tr", showing: "Oats")) == ["Oats Breakfast 500 4.0 0 0 5 5"]
}

test "a hike of one's own is only replaced after a yes" {
  tab = open_book(small_book(mailed: [cedar]))
  tab.click("Skip Alder")
  tab.click("Book")
  tab.click("Start a new hike")
  tab.click("Keep the pantry's foods and the daily menu")
  fill_in_new_hike(tab)
  tab.press("escape")
  expect tab.texts(css("h1")) == ["Small Trail"]
  tab.click("Start hike")
  tab.click("Replace it")
  expect tab.texts(css("h1")) == ["Long Path"] and tab.is_disabled("Undo")
  expect tab.texts(css(".attention .notice")) == ["Trailhead: Short of calories"]
}

test "the sample is only replaced after a yes once it's been changed, even in another tab" {
  tab = open_tab("/")
  tab.click("Plan my own hike")
  open_tab("/").click("Skip Marlow")
  fill_in_new_hike(tab)
  expect tab.is_visible("Replace Cinder Crest Trail?")
  expect tab.texts(css("h1")) == ["Cinder Crest Trail"]
}

test "a saved book that can't be read is only replaced after a yes" {
  tab = open_tab("/")
  tab.store(:local, "book", "not a book")
  tab.reload()
  tab.click("Plan my own hike")
  fill_in_new_hike(tab)
  expect tab.is_visible("Replace it") and tab.count(css(".unreadable")) == 1
}

test "a yes doesn't erase a hike that another tab has started since the question was asked" {
  first = open_book(small_book())
  second = open_tab("/")
  for tab in [first, second] {
    tab.click("Book")
    tab.click("Start a new hike")
  }

  fill_in_new_hike(first)
  second.type("Trail", "High Route")
  second.type("Length in miles", "90")
  second.click("Start hike")
  second.click("Replace it")
  expect first.is_visible("Replace Small Trail?")
  first.click("Replace it")
  expect second.texts(css("h1")) == ["High Route"]
  expect first.is_visible("Replace High Route?")
  first.click("Replace it")
  expect second.texts(css("h1")) == ["Long Path"]
}
