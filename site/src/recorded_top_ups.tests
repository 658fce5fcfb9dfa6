// Top-ups that the hiker did buy. Today is Monday, March 1, 2027.
import test_tabs { BrowserTab, css, open_tab }
import ./pages {
  changed, erase, flags_at, listed, on_calendar, open_backup, open_book, record_top_up, saved_book,
  supplies,
}
import ./rules/book { Book }
import ./rules/examples {
  alder, birch, cedar, long_book, recorded, replanned, topped_up, town_trip,
}
import ./rules/pantry { Gear }
import ./rules/trip { trailhead_id }

with test_tabs

fn slow_book() -> Book { replanned(long_book(), trip => trip.pace = 12) }

const start_is_short = "Trailhead: Box from home is 1 day short"
const birch_is_short = "Birch: Mailed box is 1 day short"

test "a top-up is offered as planned, and feeds the days that are short in date order" {
  tab = open_book(slow_book())
  expect listed(tab) == [start_is_short, "Alder: Mailed box is 2 days short", birch_is_short]
  tab.click("Record a top-up at Alder")
  expect tab.value("Days of food") == "3"
  tab.click("Cancel")
  record_top_up(tab, "Alder", "2")
  expect listed(tab) == [start_is_short, birch_is_short]
  expect tab.texts(css("#stop-1 .supply b"))
    == ["6 days of food", "Bought a top-up of 2 days", "Buy 1 day of food"]

  erase(tab, "Erase top-up at Alder")
  record_top_up(tab, "Alder", "3")
  expect listed(tab) == [start_is_short] and supplies(tab).last() == "8 days of food"
  record_top_up(tab, "Trailhead", "1")
  expect listed(tab).is_empty()
}

test "a top-up that's no longer short cuts the next box, and outlasts Undo and a backup" {
  tab = open_book(long_book())
  tab.type("Pace", "12")
  record_top_up(tab, "Alder", "3")
  tab.click("Undo")
  expect tab.value("Pace") == "15" and supplies(tab).last() == "3 days of food"
  expect on_calendar(tab, ["03-17", "03-18", "03-20"])
    == ["Cedar box", "Alder top-up", "Alder top-up"]
  expect tab.texts(css("li[data-day][data-kind=recorded_top_up] .date")) == ["18", "19", "20"]

  tab.click("Book")
  tab.click("Back up or restore")
  tab.click("Download")
  phone = open_tab("/", browser: "phone")
  open_backup(phone, tab.downloads()[0].text())
  expect saved_book(phone) == topped_up(long_book(), [(alder, 3)])
}

test "a top-up's form asks only for its days, even at the start or beside a mailed box" {
  hat = Gear { name: "Hat", ounces: 2, needed_by: 10 }
  tab = open_book(replanned(long_book(), trip => trip.gear[21] = hat))
  place = each("Trailhead", "Alder")
  tab.click("Record a top-up at {place}")
  expect tab.is_visible("My top-up at {place}")
  expect tab.count(css("form input")) == 1 and tab.count(css("form .alert")) == 0
}

test "a top-up's days have to be whole, and from 0 to 999" {
  tab = open_book(slow_book())
  (days, refusal) = each(
    ("-1", "Enter from 0 to 999 days."),
    ("1000", "Enter from 0 to 999 days."),
    ("2.5", "Enter a whole number."),
  )
  record_top_up(tab, "Alder", days)
  expect tab.is_visible(refusal) and saved_book(tab).top_ups.is_empty()
}

test "only a stop that sells food offers a top-up, but a record can always be erased" {
  tab = open_book(replanned(long_book(), trip => trip.stops[cedar].supply = :buy))
  expect not tab.is_visible("Record a top-up at Birch")
  record_top_up(tab, "Cedar", "999")
  expect not tab.is_visible("Record a top-up at Cedar")
  tab.click("Edit Cedar")
  tab.type("Resupply", "nothing")
  tab.click("Save stop")
  erase(tab, "Erase top-up at Cedar")
  expect not tab.is_visible("Record a top-up at Cedar")
}

test "a missed box is still flagged once its top-up is recorded, with nothing to buy" {
  book =
    replanned(long_book(mailed: [(alder, 6), (cedar, 6)]), trip => trip.stops[cedar].hold_days = 7)
  tab = open_book(book)
  missed = "Mailed box will be missed. The holding limit ends on Thu, Mar 4."
  expect flags_at(tab, cedar) == ["{missed} Buy 6 days of food at Alder."]
  record_top_up(tab, "Alder", "6")
  expect flags_at(tab, cedar) == [missed]
    and tab.texts(css("#stop-2 .supply b")) == ["4 days of food"]
  erase(tab, "Erase top-up at Alder")
  record_top_up(tab, "Alder", "8")
  expect tab.texts(css("#stop-2 .supply b")) == ["2 days of food"]
}

test "a shop is named once in a flag, even if a recorded top-up splits what's bought there" {
  // Birch no longer sells food, and opens on the last of the hiker's rest days.
  tab = open_book(replanned(topped_up(long_book(mailed: [(alder, 6)]), [(birch, 3)]), trip => {
    trip.stops[birch].supply = :nothing
    trip.stops[birch].closed_on = [:wednesday, :thursday]
    trip.stops[birch].rest_days = 2
  }))

  expect flags_at(tab, alder) == ["Mailed box is 3 days short. Buy 3 days of food at Alder."]
  expect flags_at(tab, birch)[0].ends_with("It opens on Fri, Mar 12, while you're resting here.")
}

test "a top-up at the start can take the whole box from home, but its gear is still counted on" {
  book = topped_up(Book(town_trip()), [(trailhead_id, 3)])
  tab = open_book(book)
  expect tab.texts(css("#stop-0 .supply b")) == ["Bought a top-up of 3 days"]
    and listed(tab).is_empty()
  tab.click("Record what I took at Trailhead")
  expect tab.value("Days of food") == "0"
  tab.visit("/boxes")
  expect not tab.is_visible("Mailed or carried")

  hat = Gear { name: "Hat", ounces: 2, needed_by: 10 }
  expect flags_at(open_book(replanned(book, trip => trip.gear[21] = hat)), trailhead_id)
    == ["Not recorded yet. The plan counts on what you took from here: 0 days of food, Hat."]
}

test "a top-up feeds no day while its stop is skipped, and What changed says so" {
  tab = open_book(topped_up(long_book(mailed: []), [(alder, 2)]))
  tab.click("Skip Alder")
  expect tab.texts(css("#stop-1 .supply :is(b, small)"))
    == ["Bought a top-up of 2 days", "Feeds no day"]
  expect changed(tab).has("Alder no box needed, recorded top-up feeds no day")
  tab.click("Undo")
  expect changed(tab).has("Alder new box for 4 days, recorded top-up counts again")
}

test "a purchase beside a missed box is offered the top-up that's planned there" {
  tab = open_book(replanned(long_book(), trip => {
    trip.stops[birch].supply = :buy
    trip.stops[birch].hold_days = 7
  }))

  tab.click("Record what I took at Birch")
  expect tab.value("Days of food") == "4"
  tab.click("Save record")
  expect listed(tab) == ["Birch: Mailed box will be missed"]
  expect tab.count(css(".supply[data-kind=top_up]")) == 0
}

test "a top-up is only erased after a yes, and the rest of the book stays" {
  others = topped_up(recorded(long_book(), [(alder, 1)]), [(trailhead_id, 2)])
  tab = open_book(topped_up(others, [(alder, 3)]))
  tab.click("Erase top-up at Alder")
  tab.click("Cancel")
  expect saved_book(tab).top_ups[alder] == 3
  erase(tab, "Erase top-up at Alder")
  expect saved_book(tab) == others
}

test "two tabs can neither record over each other's top-up, nor erase one that they haven't seen" {
  first = open_book(slow_book())
  second = open_tab("/")
  second.click("Record a top-up at Alder")
  record_top_up(first, "Alder", "1")
  expect not second.is_visible("Save record")

  first.click("Erase top-up at Alder")
  erase(second, "Erase top-up at Alder")
  record_top_up(second, "Alder", "8")
  first.click("Erase it")
  expect saved_book(first).top_ups[alder] == 8
  expect first.is_visible("That record has changed in another tab, so nothing was erased.")
}

test "a yes about a top-up doesn't save over a book that has since become unreadable" {
  tab = open_book(topped_up(long_book(), [(alder, 3)]))
  tab.click("Erase top-up at Alder")
  tab.store(:local, "book", "not a book")
  tab.click("Erase it")
  expect tab.stored(:local, "book") == "not a book"
}
