// How much food the hiker leaves each place with. Today is Monday, March 1, 2027.
import json
import test_tabs { css, open_tab }
import ./pages {
  flags_at, heavy_carry, listed, loads, on_calendar, open_backup, open_book, saved_book,
  set_most_days, supplies,
}
import ./rules/book { Book }
import ./rules/examples { alder, birch, cedar, long_book, mail, monday, replanned, topped_up }
import ./rules/flags { flags }
import ./rules/plan { Plan }

with test_tabs

test "each place that I visit says what I leave with, counting spare days" {
  tab = open_book(long_book())
  expect loads(tab) == [4, 6, 4, 6]
  tab.type("Pace", "20")
  expect loads(tab) == [4, 7, 6, 5] and tab.is_visible("Leave with 7 days of food")
  tab.click("Add a rest day at Cedar")
  expect loads(tab) == [4, 7, 6, 5]
  tab.click("Skip Cedar")
  expect loads(tab).size == 3
}

test "planned top-ups count, and just the most that I can carry isn't heavy" {
  var book = replanned(long_book(), trip => trip.pace = 20)
  mail(edit book, cedar)
  tab = open_book(replanned(book, trip => trip.pace = 15))
  expect loads(tab) == [4, 10, 8, 6] and flags_at(tab, alder).is_empty()
}

test "food that feeds no day isn't counted" {
  expect loads(open_book(topped_up(long_book(), [(cedar, 999)]))) == [4, 6, 4, 6]
}

fn cedar_is_missed() -> Book {
  replanned(long_book(mailed: [(alder, 6), (cedar, 6)]), trip => trip.stops[cedar].hold_days = 7)
}

test "a heavy carry names both figures" {
  expect flags_at(open_book(cedar_is_missed()), alder) == [heavy_carry(12, 10)]
  expect loads(open_book(topped_up(cedar_is_missed(), [(alder, 8)]))) == [4, 14, 10, 6]
}

test "skipping two stops of the made-up hike is a heavy carry" {
  obsidian_lodge = 6
  tab = open_tab("/")
  expect listed(tab) == ["Sawyer's Bar: Closed on Sunday, when you arrive"]
  tab.click("Skip Kettle Pass")
  tab.click("Skip Lake Ansel")
  expect flags_at(tab, obsidian_lodge) == [heavy_carry(17, 10)]
}

test "the most days that I can carry have to be whole, and from 1 to 60" {
  tab = open_book(long_book())
  (days, refusal) = each(
    ("0", "Enter from 1 to 60 days."),
    ("61", "Enter from 1 to 60 days."),
    ("7.5", "Enter a whole number."),
  )
  set_most_days(tab, days)
  expect tab.is_visible(refusal) and saved_book(tab) == long_book()
}

test "a lower limit warns of the places that are ahead of me, and changes no box" {
  tab = open_book(long_book())
  set_most_days(tab, "5")
  expect tab.texts(css(".attention [data-tone=warning]"))
    == ["Alder: Heavy carry", "Cedar: Heavy carry"]
  expect supplies(tab) == ["4 days of food", "6 days of food", "4 days of food", "6 days of food"]

  plan = Plan(saved_book(tab))
  expect flags(plan, monday + 3).map(flag => flag.stop) == [alder, cedar]
  expect flags(plan, monday + 4).map(flag => (flag.stop, flag.issue)) == [(cedar, :heavy_carry(6))]
}

test "spare food that I leave at a stop feeds no later day, until that's undone" {
  tab = open_book(replanned(long_book(), trip => trip.pace = 20))
  tab.click("Leave spare food here at Birch")
  expect supplies(tab).last() == "4 days of food" and loads(tab) == [3, 5, 4, 5]
  expect tab.texts(css("#stop-1 .spare")) == ["The box has 1 spare day, and passes on none."]
  expect on_calendar(tab, ["03-15", "03-16"]) == ["Cedar box", "Birch box"]

  tab.click("Trail")
  tab.click("Undo")
  expect supplies(tab).last() == "2 days of food"
  expect not tab.is_checked("Leave spare food here at Birch")
  tab.click("Leave spare food here at Cedar")
  tab.click("Edit Cedar")
  tab.click("Save stop")
  tab.reload()
  expect supplies(tab).last() == "5 days of food"
    and tab.is_checked("Leave spare food here at Cedar")
}

test "a recorded top-up stays with me where I leave spare food" {
  tab = open_book(topped_up(cedar_is_missed(), [(alder, 6)]))
  tab.click("Leave spare food here at Birch")
  expect tab.texts(css("#stop-2 .supply b")) == ["4 days of food"]
  expect flags_at(tab, cedar)
    == ["Mailed box will be missed. The holding limit ends on Thu, Mar 4."]
}

test "an older backup opens with a limit of 10 days, no ticks and no recorded top-ups" {
  tab = open_tab("/")
  open_backup(
    tab,
    `{"trip":{"name":"Old","starts":20878,"length":40.0,"stops":[[1,{"name":"Alder","mile":20.0}]]},"parcels":[],"records":[],"next_id":2}`,
  )
  expect not tab.is_checked("Leave spare food here at Alder") and saved_book(tab).top_ups.is_empty()
  tab.click("Edit the hike")
  expect tab.value("Most days I can carry") == "10"
}
