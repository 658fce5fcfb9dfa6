// What the hiker took from home, or bought in a town. Today is Monday, March 1, 2027.
import test_tabs { BrowserTab, css, open_tab }
import ./pages {
  changed, erase, flags_at, listed, mailings, on_calendar, open_backup, open_book, record,
  saved_book, supplies,
}
import ./rules/book { Book }
import ./rules/examples {
  alder, axe, axe_id, birch, cedar, mail, monday, recorded, replanned, town_trip,
}
import ./rules/pantry { Gear }
import ./rules/trip { Trip, trailhead_id }

with test_tabs

const behind = "That's behind you now, so check that you have it."

// The hiker reached Alder on February 25 and Birch on the 27th, and gets to Cedar on March 6.
fn past_birch() -> Book { Book(Trip { ..town_trip(), starts: monday - 6 }) }

fn axe_for_cedar() -> Book {
  replanned(Book(town_trip()), trip => {
    trip.stops[cedar].supply = :mail
    trip.gear[axe_id] = axe(needed_by: 200)
  })
}

fn not_recorded(what: Str) -> List<Text> {
  ["Not recorded yet. The plan counts on what you took from here: {what}."]
}

test "once the start is behind me, a lasting warning names the days that the plan counts on" {
  tab = open_book(Book(town_trip()))
  expect flags_at(tab, trailhead_id) == not_recorded("3 days of food")
  tab.click("Skip Alder")
  tab.reload()
  expect flags_at(tab, trailhead_id) == not_recorded("5 days of food")
  expect tab.texts(css(".attention [data-tone=warning]")) == ["Trailhead: Not recorded yet"]
}

test "there's no such warning on the first day" {
  expect listed(open_book(Book(Trip { ..town_trip(), starts: monday }))).is_empty()
}

test "a town's purchase has the warning once I've left" {
  tab = open_book(past_birch())
  expect flags_at(tab, trailhead_id) == not_recorded("3 days of food")
  expect flags_at(tab, alder) == not_recorded("2 days of food")
  expect flags_at(tab, birch) == not_recorded("7 days of food")
  expect flags_at(tab, cedar).is_empty()
}

test "the warning names gear that has moved into the box from home" {
  tab = open_book(axe_for_cedar())
  tab.click("Skip Cedar")
  expect flags_at(tab, trailhead_id) == not_recorded("3 days of food, Ice axe")
}

fn all_three_recorded() -> Book {
  recorded(past_birch(), [(trailhead_id, 3), (alder, 2), (birch, 7)])
}

fn record_on_card(tab: BrowserTab, stop: Int) -> List<Text> {
  tab.texts(css("#stop-{stop} [data-kind=recorded] :is(b, small)"))
}

test "the recorded box from home stays as it was, and the days that it can't feed are top-ups" {
  tab = open_book(Book(town_trip()))
  record(tab, "Trailhead", "3")
  expect listed(tab).is_empty()
  tab.click("Skip Alder")
  tab.reload()
  expect supplies(tab)[..2] == ["3 days of food", "Buy 2 days of food"]
  expect mailings(tab)[..2] == ["Carried and recorded", "Top-up"]
  expect flags_at(tab, trailhead_id)
    == ["Box from home is 2 days short. Buy 2 days of food before you start. {behind}"]
  expect on_calendar(tab, ["02-28", "03-02", "03-03", "03-04", "03-05"])
    == ["Trailhead box", "Trailhead box", "Trailhead top-up", "Trailhead top-up", "Birch shop"]

  tab.visit("/boxes/0")
  expect tab.is_visible("Carried and recorded · 3 days of food, for Feb 28 to Mar 2")
  expect tab.texts(css(".name")) == ["Oats", "Wrap", "Chili", "Ramen", "Bar"]
  expect tab.texts(css(".count")) == ["× 3", "× 3", "× 2", "× 1", "× 6"]
  expect tab.count(css(".stepper")) == 0

  tab.click("Trail")
  tab.click("Put back Alder")
  tab.click("Edit Alder")
  tab.type("Resupply", "nothing")
  tab.click("Save stop")
  expect flags_at(tab, trailhead_id)
    == ["Box from home is 2 days short. Buy 2 days of food at Alder."]
}

test "the box from home can be recorded on its own page, for more days than the plan has" {
  tab = open_book(Book(town_trip()), "/boxes/0")
  record(tab, "Trailhead", "4")
  expect tab.has_text(css("hgroup"), "4 days of food, for Feb 28 to Mar 2, with 1 to spare")
  expect tab.texts(css(".count")) == ["× 4", "× 4", "× 2", "× 2", "× 8"]
}

test "records are offered as planned, and outlast a replan, Undo and a backup" {
  tab = open_book(past_birch())
  for place in ["Trailhead", "Alder", "Birch"] {
    tab.click("Record what I took at {place}")
    tab.click("Save record")
  }

  tab.click("Skip Cedar")
  expect flags_at(tab, birch) == ["Purchase is 4 days short. Buy 4 days of food at Birch. {behind}"]
  expect tab.texts(css("#stop-2 .supply small"))
    == ["For Feb 28 to Mar 6", "9,200 cal, for Mar 7 to Mar 10", "Already behind you"]
  tab.click("Undo")
  expect tab.is_visible("Skip Cedar") and listed(tab).is_empty()
  expect saved_book(tab) == all_three_recorded()

  tab.click("Book")
  tab.click("Back up or restore")
  tab.click("Download")
  phone = open_tab("/", browser: "phone")
  open_backup(phone, tab.downloads()[0].text())
  expect supplies(phone)
    == ["3 days of food", "Bought 2 days of food", "Bought 7 days of food", "Buy 4 days of food"]
  expect mailings(phone) == ["Carried and recorded", "Recorded", "Recorded", "In town"]
}

test "undoing a replan from before a record leaves the record" {
  tab = open_book(Book(town_trip()))
  tab.click("Skip Alder")
  record(tab, "Trailhead", "5")
  tab.click("Undo")

  // Alder is back, and the two spare days feed both of its own.
  expect tab.is_visible("Skip Alder")
  expect supplies(tab) == ["5 days of food", "Buy 7 days of food", "Buy 4 days of food"]
}

test "a recorded purchase feeds nothing while its stop is skipped, and is never a box to mail" {
  tab = open_book(all_three_recorded())
  tab.click("Skip Birch")
  expect record_on_card(tab, birch) == ["Bought 7 days of food", "Feeds no day"]
  expect listed(tab) == ["Alder: Purchase is 7 days short"]
  expect flags_at(tab, alder) == ["Purchase is 7 days short. Buy 7 days of food at Alder. {behind}"]

  tab.click("Put back Birch")
  tab.click("Edit Birch")
  expect tab.has_text(css(".alert"), "Your purchase here is recorded.")
  tab.type("Resupply", "mail")
  tab.click("Save stop")
  expect record_on_card(tab, birch) == ["Bought 7 days of food", "For Feb 28 to Mar 6"]
  expect listed(tab).is_empty()
  expect on_calendar(tab, ["02-27", "02-28", "03-06", "03-07"])
    == ["Alder shop", "Birch shop", "Birch shop", "Cedar shop"]
  tab.click("Boxes")
  expect tab.has_text(css(".empty"), "There's nothing to mail.")
}

test "the days have to be whole, and from 0 to 999" {
  tab = open_book(past_birch())
  (days, refusal) = each(
    ("-1", "Enter from 0 to 999 days."),
    ("1000", "Enter from 0 to 999 days."),
    ("2.5", "Enter a whole number."),
    ("", "This is required."),
  )
  record(tab, "Alder", days)
  expect tab.is_visible(refusal)
  expect saved_book(tab).records.is_empty()
}

test "a record may be of no days, and its spare days are carried on" {
  tab = open_book(past_birch())
  record(tab, "Alder", "0")
  expect flags_at(tab, alder) == ["Purchase is 2 days short. Buy 2 days of food at Alder. {behind}"]
  record(tab, "Birch", "9")
  expect record_on_card(tab, birch)
    == ["Bought 9 days of food", "For Feb 28 to Mar 6, with 2 to spare"]
  expect supplies(tab).last() == "Buy 2 days of food"
  record(tab, "Cedar", "999")
  expect supplies(tab).last() == "Bought 999 days of food"
}

fn has_axe(tab: BrowserTab, stop: Int) -> Bool {
  tab.texts(css("#stop-{stop} .supply")).any(line => line.contains("Ice axe"))
}

test "gear that I didn't tick never joins the box from home" {
  tab = open_book(axe_for_cedar())
  expect not tab.is_visible("Record what I took at Cedar")
  record(tab, "Trailhead", "3")
  expect has_axe(tab, cedar) and listed(tab).is_empty()
  tab.click("Skip Cedar")
  expect not has_axe(tab, trailhead_id)
  expect listed(tab) == ["Birch: Ice axe won't reach you in time", "Birch: Heavy carry"]
}

test "gear that I ticked is in the box from home, and in no other" {
  tab = open_book(axe_for_cedar())
  tab.click("Record what I took at Trailhead")
  tab.click("Ice axe")
  tab.click("Save record")
  expect has_axe(tab, trailhead_id) and not has_axe(tab, cedar) and listed(tab).is_empty()
  tab.click("Skip Cedar")
  expect has_axe(tab, trailhead_id) and listed(tab) == ["Birch: Heavy carry"]
}

test "the gear that's offered is in no mailed box, and that in the box from home is ticked" {
  var book = replanned(axe_for_cedar(), trip => {
    trip.stops[birch].supply = :mail
    trip.gear[22] = Gear { name: "Hat", ounces: 2, needed_by: 10 }
    trip.gear[23] = Gear { name: "Map", ounces: 1, needed_by: 80 }
  })

  mail(edit book, cedar)
  tab = open_book(book)
  tab.click("Record what I took at Trailhead")
  expect tab.texts(css("fieldset label")) == ["Hat", "Map"]
  expect tab.is_checked("Hat") and not tab.is_checked("Map")
  tab.click("Hat")
  tab.click("Save record")
  expect listed(tab).has("Trailhead: Hat won't reach you in time")
}

test "a purchase that's recorded beside a mailed box says that it counts as a top-up" {
  var book = axe_for_cedar()
  mail(edit book, cedar)
  tab = open_book(replanned(book, trip => trip.stops[cedar].supply = :buy))
  tab.click("Record what I took at Cedar")
  expect tab.value("Days of food") == "0" and tab.has_text(css(".alert"), "counts as a top-up")
  tab.type("Days of food", "2")
  tab.click("Save record")
  expect record_on_card(tab, cedar)
    == ["Bought 2 days of food", "Counts as a top-up, and feeds no day"]
  tab.click("Add a rest day at Cedar")
  expect record_on_card(tab, cedar)[1] == "Counts as a top-up" and flags_at(tab, cedar).is_empty()
  expect on_calendar(tab, ["03-15", "03-16"]) == ["Cedar box", "Cedar top-up"]
  expect saved_book(tab).parcels == book.parcels
}

test "when two tabs record one place, the first stands and the second's form goes" {
  first = open_book(past_birch())
  second = open_tab("/")
  second.click("Record what I took at Alder")
  record(first, "Alder", "1")
  expect record_on_card(second, alder)[0] == "Bought 1 day of food"
  expect not second.is_visible("Save record")
}

test "gear that another tab mails while the form is open isn't recorded as well" {
  first = open_book(axe_for_cedar())
  first.click("Record what I took at Trailhead")
  first.click("Ice axe")
  second = open_tab("/boxes/3")
  second.click("Mark as mailed")
  second.click("It's mailed")
  first.click("Save record")
  expect has_axe(first, cedar) and saved_book(first).records[trailhead_id].gear.is_empty()
}

test "a record is only erased after a yes, and the rest of the book stays" {
  var others = replanned(past_birch(), trip => trip.stops[cedar].supply = :mail)
  mail(edit others, cedar)
  others = recorded(others, [(alder, 0)])
  tab = open_book(others)
  record(tab, "Birch", "9")
  tab.click("Erase record at Birch")
  tab.click("Cancel")
  expect record_on_card(tab, birch)[0] == "Bought 9 days of food"
  erase(tab, "Erase record at Birch")
  expect flags_at(tab, birch) == not_recorded("7 days of food")
  expect saved_book(tab) == others
}

test "the box from home follows the plan again once its record is erased on its page" {
  tab = open_book(recorded(axe_for_cedar(), [(trailhead_id, 1)], gear: [axe_id]), "/boxes/0")
  erase(tab, "Erase record at Trailhead")
  expect tab.is_visible("Carried from home · 3 days of food, for Feb 28 to Mar 2")
  expect not tab.is_visible("Ice axe")
}

test "a yes doesn't erase a record that another tab has made since the question was asked" {
  first = open_book(all_three_recorded())
  second = open_tab("/")
  for tab in [first, second] { tab.click("Erase record at Birch") }
  second.click("Erase it")
  record(second, "Birch", "8")
  first.click("Erase it")
  expect saved_book(first).records[birch].days == 8
  expect first.is_visible("That record has changed in another tab, so nothing was erased.")
}

test "a yes about a record doesn't save over a book that has since become unreadable" {
  tab = open_book(all_three_recorded())
  tab.click("Erase record at Birch")
  tab.store(:local, "book", "not a book")
  tab.click("Erase it")
  expect tab.stored(:local, "book") == "not a book"
}

test "What changed names top-ups, and never a record that grows" {
  tab = open_book(all_three_recorded())
  tab.click("Skip Alder")
  expect changed(tab)
    == ["Trailhead buy 2 days, but you've already left", "Alder recorded purchase feeds no day"]
  tab.click("Undo")
  expect changed(tab) == [
    "Trailhead nothing to buy, but you've already left",
    "Alder recorded purchase counts again, but you've already left",
  ]
  tab.click("Skip Cedar")
  expect changed(tab) == ["Birch buy 4 days, but you've already left", "Cedar nothing to buy"]
}

test "a deleted stop's record has no flag, and comes back with the stop" {
  tab = open_book(all_three_recorded())
  tab.click("Edit Birch")
  tab.click("Delete stop")
  expect changed(tab).last() == "Birch recorded purchase feeds no day"
  expect listed(tab) == ["Alder: Purchase is 7 days short"]
  tab.click("Undo that")
  expect record_on_card(tab, birch) == ["Bought 7 days of food", "For Feb 28 to Mar 6"]
}

test "a card with every button fits a phone" {
  set_time_limit(120s)
  tab = open_book(past_birch())
  tab.resize(360, 740)
  expect not tab.overflows_horizontally(css("html"))
}
