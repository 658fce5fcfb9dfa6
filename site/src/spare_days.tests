// Food that's left in the pack feeds later days. Today is Monday, March 1, 2027.
import test_tabs { BrowserTab, css, open_tab }
import ./pages { changed, flags_at, listed, mailings, on_calendar, open_book, supplies }
import ./rules/book { Book }
import ./rules/examples {
  alder, axe, axe_id, birch, cedar, long_book, recorded, replanned, topped_up,
}
import ./rules/trip { Pace, Stop }

with test_tabs

fn at_pace(pace: Pace) -> Book { replanned(long_book(), trip => trip.pace = pace) }

test "spare days feed the days that would be top-ups, the latest stop's first" {
  tab = open_book(replanned(at_pace(20), trip => trip.stops[birch].rest_days = 3))
  expect listed(tab).is_empty() and supplies(tab).last() == "5 days of food"
  expect on_calendar(tab, ["03-12", "03-13", "03-14", "03-15"])
    == ["Birch box", "Alder box", "Trailhead box", "Cedar box"]

  tab.click("Trail")
  tab.click("Add a rest day at Birch")
  expect flags_at(tab, birch) == ["Mailed box is 1 day short. Buy 1 day of food at Alder."]
  expect tab.texts(css("[data-kind=top_up] small")) == ["2,300 cal, for Mar 15"]
}

test "a box's calories are spread over all the days that it feeds" {
  // Alder's 14,400 calories feed 5 days of its own, and then March 13.
  tab = open_book(replanned(at_pace(20), trip => trip.stops[birch].rest_days = 3))
  expect tab.texts(css("#stop-1 .supply small")) == ["2,400 cal a day · 7 lb"]
  tab.visit("/pantry")
  tab.type("Calories you need a day", "2401")
  tab.press("enter")
  tab.click("Trail")
  expect flags_at(tab, alder) == ["Short of calories. The box has 2,400 a day, and you need 2,401."]
}

test "a missed box is still flagged when spare days feed all of its own" {
  (ocotillo, marlow) = (4, 5)
  tab = open_tab("/")
  tab.type("Pace", "25")
  expect flags_at(tab, ocotillo)[0]
    == "Mailed box will be missed. It isn't due there until Sat, Mar 6."
  expect tab.count(css(".supply[data-kind=top_up]")) == 0
  expect tab.texts(css("#stop-{marlow} .supply b")) == ["Buy 4 days of food"]
}

const last_days: List<Str> = ["03-12", "03-13", "03-14", "03-15", "03-16"]

test "spare days come off the next unsent box, and feed the same days once it's mailed" {
  tab = open_book(long_book())
  tab.type("Pace", "20")
  expect supplies(tab) == ["4 days of food", "6 days of food", "4 days of food", "2 days of food"]
  expect changed(tab)[0] == "Cedar 6 → 2 days, mail Mar 5 → Mar 2" and listed(tab).is_empty()
  food: List<Text> = ["Cedar box", "Cedar box", "Birch box", "Alder box", "Trailhead box"]
  expect on_calendar(tab, last_days) == food

  tab.visit("/boxes/3")
  expect tab.is_visible("Mail Tue, Mar 2 · 2 days of food, for Mar 12 to Mar 13")
  expect tab.texts(css(".count")) == ["2", "2", "1", "1", "4"]
  tab.click("Mark as mailed")
  tab.click("It's mailed")
  expect on_calendar(tab, last_days) == food

  tab.click("Trail")
  tab.type("Pace", "15")
  expect flags_at(tab, cedar) == ["Mailed box is 4 days short. Buy 4 days of food at Alder."]
  expect listed(tab) == ["Cedar: Mailed box is 4 days short"]
}

fn message_for_home(tab: BrowserTab) -> Text {
  tab.click("Boxes")
  tab.click("Message for home")
  tab.texts(css("pre"))[0]
}

test "a box that's left with no days is dropped" {
  tab = open_book(long_book())
  tab.type("Pace", "25")
  expect changed(tab)[0] == "Cedar no box needed" and supplies(tab).size == 3
  expect tab.texts(css(".figures dd"))[2] == "2 of 2"
  expect message_for_home(tab).ends_with("There's nothing left to mail.")

  // All 14 servings of oats have gone, and there are none to pack.
  tab.visit("/pantry")
  expect tab.texts(css("tbody tr:first-child > *"))[5..7] == ["14", "0"]
}

test "a box with gear still goes, with no days" {
  tab = open_book(replanned(at_pace(25), trip => trip.gear[axe_id] = axe(needed_by: 250)))
  expect supplies(tab).last() == "0 days of food" and mailings(tab).last() == "Mail Mon, Mar 1"
  expect tab.texts(css("#stop-3 .supply small")) == ["12 oz · Ice axe"] and listed(tab).is_empty()
  message = message_for_home(tab)
  expect message.contains("Mon, Mar 1: mail to Cedar (0 days, 12 oz)")
  expect message.ends_with("Pack: Ice axe")

  tab.visit("/boxes/3")
  expect tab.count(css(".calories")) == 0
  tab.click("Mark as mailed")
  tab.click("It's mailed")
  expect tab.texts(css(".name")) == ["Ice axe"] and tab.count(css(".notice")) == 0
}

test "a purchase that's left with no days is dropped, and is never waiting for a record" {
  tab = open_book(replanned(at_pace(25), trip => {
    trip.stops[cedar].supply = :buy
    trip.stops[cedar].checked_in = trip.starts + 9
    trip.stops[9] = Stop {
      name: "Dogwood",
      mile: 260,
      supply: :nothing,
      checked_in: trip.starts + 11,
    }
  }))

  expect tab.count(css("#stop-3 .supply")) == 0 and listed(tab).is_empty()
}

test "a closed day is still flagged at a stop whose box is dropped" {
  tab = open_book(replanned(at_pace(25), trip => trip.stops[cedar].closed_on = [:wednesday]))
  expect listed(tab) == ["Cedar: Closed on Wednesday, when you arrive"]
}

test "what's left over from one box comes off the one after" {
  tab = open_book(long_book(mailed: [(alder, 12)]))
  expect supplies(tab) == ["4 days of food", "12 days of food", "4 days of food"]
  expect on_calendar(tab, ["03-11", "03-14", "03-15", "03-18", "03-19"])
    == ["Alder box", "Alder box", "Cedar box", "Cedar box", "Alder box"]
}

fn notes(tab: BrowserTab) -> List<Text> { tab.texts(css(".spare")) }

test "a card and a packing slip say how many days are passed on, or cut" {
  tab = open_book(long_book())
  expect notes(tab).is_empty()
  tab.type("Pace", "20")
  expect notes(tab) == [
    "The box passes on 1 spare day, for Mar 16.",
    "The box passes on 1 spare day, for Mar 15.",
    "The box passes on 1 spare day, for Mar 14.",
    "Spare food cuts the box by 3 days.",
  ]
  tab.type("Pace", "25")
  expect notes(tab)[1] == "The box passes on 2 spare days, for Mar 12 to Mar 13."
  expect notes(tab)[3] == "Spare food cuts the box by 4 days, so none is needed."
  tab.click(css("#stop-1 a.supply"))
  expect notes(tab) == ["The box passes on 2 spare days, for Mar 12 to Mar 13."]
}

test "a card says what its purchase and its top-up pass on, and what's never eaten" {
  book = replanned(long_book(mailed: []), trip => trip.stops[birch].supply = :buy)
  tab = open_book(topped_up(recorded(book, [(alder, 18)]), [(alder, 1)]))
  expect notes(tab) == [
    "The purchase passes on 10 of its 12 spare days, for Mar 11 to Mar 20.",
    "The top-up has 1 spare day, and passes on none.",
    "Spare food cuts the purchase by 4 days, so none is needed.",
    "Spare food cuts the box by 6 days, so none is needed.",
  ]
  expect notes(open_book(topped_up(long_book(mailed: [(alder, 6), (cedar, 3)]), [(alder, 4)])))[0]
    == "The top-up passes on 4 spare days, for Mar 14 and Mar 18 to Mar 20."
}
