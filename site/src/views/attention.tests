import test_tabs { BrowserTab, css }
import ../pages { arrivals, flags_at, listed, mailings, open_book, small_book, supplies }
import ../notices { Notice, notices_for }
import ../rules/book { Book }
import ../rules/examples {
  alder, axe, axe_id, birch, cedar, long_book, monday, recorded, replanned, town_trip,
}
import ../rules/plan { Plan }
import ../rules/trip { RestDays, trailhead_id }

with test_tabs

fn on_cards(tab: BrowserTab) -> List<Text> { tab.texts(css(".stop .notice p")) }

test "a closed day is flagged, and stays as a note once it's waited out" {
  tab = open_book(small_book())
  expect listed(tab).is_empty() and tab.count(css(".all-clear")) == 1
  tab.click("Add a rest day at Alder")
  expect listed(tab) == ["Birch: Closed on Saturday, when you arrive"]
  expect tab.count(css(".all-clear")) == 0
  tab.click("Wait 2 days at Birch")
  expect on_cards(tab)
    == ["Closed on Saturday, when you arrive. It opens on Mon, Mar 22, while you're resting here."]
  expect supplies(tab)[1..3] == ["5 days of food", "4 days of food"]
}

test "arriving after the holding limit is flagged, and the food is bought instead" {
  tab = open_book(small_book(mailed: [cedar]))
  tab.click("Add a rest day at Birch")
  expect on_cards(tab) == [
    "Mailed box will be missed. The holding limit ends on Tue, Mar 23. Buy 2 days of food at Alder.",
  ]
  expect tab.count(css(".notice button")) == 0
}

test "a hiker who outruns a box is offered the wait for it" {
  tab = open_book(
    replanned(small_book(mailed: [cedar]), trip => trip.stops[cedar].transit_days = 7)
  )
  tab.type("Pace", "20")
  expect on_cards(tab) == [
    "Mailed box will be missed. It isn't due there until Sat, Mar 20. Buy 1 day of food at Alder.",
  ]
  tab.click("Wait 1 day at Cedar")
  expect listed(tab).is_empty() and mailings(tab)[3] == "Mailed Mar 13"
}

test "a skipped stop's mailed box is flagged, and the flag puts it back" {
  tab = open_book(small_book(mailed: [birch]))
  tab.click("Skip Birch")
  expect on_cards(tab) == [
    "Mailed box will be missed. You're skipping this stop. Call to have the box forwarded or sent home.",
  ]
  tab.click("Stop after all at Birch")
  expect listed(tab).is_empty() and arrivals(tab)[2] == "Fri Mar 19"
}

test "a box whose stop was deleted is still on the trail, and flagged" {
  tab = open_book(replanned(small_book(mailed: [birch]), trip => _ = trip.stops.swap_remove(birch)))
  expect listed(tab) == ["Birch: Mailed box will be missed"]
  expect mailings(tab).last() == "Will be missed"
}

test "problems are listed before warnings" {
  tab = open_book(small_book(mailed: [birch, cedar]))
  tab.click("Skip Cedar")
  expect listed(tab) == ["Cedar: Mailed box will be missed", "Birch: Mailed box is 2 days short"]
}

test "a top-up at a shop that the hiker has passed says so" {
  tab = open_book(
    replanned(small_book(mailed: [birch]), trip => trip.stops[birch].checked_in = trip.starts + 4)
  )
  tab.click("Add a rest day at Birch")
  expect on_cards(tab) == [
    "Not recorded yet. The plan counts on what you took from here: 3 days of food.",
    "Mailed box is 1 day short. Buy 1 day of food at Alder. That's behind you now, so check that you have it.",
  ]
}

test "a later start is flagged on just the days that Birch is closed or Cedar has sent its box back" {
  late = each(0..=7)
  tab = open_book(replanned(small_book(mailed: [cedar]), trip => trip.starts += late))
  expected: List<Text> = match late {
    0 => []
    1 => ["Birch: Closed on Saturday, when you arrive", "Cedar: Mailed box will be missed"]
    2 => ["Birch: Closed on Sunday, when you arrive", "Cedar: Mailed box will be missed"]
    else => ["Cedar: Mailed box will be missed"]
  }

  expect tab.texts(css(".attention .notice[data-tone=problem]")) == expected
  expect tab.count(css(".stop .notice[data-tone=problem]")) == expected.size
  expect tab.count(css(".pin.problem")) == expected.size
}

// Birch's box was due in the mail last week. Mailed today, it gets there on Saturday, March 6.
fn overdue_at_birch(rest_days: RestDays) -> Book {
  replanned(Book(town_trip()), trip => {
    trip.stops[birch].supply = :mail
    trip.stops[birch].rest_days = rest_days
  })
}

test "a box that would come during the rest days is only overdue" {
  tab = open_book(overdue_at_birch(rest_days: 2))
  expect flags_at(tab, birch) == [
    "Mailing is overdue. It was due on Tue, Feb 23. If it goes by the next post, you'd collect it on Sat, Mar 6, so your earlier food has to last 2 more days.",
  ]
  expect tab.attribute(css("#stop-2 .notice"), "data-tone") == "warning"

  // The plan doesn't change until it's mailed.
  expect supplies(tab)[1..3] == ["Buy 2 days of food", "9 days of food"]
  expect mailings(tab)[2] == "Mail Tue, Feb 23"

  tab.click("Remove a rest day at Birch")
  expect flags_at(tab, birch) == [
    "Too late to mail. A box mailed now would get there after you. Buy food instead, or mark it as mailed if it's gone.",
  ]
}

// The hiker reaches Alder today. A box that's mailed today would come and go while it's closed.
fn overdue_at_alder(rest_days: RestDays) -> Book {
  book = replanned(Book(long_book().trip), trip => {
    (trip.starts, trip.length) = (monday - 4, 150)
    trip.stops.retain((id, _) => id == alder)
    edit stop = trip.stops[alder]
    (stop.mile, stop.rest_days, stop.closed_on) = (75, rest_days, [:tuesday, :wednesday])
    (stop.hold_days, stop.transit_days) = (1, 1)
    trip.gear[axe_id] = axe(needed_by: 100)
  })

  recorded(book, [(trailhead_id, 5)])
}

test "a box that a later post would bring is only overdue, and its gear is coming" {
  tab = open_book(overdue_at_alder(rest_days: 14))
  expect listed(tab) == ["Alder: Mailing is overdue"]
  expect flags_at(tab, alder) == [
    "Mailing is overdue. It was due on Sat, Feb 27. The next post wouldn't work, so mail it on Tue, Mar 2. You'd collect it on Thu, Mar 4, so your earlier food has to last 3 more days.",
  ]
  expect supplies(tab)[1] == "19 days of food" and mailings(tab)[1] == "Mail Sat, Feb 27"
  tab.click("Gear")
  expect tab.is_visible("Mail Sat, Feb 27") and not tab.is_visible("Won't reach you in time")
}

test "it's too late to mail that box if the hiker leaves before the stop opens again" {
  tab = open_book(overdue_at_alder(rest_days: 2))
  expect listed(tab) == ["Alder: Too late to mail", "Alder: Ice axe won't reach you in time"]
  tab.click("Gear")
  expect tab.is_visible("Won't reach you in time")
}

// Between them, these have every kind of flag, on every kind of card.
fn troubled_books() -> List<Book> {
  all_mailed = small_book(mailed: [alder, birch, cedar])
  [
    replanned(all_mailed, trip => trip.starts += 1),
    replanned(all_mailed, trip => trip.starts -= 7),
    replanned(all_mailed, trip => {
      trip.stops.swap_remove(alder)
      trip.stops[birch].is_skipped = true
      trip.length = 80
    }),
    replanned(all_mailed, trip => {
      (trip.hiker, trip.menu.calories) = ("Joanna", 9_000)
      trip.stops[alder].rest_days = 1
      trip.stops[birch].rest_days = 2
      trip.gear[axe_id] = axe(needed_by: 40)
    }),
    replanned(small_book(), trip => {
      (trip.starts, trip.max_carry_days) = (monday, 1)
      trip.stops[birch].address = ""
      trip.stops[cedar].checked_in = monday
    }),
    overdue_at_birch(rest_days: 2),
    overdue_at_alder(rest_days: 14),
  ]
}

test "the troubled books have every kind of notice" {
  notices = troubled_books().flat_map(book => notices_for(Plan(book), monday))
  for words in [
    "You'd leave before it opens",
    "while you're resting here",
    "closed for your whole stay",
    "The holding limit ends",
    "It isn't due there until",
    "Its stop has been deleted",
    "You're skipping this stop",
    "past your finish",
    "Mailed box is 3 days short",
    "Mailed to a different label",
    "Short of calories",
    "Ice axe won't reach you in time",
    "Not recorded yet",
    "Heavy carry",
    "No address",
    "Check-in doesn't fit",
    "Mailing is overdue",
    "your earlier food has to last",
    "The next post wouldn't work",
    "Too late to mail",
  ] {
    expect notices.any(notice => as_on_card(notice).contains(words))
  }
}

fn as_on_card(notice: Notice) -> Text { "{notice.title}. {notice.detail}" }

// No claim says what a view draws, so this takes over where those on notices_for stop.
test "each notice is listed, and is on its stop's card and its box's page" {
  set_time_limit(120s)
  book = troubled_books()[each(0..troubled_books().size)]
  plan = Plan(book)
  notices = notices_for(plan, monday)
  tab = open_book(book)
  expect listed(tab).sorted()
    == notices.map(notice => "{plan.place_name(notice.stop)}: {notice.title}").sorted()
  expect tab.count(css(".all-clear")) == 0
  for stop in 0..=3 {
    expect tab.texts(css("#stop-{stop} .notice p"))
      == notices.filter(notice => notice.stop == stop).map(as_on_card)
  }

  for box in plan.boxes {
    tab.click(css("#stop-{box.id} a.supply"))
    expect tab.texts(css(".notice p"))
      == notices.filter(notice => notice.stop == box.id).map(as_on_card)
    tab.back()
  }
}
