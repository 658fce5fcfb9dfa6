// Putting a flag away, and bringing it back. Today is Monday, March 1, 2027.
import json
import test_tabs { BrowserTab, css, open_tab, wait }
import ./pages {
  changed, flags_at, heavy_carry, listed, loads, on_calendar, open_backup, open_book, saved_book,
  set_most_days, small_book,
}
import ./rules/book { Book }
import ./rules/examples { alder, axe, axe_id, birch, cedar, long_book, monday, replanned }
import ./rules/pantry { Gear }
import ./rules/trip { trailhead_id }

with test_tabs

// Alder and Cedar each have a heavy carry of 6 days, and there's no other flag.
fn heavy_book() -> Book { replanned(long_book(), trip => trip.max_carry_days = 5) }

fn away_line(tab: BrowserTab) -> List<Text> { tab.texts(css(".put-away summary")) }

fn away(tab: BrowserTab) -> List<Text> { tab.texts(css(".put-away li p")) }

// Returns the lines of the message for home that tell the helper to wait.
fn asked_first(tab: BrowserTab) -> List<Text> {
  tab.click("Boxes")
  tab.click("Message for home")
  tab.click("Copy")
  tab.click("Close")
  message = tab.copied() else panic("it was just copied")
  message.lines().filter(line => line.starts_with("Ask me first")).map(line => Text(line))
}

test "a flag that's put away leaves its card and the list, until it's brought back" {
  tab = open_book(heavy_book())
  at_first = tab.texts(css("main"))
  expect not at_first[0].contains("Put away")
  expect listed(tab) == ["Alder: Heavy carry", "Cedar: Heavy carry"]
  tab.click("Got it: Heavy carry at Alder")
  expect flags_at(tab, alder).is_empty() and flags_at(tab, cedar) == [heavy_carry(6, 5)]
  expect tab.texts(css("#stop-1 .load b")) == ["Leave with 6 days of food"]
  expect listed(tab) == ["Cedar: Heavy carry"] and changed(tab).is_empty()

  tab.click("Put away (1)")
  expect away(tab) == ["Alder: {heavy_carry(6, 5)}"]
  tab.click("Bring back: Heavy carry at Alder")
  expect tab.texts(css("main")) == at_first and saved_book(tab) == heavy_book()
  tab.click("Undo")
  expect away_line(tab) == ["Put away (1)"] and changed(tab).is_empty()
}

test "it leaves its box and the message for home, until that's undone" {
  tab = open_book(heavy_book())
  expect tab.texts(css(".next .badge")) == ["Heavy carry"]
  expect asked_first(tab) == ["Ask me first: Heavy carry"]
  tab.click("Trail")
  tab.click("Got it: Heavy carry at Cedar")
  expect tab.count(css(".next .badge")) == 0 and asked_first(tab).is_empty()
  expect tab.count(css("[href='/boxes/3'] .badge")) == 0
  expect tab.texts(css("[href='/boxes/1'] .badge")) == ["Heavy carry"]

  tab.click(css("[href='/boxes/3']"))
  expect tab.count(css(".notice")) == 0
  expect tab.is_visible("Mail Fri, Mar 5 · 6 days of food, for Mar 15 to Mar 20")
  tab.click("Undo")
  expect tab.texts(css(".notice")) == ["{heavy_carry(6, 5)}"]
  tab.click("Redo")
  expect tab.count(css(".notice")) == 0
}

test "it shows again when a figure in it changes, and is away again with the same words" {
  tab = open_book(heavy_book())
  tab.click("Got it: Heavy carry at Alder")
  tab.type("Pace", "16")
  expect loads(tab)[alder] == 6 and flags_at(tab, alder).is_empty()
  tab.type("Pace", "20")
  expect flags_at(tab, alder) == [heavy_carry(7, 5)] and flags_at(tab, birch) == [heavy_carry(6, 5)]
  expect away_line(tab).is_empty()
  tab.type("Pace", "15")
  expect listed(tab) == ["Cedar: Heavy carry"] and away_line(tab) == ["Put away (1)"]
  set_most_days(tab, "4")
  expect flags_at(tab, alder) == [heavy_carry(6, 4)]
}

test "a stop's other flag stays" {
  tab = open_book(replanned(heavy_book(), trip => trip.stops[cedar].address = ""))
  tab.click("Got it: Heavy carry at Cedar")
  expect flags_at(tab, cedar) == ["No address. Add one to this stop before its box is mailed."]
  expect listed(tab) == ["Cedar: No address", "Alder: Heavy carry"]
  expect asked_first(tab) == ["Ask me first: No address"]
}

test "a shortfall at the start can be put away, and its top-up stays on the calendar" {
  set_time_limit(120s)
  tab = open_book(long_book())
  wait(96h)
  tab.click("Check in at Alder")
  tab.click("Save check-in")
  expect listed(tab) == ["Trailhead: Box from home is 1 day short"]
  tab.click("Got it: Box from home is 1 day short at Trailhead")
  expect listed(tab).is_empty() and flags_at(tab, trailhead_id).is_empty()
  expect tab.texts(css(".all-clear")) == ["Nothing, apart from what you've put away."]
  expect on_calendar(tab, ["03-05"]) == ["Trailhead top-up"]
}

test "a pin is plain once its problem is put away" {
  tab = open_book(replanned(heavy_book(), trip => trip.gear[axe_id] = axe(needed_by: 100)))

  expect tab.texts(css(".pin.problem span")) == ["Alder"]
  tab.click("Got it: Ice axe won't reach you in time at Alder")
  expect tab.count(css(".pin.problem")) == 0 and flags_at(tab, alder) == [heavy_carry(6, 5)]
}

test "What changed goes on showing the last replan, and a later change of pace is its own step" {
  tab = open_book(heavy_book())
  tab.type("Pace", "20")
  before = changed(tab)
  tab.click("Got it: Heavy carry at Birch")
  expect changed(tab) == before and before.last() == "Finish Mar 20 → Mar 16"
  tab.type("Pace", "15")
  tab.click("Undo")
  expect listed(tab) == ["Alder: Heavy carry"]
  tab.click("Undo")
  expect listed(tab) == ["Alder: Heavy carry", "Birch: Heavy carry"]
}

test "a closed day and a passed holding limit can't be put away" {
  late = replanned(small_book(mailed: [cedar]), trip => trip.starts += 1)
  flagged: List<Text> = [
    "Birch: Closed on Saturday, when you arrive",
    "Cedar: Mailed box will be missed",
  ]
  tab = open_book(late)
  expect listed(tab) == flagged and not tab.screen().contains("Got it")
  tab.click("Wait 2 days at Birch")
  expect tab.count(css(".stop .notice[data-tone=note]")) == 1
    and not tab.screen().contains("Got it")

  // Nor does it help to edit a backup.
  edited = replanned(
    late,
    trip => for notice in notices_for(Plan(late), monday) {
      trip.set_put_away(notice.words(), true)
    },
  )
  reopened = open_book(edited)
  expect listed(reopened) == flagged and away_line(reopened).is_empty()
}

test "a box that's missed for another reason can be put away, even if its stop was deleted" {
  book = small_book(mailed: [birch])
  tab = open_book(replanned(book, trip => if each(true, false) {
    trip.stops[birch].is_skipped = true
  } else {
    _ = trip.stops.swap_remove(birch)
  }))

  tab.click("Got it: Mailed box will be missed at Birch")
  expect tab.texts(css(".all-clear")) == ["Nothing, apart from what you've put away."]
}

test "two tabs each put a flag away, and both stay away" {
  first = open_book(heavy_book())
  second = open_tab("/")
  first.click("Got it: Heavy carry at Alder")
  second.click("Got it: Heavy carry at Cedar")
  expect listed(first).is_empty() and listed(second).is_empty()
}

test "two flags with the same words at one place go and come back together" {
  sock = Gear { name: "Sock", ounces: 2, needed_by: 100 }
  tab = open_book(replanned(long_book(), trip => for id in [21, 22] { trip.gear[id] = sock }))
  tab.click(css("#stop-1 .notice:has(+ .notice) button"))
  expect listed(tab).is_empty()
  tab.click("Put away (2)")
  tab.click(css(".put-away li:last-child button"))
  expect listed(tab).size == 2 and away_line(tab).is_empty()
}

fn with_both_away() -> BrowserTab {
  tab = open_book(heavy_book())
  tab.click("Got it: Heavy carry at Alder")
  tab.click("Got it: Heavy carry at Cedar")
  tab
}

test "bringing one flag back leaves the other away" {
  tab = with_both_away()
  tab.click("Put away (2)")
  tab.click("Bring back: Heavy carry at Cedar")
  expect listed(tab) == ["Cedar: Heavy carry"] and away(tab) == ["Alder: {heavy_carry(6, 5)}"]
}

test "what's put away outlasts a new name, a reload and a backup" {
  tab = with_both_away()
  tab.click("Edit Cedar")
  tab.type("Name", "Cedar Gap")
  tab.click("Save stop")
  tab.reload()
  tab.click("Book")
  tab.click("Back up or restore")
  tab.click("Download")
  tab.click("Close")

  phone = open_tab("/", browser: "phone")
  open_backup(phone, tab.downloads()[0].text())
  for opened in [tab, phone] {
    opened.click("Put away (2)")
    expect away(opened) == ["Alder: {heavy_carry(6, 5)}", "Cedar Gap: {heavy_carry(6, 5)}"]
    expect listed(opened).is_empty()
  }
}

test "an older backup opens with nothing put away" {
  older = json.encode(heavy_book()).replace(`,"put_away":[]`, "")
  expect not older.contains("put_away")
  tab = with_both_away()
  open_backup(tab, older)
  tab.click("Replace it")
  expect listed(tab) == ["Alder: Heavy carry", "Cedar: Heavy carry"] and away_line(tab).is_empty()
}

test "a new hike has nothing put away" {
  tab = with_both_away()
  tab.click("Book")
  tab.click("Start a new hike")
  tab.type(css("input[name=name]"), "Next Trail")
  tab.type("Length in miles", "100")
  tab.click("Start hike")
  tab.click("Replace it")
  expect saved_book(tab).trip.name == "Next Trail" and saved_book(tab).trip.put_away.is_empty()
}
