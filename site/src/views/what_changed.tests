import test_tabs { BrowserTab, css }
import ../pages {
  changed, erase, listed, open_book, record_top_up, save_days, saved_book, small_book, stale_places,
  supplies,
}
import ../rules/examples {
  alder, axe, axe_id, birch, cedar, long_book, recorded, replanned, topped_up,
}
import ../rules/plan { Plan }

with test_tabs

test "a rest day lists the boxes that it changes, and no others" {
  tab = open_book(small_book())
  expect changed(tab).is_empty()
  tab.click("Add a rest day at Birch")
  expect changed(tab)
    == ["Birch 4 → 5 days", "Cedar mail Mar 13 → Mar 15", "Finish Mar 25 → Mar 26"]
  tab.click("Dismiss the changes")
  expect changed(tab).is_empty()
}

test "skipping a stop, and undoing that, each say what they did" {
  tab = open_book(small_book(mailed: [birch]))
  tab.click("Skip Birch")
  expect changed(tab) == ["Alder 2 → 6 days", "Birch mailed box will be missed"]
  tab.click("Undo")
  expect changed(tab) == ["Alder 6 → 2 days", "Birch mailed box is back in reach"]
  tab.click("Skip Cedar")
  expect changed(tab) == ["Alder buy 2 days", "Cedar no box needed"]
}

test "a drag of the pace is compared with where it began" {
  tab = open_book(small_book())
  for pace in ["30", "20"] { tab.type("Pace", pace) }
  expect changed(tab).last() == "Finish Mar 25 → Mar 20"
  tab.click("Dismiss the changes")
  tab.type("Pace", "10")
  expect changed(tab).last() == "Finish Mar 20 → Mar 25"
}

test "it says so when the box from home would have to grow after the hiker has set out" {
  at_home = open_book(small_book())
  at_home.click("Skip Alder")
  expect changed(at_home)[0] == "Trailhead 3 → 5 days"
  on_trail = open_book(replanned(small_book(), trip => trip.starts -= 15))
  on_trail.click("Skip Alder")
  expect changed(on_trail)[0] == "Trailhead 3 → 5 days, but you've already left"
}

test "a box is listed if only the day on its label moves" {
  tab = open_book(long_book())
  tab.click("Add a rest day at Birch")
  expect changed(tab)[1] == "Cedar mail Mar 5 → Mar 6"

  // The next mailing date would be a Sunday, so it stays on the Saturday.
  tab.click("Add a rest day at Birch")
  expect changed(tab)
    == ["Alder buy 1 → 2 days", "Cedar label's due date Mar 15 → Mar 16", "Finish Mar 21 → Mar 22"]
}

fn change_address(tab: BrowserTab, stop: Str) {
  tab.click("Edit {stop}")
  tab.type("Mailing address", "The Inn")
  tab.click("Save stop")
}

test "a new address is a new label for an unsent box, and a flag for a mailed one" {
  tab = open_book(long_book())
  change_address(tab, "Cedar")
  expect changed(tab) == ["Cedar new label"] and listed(tab).is_empty()
  change_address(tab, "Birch")
  expect changed(tab).is_empty() and listed(tab) == ["Birch: Mailed to a different label"]
}

test "a change to the daily menu lists just the unsent box, and changes no box's days" {
  tab = open_book(long_book(), "/pantry")
  tab.click("Add a daily snack")
  tab.click("Trail")
  expect changed(tab) == ["Cedar different food"]
  expect supplies(tab) == ["4 days of food", "6 days of food", "4 days of food", "6 days of food"]
}

fn mail(tab: BrowserTab, stop: Int, days: Int) {
  tab.click(css("#stop-{stop} a.supply"))
  tab.click("Mark as mailed")
  tab.type("Days of food", "{days}")
  tab.click("It's mailed")
  tab.click("Trail")
}

fn take_back(tab: BrowserTab, stop: Int) {
  tab.click(css("#stop-{stop} a.supply"))
  tab.click("It wasn't mailed")
  tab.click("Make it unsent")
  tab.click("Trail")
}

test "mailing a box, and taking that back, list just the other boxes that change" {
  tab = open_book(long_book(mailed: [(alder, 6)]))
  mail(tab, birch, 6)
  expect changed(tab) == ["Cedar 6 → 4 days"]
  take_back(tab, birch)
  expect changed(tab) == ["Cedar 4 → 6 days"]
  mail(tab, birch, 4)
  expect changed(tab).is_empty() and tab.is_disabled("Undo")
}

test "a top-up that drops a box says so, as does erasing it, and neither can be undone" {
  tab = open_book(long_book())
  record_top_up(tab, "Alder", "6")
  expect changed(tab) == ["Cedar no box needed"] and tab.is_disabled("Undo")
  erase(tab, "Erase top-up at Alder")
  expect changed(tab) == ["Cedar new box for 6 days"] and tab.is_disabled("Undo")
}

test "mailing a box as it stands can change an earlier one" {
  tab = open_book(topped_up(long_book(mailed: [(alder, 9)]), [(cedar, 2)]))
  expect supplies(tab)[2..4] == ["1 day of food", "4 days of food"]
  mail(tab, cedar, 4)
  expect changed(tab) == ["Birch 1 → 3 days"]
}

test "a record lists the boxes to be mailed, and not the box from home or what's to be bought" {
  tab = open_book(replanned(small_book(), trip => {
    trip.stops[alder].supply = :buy
    trip.gear[axe_id] = axe(needed_by: 100)
  }))

  // The 3 spare days feed both of Alder's, and one of Birch's.
  tab.click("Record what I took at Trailhead")
  tab.type("Days of food", "6")
  tab.click("Ice axe")
  tab.click("Save record")
  expect changed(tab) == ["Birch 4 → 3 days", "Cedar different gear"]
  erase(tab, "Erase record at Trailhead")
  expect changed(tab) == ["Birch 3 → 4 days", "Cedar different gear"]
  record_top_up(tab, "Trailhead", "1")
  expect changed(tab).is_empty() and supplies(tab)[0] == "2 days of food"
}

test "erasing a record lists the box that takes its place" {
  tab = open_book(recorded(long_book(), [(cedar, 6)]))
  erase(tab, "Erase record at Cedar")
  expect changed(tab) == ["Cedar new box for 6 days"]
}

test "a mailing replaces the last replan's list, outlasts Got it, and isn't what Undo takes back" {
  tab = open_book(long_book(mailed: [(alder, 6)]))
  tab.click("Add a rest day at Cedar")
  mail(tab, birch, 11)
  expect changed(tab) == ["Cedar no box needed"]
  tab.click("Got it: Heavy carry at Birch")
  expect changed(tab) == ["Cedar no box needed"]
  for _ in 0..2 { tab.click("Undo") }
  expect changed(tab) == ["Finish Mar 21 → Mar 20"]
}

type Place = Int where 0 <= it <= 3
type Days = Int where 0 <= it <= 12

// Each takes back what's been said of that place already, or else says it with so many days.
type Kind = mailing | record | top_up
type Steps = List<(Kind, Place, Days)> where 1 <= it.size <= 3

// Returns false if the page has no such button.
fn perform(tab: BrowserTab, plan: Plan, kind: Kind, place: Place, days: Days) -> Bool {
  if kind == :mailing {
    match plan.box_for(place)?.status {
      some(:unsent(_)) => mail(tab, place, days)
      some(:mailed(_)) => take_back(tab, place)
      else => return false
    }

    return true
  }

  (to_add, to_erase) = if kind == :record {
    ("Record what I took at", "Erase record at")
  } else {
    ("Record a top-up at", "Erase top-up at")
  }

  name = plan.place_name(place)
  if tab.is_visible("{to_add} {name}") {
    save_days(tab, "{to_add} {name}", "{days}")
  } else if tab.is_visible("{to_erase} {name}") {
    erase(tab, "{to_erase} {name}")
  } else {
    return false
  }

  true
}

test "any mailing or record lists just the other boxes that the message for home now has wrong" (
  steps: Steps,
  is_alder_bought: Bool,
) {
  set_time_limit(120s)
  tab = open_book(replanned(small_book(mailed: [birch]), trip => {
    if is_alder_bought { trip.stops[alder].supply = :buy }
    trip.stops[cedar].has_shop = true
    trip.gear[axe_id] = axe(needed_by: 60)
  }))

  for (kind, place, days) in steps {
    before = Plan(saved_book(tab))
    if not perform(tab, before, kind, place, days) { continue }
    stale = stale_places(before, Plan(saved_book(tab)))
    expect tab.texts(css(".changed li b"))
      == stale.filter(name => kind != :mailing or name != before.place_name(place))
    expect tab.is_disabled("Undo")
  }
}
