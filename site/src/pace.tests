// Where one change of pace ends and the next begins. Today is Monday, March 1, 2027.
import test_tabs { BrowserTab }
import ./changes { changes }
import ./pages { changed, open_book, saved_book }
import ./rules/book { Book }
import ./rules/examples { long_book, monday }
import ./rules/plan { Plan }
import ./rules/trip { Pace, max_pace, min_pace }

with test_tabs

// The middle of the slider's thumb stops this many pixels short of each end.
const thumb_radius = 9.0

fn place_of(tab: BrowserTab, pace: Int) -> F64 {
  travel = tab.bounding_box("Pace").width - 2 * thumb_radius
  thumb_radius + travel * F64(pace - min_pace) / F64(max_pace - min_pace)
}

// The mouse strays below the slider on its way, as a hand does, and lets go there.
fn drag(tab: BrowserTab, from: Pace, through: [Int]) {
  tab.point_at("Pace", place_of(tab, from), tab.bounding_box("Pace").height / 2)
  tab.pointer_down()
  for pace in through { tab.point_at("Pace", place_of(tab, pace), 90.0) }
  tab.pointer_up()
}

fn at_cedar(tab: BrowserTab) -> List<Text> {
  changed(tab).filter(line => line.starts_with("Cedar"))
}

test "each drag is compared with the plan from just before it, and is its own step of Undo" {
  tab = open_book(long_book())
  drag(tab, 15, [14, 13, 12])
  expect at_cedar(tab) == ["Cedar 6 → 8 days, mail Mar 5 → Mar 9"]
  drag(tab, 12, [13, 14, 15])
  expect at_cedar(tab) == ["Cedar 8 → 6 days, mail Mar 9 → Mar 5"]
  tab.click("Undo")
  expect tab.value("Pace") == "12"
  tab.click("Undo")
  expect tab.value("Pace") == "15" and tab.is_disabled("Undo")

  drag(tab, 15, [14, 13, 12])
  drag(tab, 12, [13, 14])
  expect at_cedar(tab) == ["Cedar 8 → 7 days, mail Mar 9 → Mar 8"]
}

test "a drag that ends where it began lists nothing, and is still a step of Undo" {
  tab = open_book(long_book())
  drag(tab, 15, [12, 15])
  expect changed(tab).is_empty()
  tab.click("Undo")
  expect tab.value("Pace") == "15" and tab.is_disabled("Undo")
}

test "a run of key presses is one change, until the slider loses the focus" {
  tab = open_book(long_book())
  for _ in 0..3 { tab.press_in("Pace", "left") }
  expect at_cedar(tab) == ["Cedar 6 → 8 days, mail Mar 5 → Mar 9"]
  tab.press("tab")
  for _ in 0..2 { tab.press_in("Pace", "right") }
  expect at_cedar(tab) == ["Cedar 8 → 7 days, mail Mar 9 → Mar 8"]
  tab.click("Undo")
  expect tab.value("Pace") == "12"
}

test "a finger's drag ends when it's lifted" {
  tab = open_book(long_book())
  middle = tab.bounding_box("Pace").height / 2
  for (from, to) in [(15, 25), (25, 15)] {
    tab.finger_down("Pace", place_of(tab, from), middle)
    tab.finger_move("Pace", place_of(tab, to), middle)
    tab.finger_up()
  }

  expect at_cedar(tab) == ["Cedar new box for 6 days"]
  tab.click("Undo")
  expect tab.value("Pace") == "25"
}

type Paces = List<Pace> where 1 <= it.size <= 2
type Key = left | right

// A touch that's interrupted is canceled, and not lifted. Back takes the slider away with no blur.
type Gesture = drag(Paces, is_canceled: Bool) | press(Key) | tab_away | go_back_and_return
type Gestures = List<Gesture> where it.size <= 5

// A real pointer needs Chromium, which is too slow for many runs, so this sends its events.
fn perform(tab: BrowserTab, gesture: Gesture) {
  match gesture {
    :drag(paces, is_canceled) => {
      tab.fire_event("Pace", "pointerdown")
      for pace in paces { tab.type("Pace", "{pace}") }
      tab.fire_event("Pace", if is_canceled { "pointercancel" } else { "pointerup" })
    }
    :press(key) => tab.press_in("Pace", key.name)
    :tab_away => tab.press("tab")
    :go_back_and_return => {
      tab.back()
      tab.forward()
    }
  }
}

test "however the slider is worked, What changed and Undo go a drag or a run of keys at a time" (
  gestures: Gestures,
) {
  set_time_limit(120s)
  tab = open_book(long_book(), "/boxes")
  tab.click("Trail")

  // The book as it was before each drag or run that moved the slider.
  var earlier = List<Book>(), is_in_run = false
  for gesture in gestures {
    before = saved_book(tab)
    perform(tab, gesture)
    after = saved_book(tab)
    has_moved = after != before
      or (gesture is :drag(paces, _) and paces.any(pace => pace != before.trip.pace))
    if has_moved and not (is_in_run and gesture is :press(_)) { earlier.push(before) }
    is_in_run = gesture is :press(_) and (is_in_run or has_moved)

    expected = changes(Plan(earlier.last() else after), Plan(after), monday)
    expect changed(tab) == expected.map(change => "{change.place} {change.parts.join(", ")}")
  }

  for book in reverse earlier {
    tab.click("Undo")
    expect saved_book(tab).trip == book.trip
  }

  expect tab.is_disabled("Undo")
}
