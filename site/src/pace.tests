// Where one change of pace ends and the next begins. Today is Monday, March 1, 2027.
import test_tabs { BrowserTab }
import ./pages { changed, open_book }
import ./rules/examples { long_book }
import ./rules/trip { Pace, max_pace, min_pace }

with test_tabs

// The middle of the slider's thumb stops this many pixels short of each end.
const thumb_radius = 9.0

fn place_of(tab: BrowserTab, pace: Int) -> F64 {
  travel = tab.bounding_box("Pace").width - 2 * thumb_radius
  thumb_radius + travel * F64(pace - min_pace) / F64(max_pace - min_pace)
}

// The mouse strays below the slider on its way, as a hand does, and lets go there.
fn drag(tab: BrowserTab, from: Pace, through: [Int]) {
  tab.point_at("Pace", place_of(tab, from), tab.bounding_box("Pace").height / 2)
  tab.pointer_down()
  for pace in through { tab.point_at("Pace", place_of(tab, pace), 90.0) }
  tab.pointer_up()
}

fn at_cedar(tab: BrowserTab) -> List<Text> {
  changed(tab).filter(line => line.starts_with("Cedar"))
}

test "each drag is compared with the plan from just before it, and is its own step of Undo" {
  tab = open_book(long_book())
  drag(tab, 15, [14, 13, 12])
  expect at_cedar(tab) == ["Cedar 6 → 8 days, mail Mar 5 → Mar 9"]
  drag(tab, 12, [13, 14, 15])
  expect at_cedar(tab) == ["Cedar 8 → 6 days, mail Mar 9 → Mar 5"]
  tab.click("Undo")
  expect tab.value("Pace") == "12"
  tab.click("Undo")
  expect tab.value("Pace") == "15" and tab.is_disabled("Undo")

  drag(tab, 15, [14, 13, 12])
  drag(tab, 12, [13, 14])
  expect at_cedar(tab) == ["Cedar 8 → 7 days, mail Mar 9 → Mar 8"]
}

test "a run of key presses is one change, until the slider loses the focus" {
  tab = open_book(long_book())
  for _ in 0..3 { tab.press_in("Pace", "left") }
  expect at_cedar(tab) == ["Cedar 6 → 8 days, mail Mar 5 → Mar 9"]
  tab.press("tab")
  for _ in 0..2 { tab.press_in("Pace", "right") }
  expect at_cedar(tab) == ["Cedar 8 → 7 days, mail Mar 9 → Mar 8"]
  tab.click("Undo")
  expect tab.value("Pace") == "12"
}

test "a finger's drag ends when it's lifted" {
  tab = open_book(long_book())
  middle = tab.bounding_box("Pace").height / 2
  for (from, to) in [(15, 25), (25, 15)] {
    tab.finger_down("Pace", place_of(tab, from), middle)
    tab.finger_move("Pace", place_of(tab, to), middle)
    tab.finger_up()
  }

  expect at_cedar(tab) == ["Cedar new box for 6 days"]
  tab.click("Undo")
  expect tab.value("Pace") == "25"
}
