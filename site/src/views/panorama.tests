import json
import test_tabs { BrowserTab, css }
import ../pages { open_book, small_book }
import ../rules/examples { birch, cedar, long_book, replanned }

with test_tabs

fn style(tab: BrowserTab, selector: Str) -> Text { tab.attribute(css(selector), "style") else "" }

test "the pins and the bands of food are placed by the mile" {
  tab = open_book(replanned(small_book(mailed: [birch]), trip => trip.length = 100))
  expect tab.texts(css(".rations span")) == ["3d", "2d", "4d", "1d"]
  expect style(tab, ".pin[href='#stop-3']").contains("left: 90")
  expect style(tab, ".rations [data-kind=mailed_box]").contains("left: 50")
  expect style(tab, ".rations [data-kind=mailed_box]").contains("width: 40")
  tab.click("Skip Cedar")
  expect style(tab, ".rations [data-kind=top_up]").contains("left: 90")
  expect tab.texts(css(".pin.skipped")) == ["Cedar"]
}

test "a stop with a problem stands out" {
  tab = open_book(small_book(mailed: [cedar]))
  expect tab.count(css(".pin.problem")) == 0
  tab.click("Add a rest day at Birch")
  expect tab.texts(css(".pin.problem span")) == ["Cedar"]
}

test "the hiker is drawn at last night's camp, once the hike has begun" {
  expect open_book(small_book()).count(css(".hiker")) == 0
  tab = open_book(replanned(small_book(), trip => {
    trip.starts -= 21
    trip.length = 100
  }))

  expect style(tab, ".hiker").contains("left: 70")
}

// This fails if something else covers that part of the control.
fn point_at_depth(tab: BrowserTab, target: Str, depth: F64) {
  box = tab.bounding_box(target)
  tab.point_at(target, box.width / 2, 1 + (box.height - 2) * depth)
}

test "at any width, all of the hike's Edit link can be clicked, and the pins lead to their stops" {
  set_time_limit(120s)
  tab = open_book(long_book())
  tab.resize(each(320, 960, 1_000, 1_280, 1_920), 800)
  for depth in [0.0, 0.5, 1.0] {
    point_at_depth(tab, "Edit the hike", depth)
    tab.pointer_down()
    tab.pointer_up()
    expect tab.is_visible(css("dialog h2", text: "Hike details"))
    tab.click("Cancel")
  }

  for id, stop in long_book().trip.stops {
    tab.click("Go to {stop.name}")
    expect tab.address() == "/#stop-{id}"
  }
}

// On a snowy peak, the hiker's marker stands above the top of the picture.
test "wherever the hiker has got to, the skyline covers none of the controls in and round it" {
  set_time_limit(240s)
  tab = open_book(long_book())
  tab.resize(each(320, 960, 1_280), 800)
  for days in 0..30 {
    book = replanned(long_book(), trip => {
      trip.starts -= days
      for id in trip.stops.keys() { trip.stops[id].terrain = :snow }
    })

    tab.store(:local, "book", json.encode(book))
    expect tab.is_visible("Day {days + 1} on the trail") and tab.count(css(".hiker")) == 1
    for target in ["Edit the hike", "Go to Alder", "Go to Birch", "Go to Cedar", "Pace"] {
      for depth in [0.0, 0.5, 1.0] { point_at_depth(tab, target, depth) }
    }
  }
}
