import test_tabs { BrowserTab, css }
import ../pages { open_book, small_book }
import ../rules/examples { birch, cedar, long_book, replanned }

with test_tabs

fn style(tab: BrowserTab, selector: Str) -> Text { tab.attribute(css(selector), "style") else "" }

test "the pins and the bands of food are placed by the mile" {
  tab = open_book(replanned(small_book(mailed: [birch]), trip => trip.length = 100))
  expect tab.texts(css(".rations span")) == ["3d", "2d", "4d", "1d"]
  expect style(tab, ".pin[href='#stop-3']").contains("left: 90")
  expect style(tab, ".rations [data-kind=mailed_box]").contains("left: 50")
  expect style(tab, ".rations [data-kind=mailed_box]").contains("width: 40")
  tab.click("Skip Cedar")
  expect style(tab, ".rations [data-kind=top_up]").contains("left: 90")
  expect tab.texts(css(".pin.skipped")) == ["Cedar"]
}

test "a stop with a problem stands out" {
  tab = open_book(small_book(mailed: [cedar]))
  expect tab.count(css(".pin.problem")) == 0
  tab.click("Add a rest day at Birch")
  expect tab.texts(css(".pin.problem span")) == ["Cedar"]
}

test "the hiker is drawn at last night's camp, once the hike has begun" {
  expect open_book(small_book()).count(css(".hiker")) == 0
  tab = open_book(replanned(small_book(), trip => {
    trip.starts -= 21
    trip.length = 100
  }))

  expect style(tab, ".hiker").contains("left: 70")
}

// A pointer can't be put on a part of a control that something else covers.
fn click_at(tab: BrowserTab, target: Str, depth: F64) {
  box = tab.bounding_box(target)
  tab.point_at(target, box.width / 2, 1 + (box.height - 2) * depth)
  tab.pointer_down()
  tab.pointer_up()
}

test "at any width, all of the hike's Edit link can be clicked, and the pins lead to their stops" {
  set_time_limit(120s)
  tab = open_book(long_book())
  tab.resize(each(320, 960, 1_000, 1_280, 1_920), 800)
  for depth in [0.0, 0.5, 1.0] {
    click_at(tab, "Edit the hike", depth)
    expect tab.is_visible(css("dialog h2", text: "Hike details"))
    tab.click("Cancel")
  }

  for id, stop in long_book().trip.stops {
    tab.click("Go to {stop.name}")
    expect tab.address() == "/#stop-{id}"
  }
}
