import test_tabs { BrowserTab, css }
import ../pages { open_book, small_book }
import ../rules/examples { birch, cedar, replanned }

with test_tabs

fn style(tab: BrowserTab, selector: Str) -> Text { tab.attribute(css(selector), "style") else "" }

test "the pins and the bands of food are placed by the mile" {
  tab = open_book(replanned(small_book(mailed: [birch]), trip => trip.length = 100))
  expect tab.texts(css(".rations span")) == ["3d", "2d", "4d", "1d"]
  expect style(tab, ".pin[href='#stop-3']").contains("left: 90")
  expect style(tab, ".rations [data-kind=mailed_box]").contains("left: 50")
  expect style(tab, ".rations [data-kind=mailed_box]").contains("width: 40")
  tab.click("Skip Cedar")
  expect style(tab, ".rations [data-kind=top_up]").contains("left: 90")
  expect tab.texts(css(".pin.skipped")) == ["Cedar"]
}

test "a stop with a problem stands out" {
  tab = open_book(small_book(mailed: [cedar]))
  expect tab.count(css(".pin.problem")) == 0
  tab.click("Add a rest day at Birch")
  expect tab.texts(css(".pin.problem span")) == ["Cedar"]
}

test "the hiker is drawn at last night's camp, once the hike has begun" {
  expect open_book(small_book()).count(css(".hiker")) == 0
  tab = open_book(replanned(small_book(), trip => {
    trip.starts -= 21
    trip.length = 100
  }))

  expect style(tab, ".hiker").contains("left: 70")
}
