import test_tabs { css }
import ../pages { open_book, small_book }
import ../rules/examples { alder, birch, cedar, replanned }

with test_tabs

test "boxes are listed in the order that they're to be mailed, and not the trail's" {
  book = replanned(small_book(mailed: [birch]), trip => trip.stops[cedar].transit_days = 14)
  tab = open_book(book, "/boxes")
  expect tab.texts(css(".carton strong")) == ["Cedar", "Alder", "Trailhead", "Birch"]
  expect tab.texts(css(".stamp b"))
    == ["Mail Fri, Mar 5", "Mail Mon, Mar 8", "Carried from home", "Mailed Mar 10"]
  expect tab.texts(css(".stamp small")) == ["in 4 days", "in 7 days"]
  expect tab.texts(css(".load")).last() == "4 days · 9,600 cal · 4.7 lb"
  tab.click("Trail")
  expect tab.texts(css(".next strong")) == ["Cedar"]
}

test "a mailed box keeps its label when its stop's changes" {
  book = replanned(small_book(mailed: [birch]), trip => {
    for stop in [alder, birch] { trip.stops[stop].address = "The Inn" }
  })

  tab = open_book(book, "/boxes")
  expect tab.texts(css(".address")) == ["The Inn", "3 Cedar St", "2 Birch St"]
  expect tab.texts(css(".carton .badge")) == ["Mailed to a different label"]
}

test "a mailed box keeps the name that it was sent to" {
  tab = open_book(replanned(small_book(mailed: [birch]), trip => trip.hiker = "Joanna"), "/boxes/2")
  expect tab.is_visible("Jo") and not tab.is_visible("Joanna")
}

test "it says so when there's nothing left to mail" {
  tab = open_book(small_book(mailed: [alder, birch, cedar]), "/boxes")
  expect tab.has_text(css(".empty"), "There's nothing to mail.")
}
