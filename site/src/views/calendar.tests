import test_tabs { BrowserTab, css }
import ../pages { open_book, small_book }
import ../rules/examples { alder, birch, replanned }

with test_tabs

// Returns the days of the month on which the selector finds something.
fn days_with(tab: BrowserTab, selector: Str) -> Text {
  tab.texts(css("li:has({selector}) .date")).join(" ")
}

test "each trail day names the one place that its food comes from" {
  book = replanned(small_book(mailed: [birch]), trip => {
    trip.stops[alder].supply = :buy
    trip.stops[birch].rest_days = 1
  })

  tab = open_book(book, "/calendar")
  expect days_with(tab, ".source") == "15 16 17 18 19 20 21 22 23 24 25 26"
  expect tab.texts(css(".source.first"))
    == ["Trailhead box", "Alder shop", "Birch box", "Alder top-up", "Cedar box"]
  expect days_with(tab, ".source.first") == "15 18 20 24 25"
  expect tab.texts(css("[data-kind=mailed_box] .date")) == ["20", "21", "22", "23"]
  expect tab.texts(css(".event")) == ["Alder", "Birch", "Rest", "Cedar", "Finish"]
  expect days_with(tab, ".event") == "17 19 20 24 26"
  expect days_with(tab, ".post") == "15"
  expect tab.texts(css("li[aria-current] .date")) == ["1"]
}

test "the calendar goes back to the first mailing, and marks a closed arrival" {
  book = replanned(small_book(), trip => {
    trip.stops[alder].transit_days = 20
    trip.stops[alder].closed_on = [:wednesday]
  })

  tab = open_book(book, "/calendar")
  expect tab.texts(css(".month h2")) == ["February 2027", "March 2027"]
  expect tab.count(css("ol[data-first=monday]")) == 2
  expect days_with(tab, ".post") == "20 10 13"
  expect tab.texts(css(".closed")) == ["Alder (closed)"]
}
