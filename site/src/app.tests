import test_tabs { css, open_tab }
import ./pages { open_book, small_book }
import ./rules/examples { birch, replanned }
import ./rules/trip { Stop, Tenths }

with test_tabs

test "an unknown address leads back to the plan" {
  tab = open_tab("/nowhere")
  tab.click("Back to the plan")
  expect tab.address() == "/"
}

test "no screen is wider than a phone" {
  set_time_limit(120s)
  tab = open_tab("/")
  tab.resize(360, 740)
  for address in ["/", "/calendar", "/boxes", "/boxes/6", "/pantry", "/gear"] {
    tab.visit(address)
    expect not tab.overflows_horizontally(css("html"))
  }
}

test "a hike of half a year, with forty stops, is drawn in full" {
  set_time_limit(120s)
  tab = open_book(replanned(small_book(), trip => {
    (trip.length, trip.pace) = (2_665, 15)
    for id in 1..=40 {
      trip.stops[id] = Stop {
        name: "Town number {id}",
        mile: Tenths.units(id * 650),
        address: "General Delivery",
      }
    }
  }))

  // Each of the 41 legs is 65 miles, which takes five days.
  expect tab.texts(css(".figures dd")) == ["Tue, Oct 5", "205", "0 of 40"]
  tab.click("Calendar")
  expect tab.count(css(".source")) == 205
}

test "clicking about at random never breaks the page" {
  set_time_limit(240s)
  for address in ["/", "/boxes/1", "/pantry"] {
    open_book(small_book(mailed: [birch]), address).run_random_steps(60)
  }
}
