import test_tabs { css, open_tab }
import ./pages { open_book, small_book }
import ./rules/examples { birch }

with test_tabs

test "an unknown address leads back to the plan" {
  tab = open_tab("/nowhere")
  tab.click("Back to the plan")
  expect tab.address() == "/"
}

test "no screen is wider than a phone" {
  set_time_limit(120s)
  tab = open_tab("/")
  tab.resize(360, 740)
  for address in ["/", "/calendar", "/boxes", "/boxes/6", "/pantry", "/gear"] {
    tab.visit(address)
    expect not tab.overflows_horizontally(css("html"))
  }
}

test "clicking about at random never breaks the page" {
  set_time_limit(240s)
  for address in ["/", "/boxes/1", "/pantry"] {
    open_book(small_book(mailed: [birch]), address).run_random_steps(60)
  }
}
