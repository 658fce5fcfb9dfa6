// Follows "A first hike" in README.md, which has to work on whatever day it's read.
import test_tabs { css, open_tab, wait }
import ./pages { arrivals, listed, mailings, supplies }

with test_tabs

test "the README's example works as it's shown, on each day of the week" {
  set_time_limit(120s)
  (days_later, arrival, mailing) = each(
    (0, "Thu Apr 1", "Tue, Mar 23"),
    (1, "Fri Apr 2", "Wed, Mar 24"),
    (2, "Sat Apr 3", "Thu, Mar 25"),
    (3, "Sun Apr 4", "Fri, Mar 26"),
    (4, "Mon Apr 5", "Sat, Mar 27"),
    (5, "Tue Apr 6", "Sat, Mar 27"),
    (6, "Wed Apr 7", "Mon, Mar 29"),
  )
  tab = open_tab("/")
  wait(24h * days_later)
  tab.reload()
  tab.click("Plan my own hike")
  tab.type("Trail", "Short Trail")
  tab.type("Length in miles", "160")
  tab.click("Start hike")

  tab.click("Add a stop")
  tab.type("Name", "Alder")
  tab.type("Trail mile", "64")
  tab.click("Sells food, if a box falls short")
  tab.type("Mailing address", "General Delivery")
  tab.click("Save stop")
  expect tab.value("Pace") == "16" and arrivals(tab)[1] == arrival
  expect supplies(tab) == ["4 days of food", "6 days of food"]
  expect mailings(tab)[1] == "Mail {mailing}" and listed(tab).is_empty()

  tab.click(css(".stop a.supply", showing: "6 days of food"))
  tab.click("Mark as mailed")
  tab.click("It's mailed")
  expect tab.is_visible("Sealed")

  tab.click("Trail")
  for _ in 0..2 { tab.click("Add a rest day at Alder") }
  expect supplies(tab) == ["4 days of food", "6 days of food", "Buy 2 days of food"]
  expect listed(tab) == ["Alder: Mailed box is 2 days short"]
  expect tab.texts(css(".stop .notice p"))
    == ["Mailed box is 2 days short. Buy 2 days of food at Alder."]
}
