import test_tabs { BrowserTab, css }
import ../pages { open_book, small_book }
import ../rules/examples { alder }

with test_tabs

fn add_axe(tab: BrowserTab, mile: Str) {
  tab.click("Add gear")
  tab.type("Name", "Axe")
  tab.type("Weight in ounces", "11.5")
  tab.type("Mile where you need it", mile)
  tab.click("Save gear")
}

fn cells(tab: BrowserTab) -> List<Text> { tab.texts(css("tbody tr > *"))[..5] }

test "gear moves to an earlier box when its stop is skipped" {
  tab = open_book(small_book(), "/gear")
  add_axe(tab, "60")
  expect cells(tab) == ["Axe", "11.5", "60.0", "Birch", "Mail Wed, Mar 10"]
  tab.click("Trail")
  tab.click("Skip Birch")
  expect tab.texts(css(".changed li"))[0] == "Alder 2 → 6 days, different gear"
  tab.click("Gear")
  expect cells(tab)[3..] == ["Alder", "Mail Mon, Mar 8"]
}

test "gear that no box can bring in time is flagged, until it's deleted" {
  tab = open_book(small_book(mailed: [alder]), "/gear")
  add_axe(tab, "40")
  expect cells(tab)[3..] == ["None", "Won't reach you in time"]
  tab.click("Trail")
  expect tab.texts(css(".attention .notice")) == ["Alder: Axe won't reach you in time"]
  tab.click("Gear")
  tab.click("Edit Axe")
  tab.click("Delete gear")
  expect tab.is_visible("No gear yet. Add what you'll need later on, such as new shoes.")
}
