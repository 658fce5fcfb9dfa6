import test_tabs { BrowserTab, css, open_tab }
import ../pages { open_book, saved_book, small_book }
import ../rules/examples { axe, axe_id, replanned }

with test_tabs

table Deleted | screen: Str | item: Str {
  stop        | "Trail"     | "Alder"
  food        | "Pantry"    | "Oats"
  gear        | "Gear"      | "Ice axe"
}

type Step = skip | skip_and_put_back | undo | redo | mail_in_another_tab
type Steps = List<Step> where it.size <= 4

fn toggle_cedar(tab: BrowserTab) {
  tab.click(if tab.is_visible("Skip Cedar") { "Skip Cedar" } else { "Put back Cedar" })
}

fn perform(tab: BrowserTab, step: Step) {
  match step {
    :skip => toggle_cedar(tab)
    :skip_and_put_back => for _ in 0..2 { toggle_cedar(tab) }
    :undo => tab.press("control+z")
    :redo => tab.press("control+shift+z")
    :mail_in_another_tab => {
      other = open_tab("/boxes/2")
      if other.is_visible("Mark as mailed") {
        other.click("Mark as mailed")
        other.click("It's mailed")
      }

      other.close()
    }
  }
}

test "whatever comes in between, a toast undoes just its deletion, or says that it didn't" (
  deleted: Deleted,
  steps: Steps,
) {
  set_time_limit(300s)
  book = replanned(small_book(), trip => trip.gear[axe_id] = axe(needed_by: 60))
  tab = open_book(book)
  tab.click(deleted.screen)
  tab.click("Edit {deleted.item}")
  tab.click("Delete {deleted.name}")
  expect tab.is_visible("Deleted {deleted.item}.")
  without = saved_book(tab).trip
  tab.click("Trail")
  for step in steps { perform(tab, step) }

  before = saved_book(tab)
  tab.click("Undo that")
  is_as_left = before.trip == without
  expect saved_book(tab).trip == if is_as_left { book.trip } else { before.trip }
  expect saved_book(tab).parcels == before.parcels
  expect tab.has_text(css("body"), "The plan has changed since") == not is_as_left
}
