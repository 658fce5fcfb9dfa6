import test_tabs
import ../pages { open_book }
import ../rules/examples { alder, birch, long_book, replanned, topped_up }

with test_tabs

test "the question names what would be erased, and a mailed box by its label" {
  book = replanned(topped_up(long_book(), [(alder, 2)]), trip => trip.stops[birch].name = "Beech")
  (address, button, title, detail) = each(
    (
      "/boxes/2",
      "It wasn't mailed",
      "Was the box to Birch never mailed?",
      "The record of what went in it will be erased, and it will follow the plan again.",
    ),
    (
      "/",
      "Erase record at Trailhead",
      "Erase the record of what you took at Trailhead?",
      "The food there will follow the plan again, and Undo won't bring the record back.",
    ),
    (
      "/",
      "Erase top-up at Alder",
      "Erase the record of your top-up at Alder?",
      "The plan will no longer count on that food, and Undo won't bring the record back.",
    ),
  )
  tab = open_book(book, address)
  tab.click(button)
  expect tab.is_visible(title) and tab.is_visible(detail)
}
