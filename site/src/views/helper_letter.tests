import test_tabs
import ../pages { open_book, small_book }
import ../rules/book { Book }
import ../rules/examples { alder, axe, axe_id, birch, cedar, replanned }

with test_tabs

fn copied_letter(book: Book) -> Text? {
  tab = open_book(book, "/boxes")
  tab.click("Message for home")
  tab.click("Copy")
  tab.copied()
}

test "the message has each unsent box's date, label, contents and flags" {
  book = replanned(small_book(mailed: [birch]), trip => {
    trip.gear[axe_id] = axe(needed_by: 95, ounces: 10)
    trip.stops[cedar].closed_on = [:tuesday]
    trip.stops[alder].address = "1 Alder St\nAlder"
  })

  expect copied_letter(book) == """
    Boxes to mail for Small Trail, as of Mon, Mar 1. This replaces any earlier list.

    Mon, Mar 8: mail to Alder (2 days, 2.3 lb)
    Label: Jo / 1 Alder St / Alder / Hold for hiker, due Mar 17
    Pack: 2 × Oats, 2 × Wrap, 1 × Chili, 1 × Ramen, 4 × Bar

    Sat, Mar 13: mail to Cedar (2 days, 3 lb)
    Label: Jo / 3 Cedar St / Hold for hiker, due Mar 23
    Pack: 2 × Oats, 2 × Wrap, 1 × Chili, 1 × Ramen, 4 × Bar, Ice axe
    Ask me first: Closed on Tuesday, when you arrive
    Ask me first: Ice axe won't reach you in time
    """
}

test "the message says when every box has gone" {
  text = copied_letter(small_book(mailed: [alder, birch, cedar])) else ""
  expect text.ends_with("There's nothing left to mail.")
}
