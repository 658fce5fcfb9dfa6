import json
import test_tabs { BrowserTab, css, open_tab }
import ../pages { mailings, open_backup, open_book, small_book }
import ../rules/book { Book }
import ../rules/examples { birch, monday }
import ../rules/sample { sample_book }

with test_tabs

test "a download has the whole book" {
  tab = open_book(small_book(mailed: [birch]))
  tab.click("Book")
  tab.click("Back up or restore")
  tab.click("Download")
  file = tab.downloads()[0]
  expect file.name == "box-book-2027-03-01.json"
  expect json.try_decode<Book>(file.text()) == small_book(mailed: [birch])
}

test "a backup replaces the book, with its mailed boxes, but only after a yes" {
  tab = open_book(small_book())
  open_backup(tab, json.encode(small_book(mailed: [birch])))
  expect mailings(tab)[2] == "Mail Wed, Mar 10"
  tab.click("Replace it")
  expect mailings(tab)[2] == "Mailed Mar 10"
}

test "a backup replaces a book whose latest changes couldn't be saved" {
  tab = open_book(small_book())
  tab.set_storage_full(true)
  tab.click("Skip Alder")
  open_backup(tab, json.encode(small_book(mailed: [birch])))
  tab.click("Replace it")
  expect mailings(tab)[2] == "Mailed Mar 10" and not tab.is_visible("Replace it")
}

test "a file that's damaged changes nothing" {
  tab = open_book(small_book())
  open_backup(tab, json.encode(small_book()).replace(`"pace":10`, `"pace":0`))
  expect tab.is_visible("That file isn't a Box Book backup. Nothing has changed.")
  expect tab.texts(css("h1")) == ["Small Trail"]
}

test "the page says so if the saved book can't be read" {
  tab = open_tab("/")
  expect tab.count(css(".unreadable")) == 0
  tab.store(:local, "book", "not a book")
  tab.reload()
  expect tab.has_text(css(".unreadable"), "The book that's saved in this browser can't be read")
}

fn open_unreadable(address: Str = "/") -> BrowserTab {
  tab = open_tab("/")
  tab.store(:local, "book", "not a book")
  tab.visit(address)
  tab
}

test "a yes about one box doesn't save over a book that has since become unreadable" {
  tab = open_book(small_book(mailed: [birch]), "/boxes/2")
  tab.click("It wasn't mailed")
  tab.store(:local, "book", "not a book")
  tab.click("Make it unsent")
  expect tab.stored(:local, "book") == "not a book"
}

test "no screen offers to change a saved book that can't be read" {
  tab = open_unreadable(each("/", "/calendar", "/boxes", "/boxes/6", "/pantry", "/gear"))
  expect tab.texts(css("main :is(a, button, input)"))
    == ["Download it or open a backup", "Plan my own hike"]
  tab.click("Book")
  expect tab.is_visible("Back up or restore") and not tab.is_visible("Hike details")
  expect tab.stored(:local, "book") == "not a book" and tab.count(css(".unreadable")) == 1
}

test "a form that's open goes if another tab saves a book that can't be read" {
  tab = open_book(small_book())
  tab.click(each("Edit the hike", "Edit Alder"))
  expect tab.is_visible("Cancel")
  tab.store(:local, "book", "not a book")
  expect not tab.is_visible("Cancel") and tab.count(css(".unreadable")) == 1
}

test "a saved book that can't be read is downloaded as it is, and not as the sample" {
  tab = open_unreadable()
  tab.click("Book")
  tab.click("Back up or restore")
  tab.click("Download")
  expect tab.downloads()[0].text() == "not a book"
}

test "a backup of the sample can replace a saved book that can't be read" {
  tab = open_unreadable()
  open_backup(tab, json.encode(sample_book(monday)))
  tab.click("Replace it")
  expect tab.count(css(".unreadable")) == 0
  tab.reload()
  expect tab.texts(css("h1")) == ["Cinder Crest Trail"]
}

test "the question names a saved book that can't be read, and not the sample" {
  tab = open_unreadable()
  open_backup(tab, json.encode(small_book()))
  expect tab.is_visible("Replace the book that can't be read?")
  tab.click("Replace it")
  expect tab.texts(css("h1")) == ["Small Trail"] and tab.count(css(".unreadable")) == 0
}

test "a stop can be added after a backup whose count of ids has been edited to the limit" {
  tab = open_tab("/")
  text = json.encode(small_book())
  open_backup(tab, text.replace(`"next_id":16`, `"next_id":9223372036854775807`))
  tab.click("Add a stop")
  tab.type("Name", "Dogwood")
  tab.type("Trail mile", "70")
  tab.click("Save stop")
  expect tab.is_visible("Edit Dogwood")
}
