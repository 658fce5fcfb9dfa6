// What the page tests share. Their clock starts on Monday, March 1, 2027.
import json
import test_tabs { BrowserTab, css, open_blank_tab }
import ./letter { letter }
import ./rules/book { Book }
import ./rules/examples { mail, monday, small_trip }
import ./rules/plan { Plan }
import ./rules/trip { Id, Trip }

// The small trip, two weeks from now. It starts on March 15, and reaches Alder on Wednesday the
// 17th, Birch on Friday the 19th and Cedar on Tuesday the 23rd.
pub fn small_book(mailed: List<Id> = []) -> Book {
  trip = small_trip()
  var book = Book(Trip { ..trip, starts: trip.starts + 14, hiker: "Jo", helper: "Max" })
  for stop in mailed { mail(edit book, stop) }
  book
}

pub fn open_book(book: Book, address: Str = "/") -> BrowserTab {
  tab = open_blank_tab()
  tab.visit("/")
  tab.store(:local, "book", json.encode(book))
  tab.visit(address)
  tab
}

pub fn saved_book(tab: BrowserTab) -> Book {
  text = tab.stored(:local, "book") else panic("the test saved a book")
  json.try_decode<Book>(text) else panic("the page saves a book that can be read")
}

pub fn arrivals(tab: BrowserTab) -> List<Text> { tab.texts(css(".when")) }

pub fn supplies(tab: BrowserTab) -> List<Text> { tab.texts(css(".supply b")) }

// Returns the days of food that the hiker leaves each place with.
pub fn loads(tab: BrowserTab) -> List<Int> {
  tab.texts(css(".stop .load b"))
    .map(text => text.words().list()[2].to_int() else panic("it's the third word"))
}

pub fn mailings(tab: BrowserTab) -> List<Text> { tab.texts(css(".supply .due")) }

pub fn flags_at(tab: BrowserTab, stop: Int) -> List<Text> {
  tab.texts(css("#stop-{stop} .notice p"))
}

pub fn listed(tab: BrowserTab) -> List<Text> { tab.texts(css(".attention .notice")) }

pub fn changed(tab: BrowserTab) -> List<Text> { tab.texts(css(".changed li")) }

// Returns the places for which the two plans' messages for home tell the helper different things.
pub fn stale_places(before: Plan, after: Plan) -> List<Text> {
  ["Alder", "Birch", "Cedar"]
    .filter(place => orders(before, place) != orders(after, place))
    .map(place => Text(place))
}

fn orders(plan: Plan, place: Str) -> Text? {
  message = letter(plan, [], monday)
  Text(try message.split_text("\n\n").list().first_where(it => it.contains("mail to {place} (")))
}

pub fn on_calendar(tab: BrowserTab, dates: [Str]) -> List<Text> {
  tab.click("Calendar")
  dates.flat_map(date => tab.texts(css("[data-day='2027-{date}'] .source")))
}

pub fn open_backup(tab: BrowserTab, text: Str) {
  tab.add_file("backup.json", "application/json", text.bytes)
  tab.click("Book")
  tab.click("Back up or restore")
  tab.type("Open a backup", "backup.json")
}

pub fn record(tab: BrowserTab, place: Str, days: Str) {
  save_days(tab, "Record what I took at {place}", days)
}

pub fn record_top_up(tab: BrowserTab, place: Str, days: Str) {
  save_days(tab, "Record a top-up at {place}", days)
}

// `button` opens the form for a record or a top-up.
pub fn save_days(tab: BrowserTab, button: Str, days: Str) {
  tab.click(button)
  tab.type("Days of food", days)
  tab.click("Save record")
}

// `button` asks to erase a record or a top-up, and the answer is yes.
pub fn erase(tab: BrowserTab, button: Str) {
  tab.click(button)
  tab.click("Erase it")
}

pub fn heavy_carry(days: Int, most: Int) -> Text {
  "Heavy carry. You'd leave with {days} days of food, and the most that you can carry is {most}."
}

pub fn set_most_days(tab: BrowserTab, days: Str) {
  tab.click("Edit the hike")
  tab.type("Most days I can carry", days)
  tab.click("Save details")
}
