// The book, as it's saved in the browser, and what follows from it.
import json
import locale
import storage
import extra/undo
import ./changes { Change, changes, changes_to_mail }
import ./put_away { sift }
import ./rules/book { Book, Sealed, replace_if_unchanged }
import ./rules/contents { Record, RecordedDays }
import ./rules/days { Day, day_of }
import ./rules/plan { Plan }
import ./rules/post { Parcel }
import ./rules/sample { sample_book }
import ./rules/trip { FlagWords, Id, Pace, RestDays, Stop, Trip }

pub var today = local_day()

const book_key = "book"

var sample = sample_book(local_day())
live store = storage.slot(book_key, @sample, on.outside_change: forget_history())

// Only the trip has a history, so Undo can't reach sealed food.
var history = undo.History<Trip>.new(max_steps: 100)

// True while the newest step in the history is a change of pace that the hiker is still making.
var is_changing_pace = false

// Sealing is saving or erasing a mailed box, a record or a recorded top-up (rules/book.stet).
type Earlier = before_replan(Plan) | before_sealing(Plan)

// The plan as it was before the latest change, until the hiker dismisses the comparison.
var earlier_plan: Earlier? = none

pub live trip = @store.value.trip
pub live plan = Plan(@store.value)
live sifted = sift(@plan, @today)
pub live notices = @sifted.shown
pub live notices_away = @sifted.away

pub live latest_changes: List<Change> = match @earlier_plan {
  some(:before_replan(earlier)) => changes(earlier, @plan, @today)
  some(:before_sealing(earlier)) => changes_to_mail(earlier, @plan, @today)
  none => []
}

pub live can_undo = @history.can_undo()
pub live can_redo = @history.can_redo()

// The sample stands in for a saved book that can't be read.
pub fn can_read_saved() -> Bool { not @store.is_unreadable }

// A book that can't be read is given as it was saved, since it may yet be mended.
pub fn backup_text() -> Text {
  if can_read_saved() { return json.encode(@store.value) }
  Storage.get(:local, book_key) else panic("a book that can't be read has been saved")
}

// Makes one change to the trip, which can be undone.
pub fn replan(change: pure fn(edit Trip)) {
  before = copy @plan
  if save_step(change) { compare_with(:before_replan(before)) }
}

// Saves a change to the trip as one step of Undo. Returns false if it changed nothing.
fn save_step(change: pure fn(edit Trip)) -> Bool {
  before = copy @trip
  save_trip(change)
  if @trip == before { return false }
  @history.record(before)
  true
}

// What changed starts afresh, so a further change of pace is a new one.
fn compare_with(take earlier: Earlier?) {
  @earlier_plan = earlier
  end_pace_change()
}

pub fn new_id() -> Id { change_book(book => book.new_id()) }

// A stop that another tab has deleted is left alone.
pub fn change_stop(id: Id, change: pure fn(edit Stop)) {
  replan(trip => if edit trip.stops.get(id) is some(stop) { change(edit stop) })
}

// A whole drag of the slider, or a run of key presses on it, is one change and one step to undo.
pub fn set_pace(pace: Pace) {
  if pace == @trip.pace { return }
  if @is_changing_pace {
    save_trip(trip => trip.pace = pace)
  } else {
    replan(trip => trip.pace = pace)
  }

  @is_changing_pace = true
}

pub fn end_pace_change() { @is_changing_pace = false }

pub fn set_rest_days(id: Id, days: RestDays) { change_stop(id, stop => stop.rest_days = days) }

pub fn set_skipped(id: Id, is_skipped: Bool) {
  change_stop(id, stop => stop.is_skipped = is_skipped)
}

pub fn set_leaves_spare_food(id: Id, is_left: Bool) {
  change_stop(id, stop => stop.leaves_spare_food = is_left)
}

// It's a step to undo, but no replan, so What changed stays as it was.
pub fn set_put_away(flag: FlagWords, is_away: Bool) {
  if save_step(trip => trip.set_put_away(flag, is_away)) { end_pace_change() }
}

// If another tab has just mailed this stop's box, that one stands.
pub fn mail(stop: Id, parcel: Parcel) { change_sealed(book => _ = book.mail(stop, parcel)) }

// If another tab has just recorded this place, that record stands.
pub fn record(place: Int, taken: Record) { change_sealed(book => _ = book.record(place, taken)) }

// If another tab has just recorded a top-up here, that record stands.
pub fn record_top_up(place: Int, days: RecordedDays) {
  change_sealed(book => _ = book.record_top_up(place, days))
}

// Returns false, and changes nothing, if this food is no longer as the hiker saw it.
pub fn erase(place: Int, seen: Sealed) -> Bool {
  can_read_saved() and change_sealed(book => match seen {
    :mailed_box(parcel) => book.take_back(place, parcel)
    :record(taken) => book.erase_record(place, taken)
    :top_up(days) => book.erase_top_up(place, days)
  })
}

// Returns false, and changes nothing, if the book is no longer the one that the hiker saw.
pub fn replace_book(seen: Book, other: Book) -> Bool { save_in_place_of(seen, other) }

// Returns false, and changes nothing, if the hiker has anything to lose.
pub fn replace_untouched_sample(other: Book) -> Bool {
  can_read_saved() and save_in_place_of(copy @sample, other)
}

fn save_in_place_of(seen: Book, other: Book) -> Bool {
  if @store.value != seen { return false }

  // Another tab may have saved a change that this one hasn't heard of yet.
  if not @store.change(saved => replace_if_unchanged(edit saved, seen, other)) { return false }

  // The slot saves nothing if `other` is the very sample that stands in for an unreadable book.
  if not can_read_saved() { _ = Storage.set(:local, book_key, json.encode(other)) }
  forget_history()
  true
}

pub fn go_back() {
  var earlier = copy @trip
  if @history.undo(edit earlier) { return_to(earlier) }
}

pub fn go_forward() {
  var later = copy @trip
  if @history.redo(edit later) { return_to(later) }
}

fn return_to(version: Trip) {
  compare_with(:before_replan(@plan))
  save_trip(trip => trip = copy version)
}

fn save_trip(change: pure fn(edit Trip)) { change_book(book => book.replan(change)) }

// Saves or erases sealed food. That can't be undone, but may change the unsent boxes.
fn change_sealed<R: Owned>(change: pure fn(edit Book) -> R) -> R {
  before = copy @plan
  outcome = change_book(change)
  compare_with(:before_sealing(before))
  outcome
}

fn change_book<R: Owned>(change: pure fn(edit Book) -> R) -> R {
  if not can_read_saved() {
    panic("no screen is drawn while the saved book can't be read")
  }

  @store.change(change)
}

fn forget_history() {
  @history.clear()
  dismiss_changes()
}

pub fn dismiss_changes() { compare_with(none) }

fn local_day() -> Day {
  date = locale.local_date(Clock.now()) else panic("the device's clock has no date")
  day_of(date) else panic("the device's clock isn't in this century")
}

// The page may be left open overnight.
task follow_the_date {
  loop {
    await sleep(1m)
    @today = local_day()
  }
}
