// All that follows from a book. None of it is saved, so it can't fall behind a change.
import ./book { Book }
import ./contents { Contents, Record, RecordedDays, pack, pack_food }
import ./days { Day, weekday }
import ./gear { carrier, holds, is_mailed, to_pack, unmailed }
import ./itinerary { Itinerary, Visit }
import ./post {
  Destination, Parcel, can_collect, collection_day, destination_of, mailing_day, open_day,
}
import ./rations {
  Ration, Source, allot, are_in_sequence, count_boxes_once, days_from, feed_once, is_drawn_on,
  is_from_last_shop, is_in_hand, is_in_turn, is_sealed, own_days,
}
import ./spares {
  are_allotted, carry_on, feed_what_they_hold, is_carried, is_pack_empty, is_piece_of,
}
import ./trip { Id, Miles, Trip, trailhead_id }

// The first box is carried from home, and so is never mailed. It's `recorded` once the hiker has
// said what they took.
pub type Status = carried | recorded | unsent(mail_on: Int) | mailed(on: Day)

// A box has the id of its stop. `visit` is none if the hiker no longer goes there.
pub data FoodBox { key id: Int, to: Destination, contents: Contents, status: Status, visit: Visit? }

// A sealed box no longer follows the plan.
pub fn FoodBox.is_sealed(self) -> Bool { @status is :recorded | :mailed(_) }

pub fn FoodBox.source(self) -> Source {
  match @status {
    :carried | :unsent(_) => :unsent_box
    :recorded => :recorded
    :mailed(_) => :mailed_box
  }
}

pub fn FoodBox.mail_on(self) -> Int? {
  if @status is :unsent(day) { day } else { none }
}

// Returns the day that it was mailed, or is to be.
pub fn FoodBox.leaves_home(self) -> Int? {
  if @status is :mailed(day) { day } else { @mail_on() }
}

pub fn FoodBox.is_missed(self) -> Bool {
  claim result
    == (@status is :mailed(on)
      and not (@visit is some(visit) and any day: Int { can_collect(visit, on, day) }))

  :mailed(on) = @status else return false
  visit = @visit else return true
  collection_day(visit, on) is none
}

// `allotted` is what the rations would be if no spare day were carried on. The boxes are in the
// order of the trail.
pub type Plan {
  pub readonly book: Book,
  pub readonly itinerary: Itinerary,
  pub readonly allotted: List<Ration>,
  pub readonly rations: List<Ration>,
  pub readonly boxes: List<FoodBox>,
}
  claim every visit in @itinerary.visits {
    visit.id == trailhead_id or @book.trip.stops.has(visit.id)
  }
  claim feed_once(@rations, @itinerary.starts, @itinerary.finishes + 1)
  claim are_in_sequence(@rations, @itinerary.starts, @itinerary.finishes + 1)
  claim every ration in @rations { @itinerary.visits.has(ration.pickup) }

  // No food feeds a day before the hiker has it, or more days than it holds.
  claim every ration in @rations {
    if ration.is_spare {
      is_carried(ration, @itinerary.visits, @book)
    } else {
      is_in_hand(ration, @book)
    }
  }

  claim feed_what_they_hold(@rations, @book)

  // The hiker is never told to buy a top-up for a day when they have spare food in their pack.
  claim every ration in @rations {
    if ration.source == :top_up {
      every day in ration.from..ration.until {
        is_pack_empty(@rations, day, @itinerary.visits, @book)
      }
    }
  }

  claim every ration in @rations {
    if ration.source == :top_up { is_from_last_shop(ration, @itinerary.visits) }
  }

  claim every ration in @rations {
    ration.is_spare or is_in_turn(ration, @itinerary.visits, @book)
  }
  claim count_boxes_once(@rations)

  // Each resupply is allotted days. A sealed one keeps them, and spare food may take another's.
  claim every visit in @itinerary.visits { is_drawn_on(visit, @allotted, @book) }
  claim are_allotted(@allotted, @itinerary, @book)
  claim every whole in @allotted {
    if is_sealed(whole.source) { @rations.has(whole) }
  }
  claim every piece in @rations { @allotted.any(whole => is_piece_of(piece, whole)) }

  // However the trip has been replanned, each mailed box is still there, just as it was mailed.
  claim every id, _ in @book.parcels { @boxes.any(box => box.id == id) }
  claim every box in @boxes { is_as_mailed(box, @book.parcels) }

  // So is the box from home, just as it was recorded.
  claim if @book.records.has(trailhead_id) { @boxes.any(box => box.id == trailhead_id) }
  claim every box in @boxes { is_as_recorded(box, @book.records) }

  // Each ration that needs a box has one, which is packed for just that many days.
  claim every ration in @rations { has_its_box(ration, @boxes) }
  claim every box in @boxes { is_needed(box, @rations) }

  // A place that has a record has no unsent box, even one with only gear.
  claim every box in @boxes { box.is_sealed() or not @book.records.has(box.id) }

  // A box is only dropped if it has no gear to bring.
  claim every ration in @allotted { keeps_its_gear(ration, @boxes, @book, @itinerary) }

  // A stop has one box at most, which knows of the hiker's visit there.
  claim have_own_stops(@boxes)
  claim every box in @boxes { knows_its_visit(box, @itinerary.visits) }
  claim every box in @boxes { is_ready_to_mail(box, @book.trip) }
  claim every box in @boxes { has_its_gear(box, @book, @itinerary) }
  claim every box in @boxes { has_its_food(box, @book.trip) }

spec fn is_as_mailed(box: FoodBox, parcels: Map<Id, Parcel>) -> Bool {
  parcel = parcels.get(box.id) else return box.status is not :mailed(_)
  box.to == parcel.to
    and box.contents == parcel.contents
    and box.status == :mailed(parcel.mailed_on)
}

spec fn is_as_recorded(box: FoodBox, records: Map<Int, Record>) -> Bool {
  if box.id == trailhead_id and records.get(trailhead_id) is some(record) {
    box.status == :recorded and box.contents == record
  } else {
    box.status != :recorded
  }
}

spec fn has_its_box(ration: Ration, boxes: [FoodBox]) -> Bool {
  ration.source != :unsent_box
    or boxes.any(
      box => box.id == ration.pickup.id and box.contents.days == ration.until - ration.from
    )
}

spec fn keeps_its_gear(ration: Ration, boxes: [FoodBox], book: Book, itinerary: Itinerary) -> Bool {
  ration.source != :unsent_box
    or boxes.any(box => box.id == ration.pickup.id)
    or every id, gear in book.trip.gear { carrier(book, itinerary, id, gear) != ration.pickup.id }
}

// Nobody is asked to pack food that won't be eaten, or a box with nothing to bring.
spec fn is_needed(box: FoodBox, rations: [Ration]) -> Bool {
  box.is_sealed()
    or rations.any(ration => ration.source == :unsent_box and ration.pickup.id == box.id)
    or (box.contents.days == 0 and not box.contents.gear.is_empty())
}

spec fn have_own_stops(boxes: [FoodBox]) -> Bool {
  every later in 0..boxes.size {
    every earlier in 0..later { boxes[earlier].id != boxes[later].id }
  }
}

spec fn knows_its_visit(box: FoodBox, visits: [Visit]) -> Bool {
  visit = box.visit else return box.status is :mailed(_) and visits.all(other => other.id != box.id)
  visit.id == box.id and visits.has(visit)
}

// Only the box from home is carried. Any other that's unsent has its stop's label and its date.
spec fn is_ready_to_mail(box: FoodBox, trip: Trip) -> Bool {
  match box.status {
    :mailed(_) => true
    :carried | :recorded => box.id == trailhead_id
    :unsent(mail_on) => box.id != trailhead_id
      and box.visit is some(visit)
      and box.to
        == Destination { name: visit.stop.name, hiker: trip.hiker, address: visit.stop.address }
      and mail_on == mailing_day(visit, trip.margin_days)
      and is_safe_date(visit, mail_on)
  }
}

// A helper who keeps to the date never finds the post office shut, and never makes the hiker miss
// the box or wait for it.
spec fn is_safe_date(visit: Visit, mail_on: Int) -> Bool {
  weekday(mail_on) != :sunday
    and visit.arrives <= mail_on + visit.stop.transit_days + visit.stop.hold_days
    and if open_day(visit) is some(day) { can_collect(visit, mail_on, day) } else { true }
}

// Until it's sealed, a box has just the gear that it's chosen to carry.
spec fn has_its_gear(box: FoodBox, book: Book, itinerary: Itinerary) -> Bool {
  box.is_sealed() or every id: Id {
    holds(box.contents, id)
      == (book.trip.gear.get(id) is some(gear) and carrier(book, itinerary, id, gear) == box.id)
  }
}

// It also has just the food that's packed for its days.
spec fn has_its_food(box: FoodBox, trip: Trip) -> Bool {
  box.is_sealed() or box.contents.food == pack_food(trip, box.id, box.contents.days)
}

// Gear that's still to be packed is in no other box, sealed or not. So sealing a box never sends a
// piece twice.
pub proof fn gear_is_packed_once(plan: Plan, unsent: FoodBox, other: FoodBox, id: Id) {
  require plan.boxes.has(unsent) and plan.boxes.has(other) and not unsent.is_sealed()
  claim if holds(unsent.contents, id) and holds(other.contents, id) { other == unsent }
}

pub fn Plan.new(book: Book) -> Plan {
  claim result.book == book and result.itinerary == Itinerary(book.trip)

  itinerary = Itinerary(book.trip)
  allotted = allot(itinerary, book)
  rations = carry_on(allotted, itinerary, book)
  Plan { book, itinerary, allotted, rations, boxes: all_boxes(book, itinerary, allotted, rations) }
}

fn all_boxes(
  book: Book,
  itinerary: Itinerary,
  allotted: [Ration],
  rations: [Ration],
) -> List<FoodBox> {
  proved require are_allotted(allotted, itinerary, book)
  proved require every piece in rations { allotted.any(whole => is_piece_of(piece, whole)) }
  proved require every ration in rations { is_sealed(ration.source) or not ration.is_spare }
  proved require count_boxes_once(rations)
  claim every id, _ in book.parcels { result.any(box => box.id == id) }
  claim every box in result { is_as_mailed(box, book.parcels) }
  claim if book.records.has(trailhead_id) { result.any(box => box.id == trailhead_id) }
  claim every box in result { is_as_recorded(box, book.records) }
  claim every ration in rations { has_its_box(ration, result) }
  claim every box in result { is_needed(box, rations) }
  claim every box in result { box.is_sealed() or not book.records.has(box.id) }
  claim every ration in allotted { keeps_its_gear(ration, result, book, itinerary) }
  claim have_own_stops(result)
  claim every box in result { knows_its_visit(box, itinerary.visits) }
  claim every box in result { is_ready_to_mail(box, book.trip) }
  claim every box in result { has_its_gear(box, book, itinerary) }
  claim every box in result { has_its_food(box, book.trip) }

  unsent = unsent_boxes(book, itinerary, allotted, rations)
  (unsent + sealed_boxes(book, itinerary)).sorted_by(box => mile_of(book, box.id).units)
}

// A box that spare food leaves with no days is dropped, unless it has gear.
fn unsent_boxes(
  book: Book,
  itinerary: Itinerary,
  allotted: [Ration],
  rations: [Ration],
) -> List<FoodBox> {
  proved require count_boxes_once(allotted) and allotted.all(ration => not ration.is_spare)
  claim have_own_stops(result)
  claim every ration in allotted { keeps_its_gear(ration, result, book, itinerary) }
  claim every ration in allotted {
    if ration.source == :unsent_box and own_days(rations, ration.pickup.id) > 0 {
      result.any(box => box.id == ration.pickup.id)
    }
  }

  claim every box in result {
    allotted.any(
      ration => ration.source == :unsent_box
        and box.visit == ration.pickup
        and box.id == ration.pickup.id
    )
      and box.contents.days == own_days(rations, box.id)
      and (box.contents.days > 0 or not box.contents.gear.is_empty())
      and not box.is_sealed()
      and is_ready_to_mail(box, book.trip)
      and has_its_gear(box, book, itinerary)
      and has_its_food(box, book.trip)
  }

  var boxes = List<FoodBox>()
  for at, ration in allotted {
    invariant have_own_stops(boxes)
    invariant every box in boxes {
      any earlier in 0..at {
        allotted[earlier].source == :unsent_box and box.id == allotted[earlier].pickup.id
      }
    }

    if ration.source != :unsent_box { continue }
    box = unsent_box(book, itinerary, ration.pickup, own_days(rations, ration.pickup.id))

    if box.contents.days > 0 or not box.contents.gear.is_empty() { boxes.push(box) }
  }

  boxes
}

fn sealed_boxes(book: Book, itinerary: Itinerary) -> List<FoodBox> {
  claim every id, _ in book.parcels { result.any(box => box.id == id) }
  claim if book.records.has(trailhead_id) { result.any(box => box.id == trailhead_id) }
  claim have_own_stops(result)
  claim every box in result {
    box.is_sealed()
      and is_as_mailed(box, book.parcels)
      and is_as_recorded(box, book.records)
      and knows_its_visit(box, itinerary.visits)
  }

  var boxes = book.parcels.map((id, parcel) => mailed_box(itinerary, id, parcel))
  if book.records.get(trailhead_id) is some(record) {
    boxes.push(recorded_box(book.trip, itinerary.visits[0], record))
  }

  boxes
}

fn unsent_box(book: Book, itinerary: Itinerary, visit: Visit, days: Int) -> FoodBox {
  claim result.id == visit.id and result.visit == visit
  claim result.contents.days == days and not result.is_sealed()
  claim is_ready_to_mail(result, book.trip)
  claim has_its_gear(result, book, itinerary) and has_its_food(result, book.trip)

  FoodBox {
    id: visit.id,
    to: destination_of(book.trip, visit.stop),
    contents: pack(book.trip, visit.id, days, to_pack(book, itinerary, visit.id)),
    status: if visit.is_trailhead() {
      :carried
    } else {
      :unsent(mailing_day(visit, book.trip.margin_days))
    },
    visit,
  }
}

fn mailed_box(itinerary: Itinerary, id: Id, parcel: Parcel) -> FoodBox {
  FoodBox {
    id,
    to: parcel.to,
    contents: parcel.contents,
    status: :mailed(parcel.mailed_on),
    visit: itinerary.visit_to(id),
  }
}

fn recorded_box(trip: Trip, start: Visit, record: Record) -> FoodBox {
  FoodBox {
    id: trailhead_id,
    to: destination_of(trip, start.stop),
    contents: record,
    status: :recorded,
    visit: start,
  }
}

// A box whose stop has been deleted goes last.
fn mile_of(book: Book, id: Int) -> Miles {
  if id == trailhead_id { 0 } else { book.trip.stops.get(id)?.mile else book.trip.length }
}

// A stop that's been deleted is known by its mailed box's label.
pub fn Plan.place_name(self, id: Int) -> Text {
  if @book.trip.stops.get(id) is some(stop) { return stop.name }
  if @book.parcels.get(id) is some(parcel) { parcel.to.name } else { @book.trip.trailhead }
}

// The trail screen has a card for the start, for each stop, and for each of the stray boxes.
pub spec fn Plan.has_card(self, id: Int) -> Bool {
  id == trailhead_id
    or @book.trip.stops.has(id)
    or @boxes.any(box => box.id == id and @is_stray(box))
}

// A stray box was mailed to a stop that has since been deleted.
pub fn Plan.is_stray(self, box: FoodBox) -> Bool {
  box.status is :mailed(_) and not @book.trip.stops.has(box.id)
}

pub fn Plan.box_for(self, stop: Int) -> FoodBox? { @boxes.first_where(box => box.id == stop) }

// Returns the unsent boxes, with the one that has to go soonest first.
pub fn Plan.mailing_order(self) -> List<FoodBox> {
  claim is_permutation(result, @boxes.filter(box => box.status is :unsent(_)))
  claim every at in 1..result.size {
    result[at - 1].status is :unsent(earlier)
      and result[at].status is :unsent(later)
      and earlier <= later
  }

  @boxes.filter(box => box.mail_on() is not none).sorted_by(box => box.mail_on() else 0)
}

// Returns how many days a box feeds, with the spare ones that it passes on.
pub fn Plan.days_fed_by(self, box: FoodBox) -> Int { days_from(@rations, box.source(), box.id) }

// Returns the rations that are eaten from the spare days of one kind of food from a place.
pub fn Plan.passed_on(self, source: Source, place: Int) -> List<Ration> {
  @rations.filter(
    ration => ration.is_spare and ration.source == source and ration.pickup.id == place
  )
}

// Returns what has to be bought in place of this stop's mailed box or record, or on top of it.
// They're in the order that they're eaten.
pub fn Plan.top_ups_after(self, stop: Int) -> List<Ration> {
  @rations.filter(ration => ration.after == stop and ration.source == :top_up)
}

// Returns how many days a place's mailed box or record falls short by.
pub fn Plan.days_short(self, place: Int) -> Int {
  @top_ups_after(place).sum(top_up => top_up.days())
}

// Returns how many of those days are bought at one shop.
pub fn Plan.top_up_days(self, after: Int, shop: Int) -> Int {
  claim never panics
  claim result
    == @rations.sum(
      ration => if ration.source == :top_up and ration.after == after and ration.pickup.id == shop {
        ration.until - ration.from
      } else {
        0
      }
    )

  var days = 0
  for at, ration in @rations {
    // The days so far all come before this ration, so their sum can't overflow.
    invariant 0 <= days <= if at == 0 { 0 } else { @rations[at - 1].until }

    if ration.source == :top_up and ration.after == after and ration.pickup.id == shop {
      days += ration.days()
    }
  }

  days
}

pub fn Plan.purchases_at(self, stop: Int) -> List<Ration> {
  @rations.filter(ration => ration.pickup.id == stop and ration.source is :purchase | :top_up)
}

pub fn Plan.days_to_buy(self, stop: Int) -> Int { @purchases_at(stop).sum(ration => ration.days()) }

// Returns how many days after a stay are fed by food from that place or an earlier one.
pub fn Plan.days_carried_from(self, visit: Visit) -> Int {
  @rations.sum(ration => if ration.pickup.arrives <= visit.arrives {
    max(0, ration.until - max(ration.from, visit.last_day() + 1))
  } else {
    0
  })
}

pub fn Plan.ration_on(self, day: Int) -> Ration? {
  claim (result is not none) == (@itinerary.starts <= day <= @itinerary.finishes)
  claim if result is some(ration) { @rations.has(ration) and ration.from <= day < ration.until }

  proof count_range(@rations, ration => ration.feeds(day))
  @rations.first_where(ration => ration.feeds(day))
}

// A box's calories are spread over all the days that it feeds now, or else over those it was packed
// for.
pub fn Plan.daily_calories(self, box: FoodBox) -> Int {
  days_fed = @days_fed_by(box)
  box.contents.calories() / max(1, if days_fed > 0 { days_fed } else { box.contents.days })
}

// Returns what goes in the book if this box was mailed with so many days of food. The plan may have
// changed since it was packed, so those needn't be the days that it has now.
pub fn Plan.parcel_of(self, box: FoodBox, days: RecordedDays, mailed_on: Day) -> Parcel {
  claim result.to == box.to and result.mailed_on == mailed_on
  claim result.contents.days == days and result.contents.gear == box.contents.gear
  claim result.contents.food
    == pack_food(@book.trip, box.id, days).filter(line => line.servings != 0)

  // With the plan's own figure, it's sealed just as it stands.
  claim if @boxes.has(box) and not box.is_sealed() and days == box.contents.days {
    result.contents.food == box.contents.food.filter(line => line.servings != 0)
  }

  went = Contents { ..box.contents, days, food: pack_food(@book.trip, box.id, days) }
  Parcel { to: box.to, mailed_on, contents: without_empty_lines(went) }
}

fn without_empty_lines(contents: Contents) -> Contents {
  Contents { ..contents, food: contents.food.filter(line => line.servings > 0) }
}

// Returns what goes in the book if the hiker took this many days of food from a place. Gear is only
// taken from home, and can't be any that's been mailed.
pub fn Plan.record_of(self, place: Int, days: RecordedDays, gear: [Id]) -> Record {
  claim result.days == days
  claim every line in result.gear { gear.has(line.id) and not is_mailed(@book, line.id) }
  claim every id, _ in @book.trip.gear {
    if place == trailhead_id and gear.has(id) and not is_mailed(@book, id) { holds(result, id) }
  }

  if place != trailhead_id { return Contents { days, food: [], gear: [] } }
  taken = unmailed(@book).filter(((id, _)) => gear.has(id))
  without_empty_lines(pack(@book.trip, place, days, taken))
}
