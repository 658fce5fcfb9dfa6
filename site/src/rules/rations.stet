// Decides where each trail day's food comes from, before spares.stet carries any spare days on.
import ./book { Book }
import ./days { weekday }
import ./itinerary { Itinerary, Visit }
import ./post { can_call, can_collect, collection_day, never_opens, open_day, pickup_day }

// What's recorded is the box from home or a purchase. A top-up is a purchase for the days that a
// mailed box or a record was meant to feed, but won't. A recorded top-up has no days of its own.
pub type Source = unsent_box | mailed_box | purchase | recorded | top_up | recorded_top_up

// The food for the days from `from` up to, but not including, `until`. The hiker gets it at
// `pickup`. Those days follow the stop `after`, which is the same place unless it's a top-up, or
// spare days that have been carried on.
pub data Ration {
  source: Source,
  pickup: Visit,
  after: Int,
  key from: Int,
  until: Int,
  is_spare: Bool = false,
}

pub fn Ration.days(self) -> Int { @until - @from }

pub fn Ration.feeds(self, day: Int) -> Bool { @from <= day < @until }

// It's a place's box or purchase, feeding the days that follow that place.
pub fn Ration.is_own(self) -> Bool { @source != :top_up and not @is_spare }

// This food is in the book, so how much there is of it no longer follows the plan.
pub spec fn is_sealed(source: Source) -> Bool {
  source is :mailed_box | :recorded | :recorded_top_up
}

pub spec fn days_eaten(rations: [Ration], source: Source, place: Int) -> Int {
  rations.sum(ration => if ration.source == source and ration.pickup.id == place {
    ration.until - ration.from
  } else {
    0
  })
}

pub spec fn days_picked_up(source: Source, visit: Visit, book: Book) -> Int {
  is_mailed = book.parcels.has(visit.id)
  bought = book.records.get(visit.id)?.days else 0
  match source {
    :mailed_box => if is_mailed { days_sealed(visit, book) } else { 0 }
    :recorded => if is_mailed { 0 } else { bought }
    :recorded_top_up => (book.top_ups.get(visit.id) else 0) + if is_mailed { bought } else { 0 }
    else => 0
  }
}

// Returns how many days are fed by one kind of food from one place.
pub fn days_from(rations: [Ration], source: Source, place: Int) -> Int {
  claim result == days_eaten(rations, source, place)

  rations.sum(ration => if ration.source == source and ration.pickup.id == place {
    ration.days()
  } else {
    0
  })
}

// Returns the ration that a place's box or purchase has for its own days.
pub fn own_ration(rations: [Ration], place: Int) -> read Ration? {
  rations.first_where(ration => ration.after == place and ration.is_own())
}

// Returns how many days a place's box or purchase feeds, not counting any that it passes on.
pub fn own_days(rations: [Ration], place: Int) -> Int { own_ration(rations, place)?.days() else 0 }

// Returns how many days of a mailed box or a record the hiker picks up on a visit.
pub fn days_held(source: Source, visit: Visit, book: Book) -> Int {
  claim if is_sealed(source) { result == days_picked_up(source, visit, book) }

  if source == :recorded_top_up { return book.topped_up_at(visit.id) }
  (own, days) = sealed_resupply(visit, book) else return 0
  if own == source { days } else { 0 }
}

// The hiker is never told to eat food that they won't have. Unless it's spare, it's picked up
// before its first day, a mailed box is only counted on if it can be collected, and then for no
// more than it holds. Where there's a record, the plan counts on no more days than that gives.
pub spec fn is_in_hand(ration: Ration, book: Book) -> Bool {
  parcel = book.parcels.get(ration.pickup.id)
  record = book.records.get(ration.pickup.id)
  ration.pickup.arrives < ration.from < ration.until and match ration.source {
    :mailed_box => parcel is some(box)
      and can_collect(ration.pickup, box.mailed_on, ration.from - 1)
      and ration.until - ration.from <= box.contents.days
    :unsent_box => not has_sealed_resupply(ration.pickup, book)
      and ration.pickup.stop.supply == :mail
      and waits_for_opening(ration)
    :purchase => not has_sealed_resupply(ration.pickup, book)
      and ration.pickup.stop.supply == :buy
      and waits_for_opening(ration)
    :recorded => parcel is none
      and record is some(taken)
      and ration.until - ration.from <= taken.days
      and waits_for_opening(ration)
    :top_up => can_shop_for(ration.pickup, ration.from)
    :recorded_top_up => false
  }
}

// The hiker takes this food for themselves, and how much of it there is follows the plan.
pub spec fn is_taken_on_trust(ration: Ration) -> Bool {
  ration.source == :purchase or (ration.source == :unsent_box and ration.pickup.is_trailhead())
}

// Nothing is eaten from a stop while the hiker is still waiting for it to open. If it never does,
// its food stays in the plan, and is flagged.
spec fn waits_for_opening(ration: Ration) -> Bool {
  can_call(ration.pickup, ration.from - 1) or never_opens(ration.pickup)
}

// The hiker can shop here for a day if it sells food, and is open on an earlier day of their stay.
spec fn can_shop_for(visit: Visit, day: Int) -> Bool {
  stop = visit.stop
  (stop.has_shop or stop.supply == :buy) and any earlier in visit.arrives..day {
    earlier <= visit.arrives + stop.rest_days and not stop.closed_on.has(weekday(earlier))
  }
}

// The hiker can shop for each day of a top-up where they're told to, and at no later stop.
pub spec fn is_from_last_shop(top_up: Ration, visits: [Visit]) -> Bool {
  every day in top_up.from..top_up.until {
    can_shop_for(top_up.pickup, day) and every visit in visits {
      if can_shop_for(visit, day) { visit.arrives <= top_up.pickup.arrives }
    }
  }
}

// Each of these days draws on exactly one ration, and no other day draws on any.
pub spec fn feed_once(rations: [Ration], from: Int, until: Int) -> Bool {
  every day: Int {
    rations.count(ration => ration.feeds(day)) == if from <= day < until { 1 } else { 0 }
  }
}

// The rations are in order, and all within these days.
pub spec fn are_in_sequence(rations: [Ration], from: Int, until: Int) -> Bool {
  are_in_order(rations) and rations.all(ration => from <= ration.from and ration.until <= until)
}

pub spec fn are_in_order(rations: [Ration]) -> Bool {
  rations.all(ration => ration.from < ration.until) and every later in 0..rations.size {
    every earlier in 0..later { rations[earlier].until <= rations[later].from }
  }
}

// This place's own food is a mailed box or a record. A recorded top-up is never a resupply.
spec fn has_sealed_resupply(visit: Visit, book: Book) -> Bool {
  book.parcels.has(visit.id) or book.records.has(visit.id)
}

// The hiker expects food here. A mailed box or a record counts, whatever the stop is now set to.
pub spec fn is_resupply(visit: Visit, book: Book) -> Bool {
  has_sealed_resupply(visit, book) or visit.stop.supply != :nothing
}

// The days that a stop's mailed box can feed, which is none if it can't be collected, or else
// those in its record.
spec fn days_sealed(visit: Visit, book: Book) -> Int {
  parcel = book.parcels.get(visit.id) else return (book.records.get(visit.id)?.days else 0)
  if any day: Int { can_collect(visit, parcel.mailed_on, day) } { parcel.contents.days } else { 0 }
}

// A ration's days come after its resupply, and end by the next. They begin with that stop's own
// box or purchase, and a top-up is only for those that are left when sealed food has run out.
pub spec fn is_in_turn(ration: Ration, visits: [Visit], book: Book) -> Bool {
  any visit in visits {
    visit.id == ration.after
      and takes_its_turn(ration, visit, book)
      and ends_by_next(ration.until, visit, visits, book)
  }
}

spec fn takes_its_turn(ration: Ration, visit: Visit, book: Book) -> Bool {
  first_day = resupply_day(visit, book) + 1
  if ration.source == :top_up {
    has_sealed_resupply(visit, book) and ration.from >= first_day + days_sealed(visit, book)
  } else {
    ration.pickup == visit and ration.from == first_day
  }
}

spec fn ends_by_next(until: Int, visit: Visit, visits: [Visit], book: Book) -> Bool {
  every later in visits {
    if later.arrives > visit.arrives and is_resupply(later, book) {
      until <= resupply_day(later, book) + 1
    }
  }
}

// No box has two stretches of days of its own.
pub spec fn count_boxes_once(rations: [Ration]) -> Bool {
  every later in 0..rations.size {
    every earlier in 0..later {
      if rations[earlier].is_own() and rations[later].is_own() {
        rations[earlier].pickup.id != rations[later].pickup.id
      }
    }
  }
}

// The hiker eats from this stop's own box or purchase, unless it's sealed and can feed no day.
pub spec fn is_drawn_on(visit: Visit, rations: [Ration], book: Book) -> Bool {
  has_food = if has_sealed_resupply(visit, book) {
    days_sealed(visit, book) > 0
  } else {
    visit.stop.supply != :nothing
  }

  not has_food or rations.any(ration => ration.pickup == visit and ration.source != :top_up)
}

// Returns the rations in the order that they're eaten.
pub fn allot(itinerary: Itinerary, book: Book) -> List<Ration> {
  claim feed_once(result, itinerary.starts, itinerary.finishes + 1)
  claim every ration in result {
    itinerary.visits.has(ration.pickup) and is_in_hand(ration, book)
  }

  claim every ration in result {
    if ration.source == :top_up { is_from_last_shop(ration, itinerary.visits) }
  }

  claim every ration in result { is_in_turn(ration, itinerary.visits, book) }
  claim count_boxes_once(result)
  claim are_in_sequence(result, itinerary.starts, itinerary.finishes + 1)
  claim every ration in result { not ration.is_spare }
  claim every visit in itinerary.visits { is_drawn_on(visit, result, book) }

  // Each resupply has to last until the next, so it's simplest to work back from the finish.
  var rations = List<Ration>(), until = itinerary.finishes + 1
  for at, visit in reverse itinerary.visits {
    invariant feed_once(rations, until, itinerary.finishes + 1) and until <= itinerary.finishes + 1
    invariant are_in_sequence(rations, until, itinerary.finishes + 1)
    invariant if at == 0 {
      until == itinerary.starts
    } else {
      itinerary.visits[at - 1].last_day() + 1 < until
    }

    has_food = book.parcels.has(visit.id) or book.records.has(visit.id)
    if not has_food and visit.stop.supply == :nothing { continue }
    prove ends_by_next(until, visit, itinerary.visits, book)
    rations = stretch(itinerary, visit, book, until) + rations
    until = resupply_day(visit, book) + 1
  }

  rations
}

// If there's no day on which the hiker can resupply, the plan goes by their arrival, and flags it.
pub fn resupply_day(visit: Visit, book: Book) -> Int {
  claim visit.arrives <= result <= visit.last_day()

  // It's the first day on which a mailed box can be collected, or else the first that's open.
  claim if book.parcels.get(visit.id) is some(parcel)
      and any day: Int { can_collect(visit, parcel.mailed_on, day) } {
    can_collect(visit, parcel.mailed_on, result)
      and every day in visit.arrives..result { not can_collect(visit, parcel.mailed_on, day) }
  } else if never_opens(visit) {
    result == visit.arrives
  } else {
    can_call(visit, result) and every day in visit.arrives..result { not can_call(visit, day) }
  }

  if book.parcels.get(visit.id) is some(parcel)
      and collection_day(visit, parcel.mailed_on) is some(day) {
    return day
  }

  pickup_day(visit)
}

// Returns the rations for the days from one resupply to the next.
fn stretch(itinerary: Itinerary, visit: Visit, book: Book, until: Int) -> List<Ration> {
  proved require visit.last_day() + 1 < until
  proved require is_resupply(visit, book)
  proved require itinerary.visits.has(visit)
  claim feed_once(result, resupply_day(visit, book) + 1, until)
  claim every ration in result {
    itinerary.visits.has(ration.pickup) and is_in_hand(ration, book)
  }

  claim every ration in result {
    if ration.source == :top_up { is_from_last_shop(ration, itinerary.visits) }
  }

  claim every ration in result {
    ration.after == visit.id and ration.until <= until and takes_its_turn(ration, visit, book)
  }

  claim every at in 1..result.size { result[at].source == :top_up }
  claim are_in_sequence(result, resupply_day(visit, book) + 1, until)
  claim every ration in result { not ration.is_spare }
  claim is_drawn_on(visit, result, book)

  from = resupply_day(visit, book) + 1

  // Food that isn't sealed is planned for just the days that are needed.
  planned = if visit.stop.supply == :buy { Source.purchase } else { Source.unsent_box }
  (source, days) = sealed_resupply(visit, book) else (planned, until - from)
  runs_out = min(until, from + days)
  own = Ration { source, pickup: visit, after: visit.id, from, until: runs_out }
  bought = top_ups(itinerary, visit.id, runs_out, until)
  if runs_out == from { bought } else { [own] + bought }
}

// Returns a place's mailed box or record, if it has one, and how many days that can feed.
fn sealed_resupply(visit: Visit, book: Book) -> (Source, Int)? {
  if book.parcels.get(visit.id) is some(parcel) {
    is_missed = collection_day(visit, parcel.mailed_on) is none
    return (:mailed_box, if is_missed { 0 } else { parcel.contents.days })
  }

  record = try book.records.get(visit.id)
  (:recorded, record.days)
}

// Shares out the days that sealed food doesn't feed. Going back from the finish, each shop sells
// those that are left and that come after it opens. Home counts as a shop, and sells the rest.
fn top_ups(itinerary: Itinerary, after: Int, from: Int, until: Int) -> List<Ration> {
  proved require itinerary.starts <= from <= until
  claim feed_once(result, from, until) and are_in_sequence(result, from, until)
  claim every ration in result {
    ration.source == :top_up
      and not ration.is_spare
      and ration.after == after
      and from <= ration.from
      and ration.until <= until
      and itinerary.visits.has(ration.pickup)
      and ration.pickup.arrives < ration.from < ration.until
      and is_from_last_shop(ration, itinerary.visits)
  }

  var rations = List<Ration>(), bought_from = until
  for at, shop in reverse itinerary.visits {
    invariant feed_once(rations, bought_from, until) and from <= bought_from <= until
    invariant are_in_sequence(rations, bought_from, until)
    invariant every later in at..itinerary.visits.size {
      bought_from == from or not can_shop_for(itinerary.visits[later], bought_from - 1)
    }

    opens = shopping_day(shop) else continue
    first = max(from, opens + 1)
    if first >= bought_from { continue }
    rations =
      [Ration { source: :top_up, pickup: shop, after, from: first, until: bought_from }] + rations
    bought_from = first
  }

  rations
}

// Returns the first day of this visit on which food can be bought.
fn shopping_day(visit: Visit) -> Int? {
  claim every day: Int {
    can_shop_for(visit, day) == (result is some(opens) and opens < day)
  }

  if visit.stop.sells_food() { open_day(visit) } else { none }
}
