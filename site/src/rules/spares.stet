// Carries spare days on, from the food that has them to the days that need them.
import ./book { Book }
import ./itinerary { Itinerary, Visit }
import ./post { can_call, can_collect, never_opens, pickup_day }
import ./rations {
  Ration, Source, are_in_order, are_in_sequence, count_boxes_once, days_eaten, days_from, days_held,
  days_picked_up, feed_once, is_in_hand, is_in_turn, is_sealed, resupply_day,
}

part proofs/spares

// The hiker got this food on an earlier day. At a stop that never opens, a record goes by their
// arrival, and that stop is flagged.
spec fn is_picked_up(source: Source, visit: Visit, day: Int, book: Book) -> Bool {
  if source == :mailed_box {
    book.parcels.get(visit.id) is some(parcel)
      and any earlier in visit.arrives..day { can_collect(visit, parcel.mailed_on, earlier) }
  } else if never_opens(visit) {
    visit.arrives < day
  } else {
    any earlier in visit.arrives..day { can_call(visit, earlier) }
  }
}

// Since this place, the hiker has walked on from a stop where they leave spare food.
spec fn is_left_behind(pickup: Visit, day: Int, visits: [Visit]) -> Bool {
  any visit in visits {
    visit.arrives > pickup.arrives
      and visit.stop.leaves_spare_food
      and visit.arrives + visit.stop.rest_days < day
  }
}

// On this day, the hiker has whatever is uneaten of a place's mailed box or record.
spec fn is_in_pack(source: Source, pickup: Visit, day: Int, visits: [Visit], book: Book) -> Bool {
  opaque
  days_picked_up(source, pickup, book) > 0
    and is_picked_up(source, pickup, day, book)
    and (source == :recorded_top_up or not is_left_behind(pickup, day, visits))
}

// Spare food only feeds days on which it's in the pack.
pub spec fn is_carried(ration: Ration, visits: [Visit], book: Book) -> Bool {
  is_sealed(ration.source)
    and ration.from < ration.until
    and every day in ration.from..ration.until {
      is_in_pack(ration.source, ration.pickup, day, visits, book)
    }
}

// With its spare days, no mailed box or record feeds more days than it holds.
pub spec fn feed_what_they_hold(rations: [Ration], book: Book) -> Bool {
  every ration in rations {
    if is_sealed(ration.source) {
      days_eaten(rations, ration.source, ration.pickup.id)
        <= days_picked_up(ration.source, ration.pickup, book)
    }
  }
}

// All that the hiker has picked up, and not left behind, is eaten, and none is kept for a later
// day.
pub spec fn is_pack_empty(rations: [Ration], day: Int, visits: [Visit], book: Book) -> Bool {
  every visit in visits {
    every source: Source {
      if is_in_pack(source, visit, day, visits, book) {
        days_eaten(rations, source, visit.id) == days_picked_up(source, visit, book)
          and is_started_by(rations, source, visit.id, day)
      }
    }
  }
}

spec fn is_started_by(rations: [Ration], source: Source, place: Int, day: Int) -> Bool {
  every ration in rations {
    if ration.source == source and ration.pickup.id == place { ration.from <= day }
  }
}

// Carrying on splits a ration into pieces. It leaves sealed food's own days alone, and spare food
// only takes the last days of a box or a purchase.
pub spec fn is_piece_of(piece: Ration, whole: Ration) -> Bool {
  if is_sealed(whole.source) { return piece == whole }
  piece.after == whole.after
    and whole.from <= piece.from < piece.until <= whole.until
    and (piece.is_spare
      or (piece.source == whole.source
        and piece.pickup == whole.pickup
        and (whole.source == :top_up or piece.from == whole.from)))
}

spec fn feed_alike(these: [Ration], those: [Ration]) -> Bool {
  every day: Int {
    these.count(ration => ration.feeds(day)) == those.count(ration => ration.feeds(day))
  }
}

pub spec fn are_allotted(allotted: [Ration], itinerary: Itinerary, book: Book) -> Bool {
  are_in_sequence(allotted, itinerary.starts, itinerary.finishes + 1)
    and count_boxes_once(allotted)
    and every ration in allotted {
      not ration.is_spare
        and itinerary.visits.has(ration.pickup)
        and is_in_hand(ration, book)
        and is_in_turn(ration, itinerary.visits, book)
    }
}

// The days that some food has beyond its own. They can feed any from `from` up to `until`.
data Spare { source: Source, pickup: Visit, from: Int, until: Int, days: Int }

// Returns the rations in the order that they're eaten. Spare days first feed those that would be
// top-ups, and the rest come off the unsent boxes and the planned purchases.
pub fn carry_on(allotted: [Ration], itinerary: Itinerary, book: Book) -> List<Ration> {
  proved require are_allotted(allotted, itinerary, book)
  claim feed_alike(result, allotted)
  claim are_in_sequence(result, itinerary.starts, itinerary.finishes + 1)
  claim every piece in result { allotted.any(whole => is_piece_of(piece, whole)) }
  claim every whole in allotted {
    if is_sealed(whole.source) { result.has(whole) }
  }

  claim every ration in result {
    if ration.is_spare {
      itinerary.visits.has(ration.pickup) and is_carried(ration, itinerary.visits, book)
    }
  }

  claim count_boxes_once(result)
  claim feed_what_they_hold(result, book)
  claim every ration in result {
    if ration.source == :top_up {
      every day in ration.from..ration.until { is_pack_empty(result, day, itinerary.visits, book) }
    }
  }

  spares = spares_in_order(allotted, itinerary, book)
  var left = spares.map(spare => spare.days)
  uncut = replace_top_ups(allotted, spares, edit left)
  rations = cut_boxes(uncut, spares, edit left)

  prove every ration in rations {
    if ration.source == :top_up {
      every day in ration.from..ration.until { is_pack_empty(rations, day, itinerary.visits, book) }
    }
  } by {
    prove every day in ration.from..ration.until {
      is_pack_empty(rations, day, itinerary.visits, book)
    } by {
      pack_is_empty(ration, day, rations, allotted, spares, left, itinerary, book)
    }
  }

  rations
}

// Returns the spare days in the order that they're used: boxes and purchases before recorded
// top-ups, and within each kind, the latest stop's first.
fn spares_in_order(allotted: [Ration], itinerary: Itinerary, book: Book) -> List<Spare> {
  proved require are_allotted(allotted, itinerary, book)
  claim are_distinct(result)
  claim every spare in result { is_as_packed(spare, allotted, itinerary, book) }
  claim are_complete(result, itinerary.visits, book)

  visits = itinerary.visits.reversed()
  visits.map(visit => box_spare(allotted, itinerary, book, visit))
    + visits.map(visit => top_up_spare(allotted, itinerary, book, visit))
}

fn box_spare(allotted: [Ration], itinerary: Itinerary, book: Book, visit: Visit) -> Spare {
  proved require are_allotted(allotted, itinerary, book) and itinerary.visits.has(visit)
  claim is_as_packed(result, allotted, itinerary, book) and result.pickup == visit
  claim result.source
    == if book.parcels.has(visit.id) { Source.mailed_box } else { Source.recorded }

  source = if book.parcels.has(visit.id) { Source.mailed_box } else { Source.recorded }
  proof own_days_are_held(allotted, source, visit, itinerary, book)
  Spare {
    source,
    pickup: visit,
    from: resupply_day(visit, book) + 1,
    until: last_day_carried(itinerary, visit) + 1,
    days: days_held(source, visit, book) - days_from(allotted, source, visit.id),
  }
}

// A box's spare days go as far as the next stop where the hiker leaves spare food.
fn last_day_carried(itinerary: Itinerary, pickup: Visit) -> Int {
  claim every day in itinerary.starts..itinerary.finishes + 1 {
    is_left_behind(pickup, day, itinerary.visits) == (day > result)
  }

  for visit in itinerary.visits {
    if visit.arrives > pickup.arrives and visit.stop.leaves_spare_food { return visit.last_day() }
  }

  itinerary.finishes
}

fn top_up_spare(allotted: [Ration], itinerary: Itinerary, book: Book, visit: Visit) -> Spare {
  proved require are_allotted(allotted, itinerary, book) and itinerary.visits.has(visit)
  claim is_as_packed(result, allotted, itinerary, book) and result.pickup == visit
  claim result.source == :recorded_top_up

  Spare {
    source: :recorded_top_up,
    pickup: visit,
    from: pickup_day(visit) + 1,
    until: itinerary.finishes + 1,
    days: book.topped_up_at(visit.id),
  }
}

// `left` has how many days of each spare are still uneaten.
fn replace_top_ups(allotted: [Ration], spares: [Spare], edit left: List<Int>) -> List<Ration> {
  proved require are_distinct(spares) and left.size == spares.size and left.all(days => days >= 0)
  proved require are_in_order(allotted) and allotted.all(ration => not ration.is_spare)
  claim keeps_count(spares, allotted, old left, result, left)
  claim feed_alike(result, allotted) and are_in_order(result)
  claim every piece in result {
    allotted.any(whole => is_piece_of(piece, whole) and (whole.source == :top_up or piece == whole))
  }

  claim every whole in allotted {
    if is_sealed(whole.source) { result.has(whole) }
  }

  claim every piece in result {
    if piece.is_spare { is_drawn_from(piece, spares, old left) }
  }

  claim every piece in result {
    if piece.source == :top_up { has_no_spare(piece, result, spares, left) }
  }

  var rations = List<Ration>()
  for at, ration in allotted {
    invariant keeps_count(spares, allotted[..at], old left, rations, left)
    invariant every piece in rations {
      every later in at..allotted.size { piece.until <= allotted[later].from }
    }

    if ration.source == :top_up {
      rations += share_out(ration, spares, edit left, in_hand_by: ration.until)
    } else {
      rations.push(ration)
    }
  }

  rations
}

fn cut_boxes(uncut: [Ration], spares: [Spare], edit left: List<Int>) -> List<Ration> {
  proved require are_distinct(spares) and left.size == spares.size and left.all(days => days >= 0)
  proved require are_in_order(uncut)
    and uncut.all(ration => is_sealed(ration.source) or not ration.is_spare)
  claim keeps_count(spares, uncut, old left, result, left)
  claim feed_alike(result, uncut) and are_in_order(result)
  claim every piece in result {
    uncut.has(piece) or is_cut_from(piece, uncut, spares, old left)
  }

  claim every whole in uncut {
    if is_sealed(whole.source) { result.has(whole) }
  }

  var rations = List<Ration>()
  for at, ration in uncut {
    // `left` has gone down by just the days that the cuts so far have taken.
    invariant keeps_count(spares, uncut[..at], old left, rations, left)
    invariant every piece in rations {
      every later in at..uncut.size { piece.until <= uncut[later].from }
    }

    if ration.source is :unsent_box | :purchase {
      rations += cut(ration, spares, edit left)
    } else {
      rations.push(ration)
    }
  }

  rations
}

// Feeds as many as it can of a box's or a purchase's last days, from food that the hiker has by the
// time that they pick it up.
fn cut(own: Ration, spares: [Spare], edit left: List<Int>) -> List<Ration> {
  proved require are_distinct(spares) and left.size == spares.size and left.all(days => days >= 0)
  proved require own.from < own.until and not own.is_spare and own.source is :unsent_box | :purchase
  claim keeps_count(spares, [], old left, result, left)
  claim feed_once(result, own.from, own.until) and are_in_order(result)
  claim every piece in result { is_piece_of(piece, own) }
  claim every piece in result {
    if piece.is_spare { is_drawn_from(piece, spares, old left) }
  }

  var days_in_pack = 0
  for at, spare in spares {
    if spare.from <= own.from < spare.until { days_in_pack += left[at] }
  }

  // The first try only fails if the hiker leaves spare food on the way.
  for from in max(own.from, own.until - days_in_pack)..own.until {
    var would_be_left = copy left
    last_days = share_out(Ration { ..own, from }, spares, edit would_be_left, in_hand_by: own.from)
    if not last_days.all(ration => ration.is_spare) { continue }
    left = would_be_left
    return if from == own.from { last_days } else { [Ration { ..own, until: from }] + last_days }
  }

  [own]
}

// Feeds a ration's days in date order, from the spares that can be eaten by the day `in_hand_by`.
// The days that they can't feed stay as they were.
fn share_out(
  ration: Ration,
  spares: [Spare],
  edit left: List<Int>,
  in_hand_by: Int,
) -> List<Ration> {
  proved require are_distinct(spares) and left.size == spares.size and left.all(days => days >= 0)
  proved require ration.from < ration.until and not ration.is_spare and not is_sealed(ration.source)
  claim keeps_count(spares, [], old left, result, left)
  claim feed_once(result, ration.from, ration.until) and are_in_order(result)
  claim every piece in result { is_share_of(piece, ration, spares, old left) }
  claim every piece in result {
    if not piece.is_spare and in_hand_by >= ration.until {
      has_no_spare(piece, result, spares, left)
    }
  }

  var pieces = List<Ration>(), from = ration.from
  while from < ration.until {
    (choice, until) = next_spare(spares, left, in_hand_by, from, ration.until)
    piece = Ration { ..ration, from, until }
    if choice is some(at) {
      left[at] -= until - from
      pieces.push(Ration {
        ..piece,
        source: spares[at].source,
        pickup: spares[at].pickup,
        is_spare: true,
      })
    } else {
      pieces.push(piece)
    }

    from = until
  }

  pieces
}

// Returns which spare feeds a day, if any can, and the first day on which that may change.
fn next_spare(spares: [Spare], left: [Int], in_hand_by: Int, day: Int, limit: Int) -> (Int?, Int) {
  proved require day < limit and left.size == spares.size and left.all(days => days >= 0)
  claim day < result.1 <= limit
  claim if result.0 is some(at) {
    0 <= at < spares.size
      and spares[at].from <= day
      and result.1 <= spares[at].until
      and result.1 - day <= left[at]
  } else {
    every at, spare in spares {
      left[at] == 0 or spare.until <= day or spare.from > in_hand_by or spare.from >= result.1
    }
  }

  var until = limit
  for at, spare in spares {
    if left[at] == 0 or spare.until <= day or spare.from > in_hand_by { continue }
    if spare.from <= day { return (at, min(until, min(spare.until, day + left[at]))) }
    until = min(until, spare.from)
  }

  (none, until)
}
