// Carries spare days on, from the food that has them to the days that need them.
import ./book { Book }
import ./itinerary { Itinerary, Visit }
import ./post { can_call, can_collect, never_opens }
import ./rations {
  Ration, Source, are_in_order, are_in_sequence, count_boxes_once, days_eaten, days_from, days_held,
  days_picked_up, feed_once, is_in_hand, is_in_turn, is_settled, purchase_day, resupply_day,
}

// The hiker got this food on an earlier day. At a stop that never opens, a record goes by their
// arrival, and that stop is flagged.
spec fn is_picked_up(source: Source, visit: Visit, day: Int, book: Book) -> Bool {
  if source == :mailed_box {
    book.parcels.get(visit.id) is some(parcel)
      and any earlier in visit.arrives..day { can_collect(visit, parcel.mailed_on, earlier) }
  } else if never_opens(visit) {
    visit.arrives < day
  } else {
    any earlier in visit.arrives..day { can_call(visit, earlier) }
  }
}

// Since this place, the hiker has walked on from a stop where they leave spare food.
spec fn is_left_behind(pickup: Visit, day: Int, visits: [Visit]) -> Bool {
  any visit in visits {
    visit.arrives > pickup.arrives
      and visit.stop.leaves_spare_food
      and visit.arrives + visit.stop.rest_days < day
  }
}

// On this day, the hiker has whatever is uneaten of a place's mailed box or record.
spec fn is_in_pack(source: Source, pickup: Visit, day: Int, visits: [Visit], book: Book) -> Bool {
  opaque
  days_picked_up(source, pickup, book) > 0
    and is_picked_up(source, pickup, day, book)
    and (source == :recorded_top_up or not is_left_behind(pickup, day, visits))
}

// Spare food only feeds days on which it's in the pack.
pub spec fn is_carried(ration: Ration, visits: [Visit], book: Book) -> Bool {
  is_settled(ration.source)
    and ration.from < ration.until
    and every day in ration.from..ration.until {
      is_in_pack(ration.source, ration.pickup, day, visits, book)
    }
}

// With its spare days, no mailed box or record feeds more days than it holds.
pub spec fn feed_what_they_hold(rations: [Ration], book: Book) -> Bool {
  every ration in rations {
    if is_settled(ration.source) {
      days_eaten(rations, ration.source, ration.pickup.id)
        <= days_picked_up(ration.source, ration.pickup, book)
    }
  }
}

// All that the hiker has picked up, and not left behind, is eaten, and none is kept for a later
// day.
pub spec fn is_pack_empty(rations: [Ration], day: Int, visits: [Visit], book: Book) -> Bool {
  every visit in visits {
    every source: Source {
      if is_in_pack(source, visit, day, visits, book) {
        days_eaten(rations, source, visit.id) == days_picked_up(source, visit, book)
          and is_started_by(rations, source, visit.id, day)
      }
    }
  }
}

spec fn is_started_by(rations: [Ration], source: Source, place: Int, day: Int) -> Bool {
  every ration in rations {
    if ration.source == source and ration.pickup.id == place { ration.from <= day }
  }
}

// Carrying on splits a ration into pieces. It leaves settled food's own days alone, and spare food
// only takes the last days of a box or a purchase.
pub spec fn is_piece_of(piece: Ration, whole: Ration) -> Bool {
  if is_settled(whole.source) { return piece == whole }
  piece.after == whole.after
    and whole.from <= piece.from < piece.until <= whole.until
    and (piece.is_spare
      or (piece.source == whole.source
        and piece.pickup == whole.pickup
        and (whole.source == :top_up or piece.from == whole.from)))
}

// The days that some food has beyond its own. They can feed any from `from` up to `until`.
data Spare { source: Source, pickup: Visit, from: Int, until: Int, days: Int }

spec fn is_as_packed(spare: Spare, allotted: [Ration], itinerary: Itinerary, book: Book) -> Bool {
  held = days_picked_up(spare.source, spare.pickup, book)
  itinerary.visits.has(spare.pickup)
    and spare.days == held - days_eaten(allotted, spare.source, spare.pickup.id)
    and 0 <= spare.days <= held
    and every day in itinerary.starts..itinerary.finishes + 1 {
      is_in_pack(spare.source, spare.pickup, day, itinerary.visits, book)
        == (held > 0 and spare.from <= day < spare.until)
    }
}

spec fn are_complete(spares: [Spare], visits: [Visit], book: Book) -> Bool {
  every visit in visits {
    every source: Source {
      if days_picked_up(source, visit, book) > 0 {
        spares.any(spare => spare.source == source and spare.pickup == visit)
      }
    }
  }
}

spec fn are_distinct(spares: [Spare]) -> Bool {
  spares.all(spare => is_settled(spare.source)) and every later in 0..spares.size {
    every earlier in 0..later {
      spares[earlier].source != spares[later].source
        or spares[earlier].pickup.id != spares[later].pickup.id
    }
  }
}

// `left` goes down by just the days that `now` takes from each spare, beyond those that `was` did.
spec fn keeps_count(
  spares: [Spare],
  was: [Ration],
  was_left: [Int],
  now: [Ration],
  left: [Int],
) -> Bool {
  left.size == spares.size and was_left.size == spares.size and every at, spare in spares {
    0 <= left[at] <= was_left[at]
      and left[at] + days_eaten(now, spare.source, spare.pickup.id)
        == was_left[at] + days_eaten(was, spare.source, spare.pickup.id)
  }
}

spec fn is_drawn_from(ration: Ration, spares: [Spare], left: [Int]) -> Bool {
  any at in 0..spares.size {
    left[at] > 0
      and ration.source == spares[at].source
      and ration.pickup == spares[at].pickup
      and spares[at].from <= ration.from < ration.until <= spares[at].until
  }
}

// Each spare that could feed any of a ration's days has run out before the first of them.
spec fn has_no_spare(unfed: Ration, rations: [Ration], spares: [Spare], left: [Int]) -> Bool {
  every at, spare in spares {
    if spare.from < unfed.until and unfed.from < spare.until {
      left[at] == 0 and every ration in rations {
        if ration.is_spare
            and ration.source == spare.source
            and ration.pickup.id == spare.pickup.id {
          ration.from <= unfed.from
        }
      }
    }
  }
}

spec fn is_share_of(piece: Ration, whole: Ration, spares: [Spare], left: [Int]) -> Bool {
  piece.after == whole.after
    and whole.from <= piece.from < piece.until <= whole.until
    and if piece.is_spare {
      is_drawn_from(piece, spares, left)
    } else {
      piece.source == whole.source and piece.pickup == whole.pickup
    }
}

spec fn is_cut_from(piece: Ration, uncut: [Ration], spares: [Spare], left: [Int]) -> Bool {
  uncut.any(whole => whole.source is :unsent_box | :purchase and is_piece_of(piece, whole))
    and (not piece.is_spare or is_drawn_from(piece, spares, left))
}

spec fn feed_alike(these: [Ration], those: [Ration]) -> Bool {
  every day: Int {
    these.count(ration => ration.feeds(day)) == those.count(ration => ration.feeds(day))
  }
}

pub spec fn are_allotted(allotted: [Ration], itinerary: Itinerary, book: Book) -> Bool {
  are_in_sequence(allotted, itinerary.starts, itinerary.finishes + 1)
    and count_boxes_once(allotted)
    and every ration in allotted {
      not ration.is_spare
        and itinerary.visits.has(ration.pickup)
        and is_in_hand(ration, book)
        and is_in_turn(ration, itinerary.visits, book)
    }
}

// Returns the rations in the order that they're eaten. Spare days first feed those that would be
// top-ups, and the rest come off the unsent boxes and the planned purchases.
pub fn carry_on(allotted: [Ration], itinerary: Itinerary, book: Book) -> List<Ration> {
  proved require are_allotted(allotted, itinerary, book)
  claim feed_alike(result, allotted)
  claim are_in_sequence(result, itinerary.starts, itinerary.finishes + 1)
  claim every piece in result { allotted.any(whole => is_piece_of(piece, whole)) }
  claim every whole in allotted {
    if is_settled(whole.source) { result.has(whole) }
  }

  claim every ration in result {
    if ration.is_spare {
      itinerary.visits.has(ration.pickup) and is_carried(ration, itinerary.visits, book)
    }
  }

  claim count_boxes_once(result)
  claim feed_what_they_hold(result, book)
  claim every ration in result {
    if ration.source == :top_up {
      every day in ration.from..ration.until { is_pack_empty(result, day, itinerary.visits, book) }
    }
  }

  spares = spares_in_order(allotted, itinerary, book)
  var left = spares.map(spare => spare.days)
  uncut = replace_top_ups(allotted, spares, edit left)
  rations = cut_boxes(uncut, spares, edit left)
  prove every ration in rations {
    if ration.source == :top_up { has_no_spare(ration, rations, spares, left) }
  }

  prove every ration in rations {
    if ration.source == :top_up {
      every day in ration.from..ration.until { is_pack_empty(rations, day, itinerary.visits, book) }
    }
  } by {
    prove every day in ration.from..ration.until {
      is_pack_empty(rations, day, itinerary.visits, book)
    } by {
      pack_is_empty(ration, day, rations, allotted, spares, left, itinerary, book)
    }
  }

  rations
}

// Returns the spare days in the order that they're used: boxes and purchases before recorded
// top-ups, and within each kind, the latest stop's first.
fn spares_in_order(allotted: [Ration], itinerary: Itinerary, book: Book) -> List<Spare> {
  proved require are_allotted(allotted, itinerary, book)
  claim are_distinct(result)
  claim every spare in result { is_as_packed(spare, allotted, itinerary, book) }
  claim are_complete(result, itinerary.visits, book)

  visits = itinerary.visits.reversed()
  visits.map(visit => box_spare(allotted, itinerary, book, visit))
    + visits.map(visit => top_up_spare(allotted, itinerary, book, visit))
}

fn box_spare(allotted: [Ration], itinerary: Itinerary, book: Book, visit: Visit) -> Spare {
  proved require are_allotted(allotted, itinerary, book) and itinerary.visits.has(visit)
  claim is_as_packed(result, allotted, itinerary, book) and result.pickup == visit
  claim result.source
    == if book.parcels.has(visit.id) { Source.mailed_box } else { Source.recorded }

  source = if book.parcels.has(visit.id) { Source.mailed_box } else { Source.recorded }
  proof own_days_are_held(allotted, source, visit, itinerary, book)
  Spare {
    source,
    pickup: visit,
    from: resupply_day(visit, book) + 1,
    until: last_day_carried(itinerary, visit) + 1,
    days: days_held(source, visit, book) - days_from(allotted, source, visit.id),
  }
}

// A box's spare days go as far as the next stop where the hiker leaves spare food.
fn last_day_carried(itinerary: Itinerary, pickup: Visit) -> Int {
  claim every day in itinerary.starts..itinerary.finishes + 1 {
    is_left_behind(pickup, day, itinerary.visits) == (day > result)
  }

  for visit in itinerary.visits {
    if visit.arrives > pickup.arrives and visit.stop.leaves_spare_food { return visit.last_day() }
  }

  itinerary.finishes
}

fn top_up_spare(allotted: [Ration], itinerary: Itinerary, book: Book, visit: Visit) -> Spare {
  proved require are_allotted(allotted, itinerary, book) and itinerary.visits.has(visit)
  claim is_as_packed(result, allotted, itinerary, book) and result.pickup == visit
  claim result.source == :recorded_top_up

  Spare {
    source: :recorded_top_up,
    pickup: visit,
    from: purchase_day(visit) + 1,
    until: itinerary.finishes + 1,
    days: book.topped_up_at(visit.id),
  }
}

// `left` has how many days of each spare are still uneaten.
fn replace_top_ups(allotted: [Ration], spares: [Spare], edit left: List<Int>) -> List<Ration> {
  proved require are_distinct(spares) and left.size == spares.size and left.all(days => days >= 0)
  proved require are_in_order(allotted) and allotted.all(ration => not ration.is_spare)
  claim keeps_count(spares, allotted, old left, result, left)
  claim feed_alike(result, allotted) and are_in_order(result)
  claim every piece in result {
    allotted.any(whole => is_piece_of(piece, whole) and (whole.source == :top_up or piece == whole))
  }

  claim every whole in allotted {
    if is_settled(whole.source) { result.has(whole) }
  }

  claim every piece in result {
    if piece.is_spare { is_drawn_from(piece, spares, old left) }
  }

  claim every piece in result {
    if piece.source == :top_up { has_no_spare(piece, result, spares, left) }
  }

  var rations = List<Ration>()
  for at, ration in allotted {
    invariant keeps_count(spares, allotted[..at], old left, rations, left)
    invariant feed_alike(rations, allotted[..at]) and are_in_order(rations)
    invariant every piece in rations {
      every later in at..allotted.size { piece.until <= allotted[later].from }
    }

    invariant every piece in rations {
      allotted.any(
        whole => is_piece_of(piece, whole) and (whole.source == :top_up or piece == whole)
      )
    }

    invariant every whole in allotted[..at] {
      if is_settled(whole.source) { rations.has(whole) }
    }

    invariant every piece in rations {
      if piece.is_spare { is_drawn_from(piece, spares, old left) }
    }

    invariant every piece in rations {
      if piece.source == :top_up { has_no_spare(piece, rations, spares, left) }
    }

    if ration.source == :top_up {
      rations += share_out(ration, spares, edit left, in_hand_by: ration.until)
    } else {
      rations.push(ration)
    }
  }

  rations
}

fn cut_boxes(uncut: [Ration], spares: [Spare], edit left: List<Int>) -> List<Ration> {
  proved require are_distinct(spares) and left.size == spares.size and left.all(days => days >= 0)
  proved require are_in_order(uncut)
    and uncut.all(ration => is_settled(ration.source) or not ration.is_spare)
  claim keeps_count(spares, uncut, old left, result, left)
  claim feed_alike(result, uncut) and are_in_order(result)
  claim every piece in result {
    uncut.has(piece) or is_cut_from(piece, uncut, spares, old left)
  }

  claim every whole in uncut {
    if is_settled(whole.source) { result.has(whole) }
  }

  var rations = List<Ration>()
  for at, ration in uncut {
    invariant keeps_count(spares, uncut[..at], old left, rations, left)
    invariant feed_alike(rations, uncut[..at]) and are_in_order(rations)
    invariant every piece in rations {
      every later in at..uncut.size { piece.until <= uncut[later].from }
    }

    invariant every piece in rations {
      uncut.has(piece) or is_cut_from(piece, uncut, spares, old left)
    }

    invariant every whole in uncut[..at] {
      if is_settled(whole.source) { rations.has(whole) }
    }

    if ration.source is :unsent_box | :purchase {
      rations += cut(ration, spares, edit left)
    } else {
      rations.push(ration)
    }
  }

  rations
}

// Feeds as many as it can of a box's or a purchase's last days, from food that the hiker has by the
// time that they pick it up.
fn cut(own: Ration, spares: [Spare], edit left: List<Int>) -> List<Ration> {
  proved require are_distinct(spares) and left.size == spares.size and left.all(days => days >= 0)
  proved require own.from < own.until and not own.is_spare and own.source is :unsent_box | :purchase
  claim keeps_count(spares, [], old left, result, left)
  claim feed_once(result, own.from, own.until) and are_in_order(result)
  claim every piece in result { is_piece_of(piece, own) }
  claim every piece in result {
    if piece.is_spare { is_drawn_from(piece, spares, old left) }
  }

  var days_in_pack = 0
  for at, spare in spares {
    if spare.from <= own.from < spare.until { days_in_pack += left[at] }
  }

  // The first try only fails if the hiker leaves spare food on the way.
  for from in max(own.from, own.until - days_in_pack)..own.until {
    var would_be_left = copy left
    last_days = share_out(Ration { ..own, from }, spares, edit would_be_left, in_hand_by: own.from)
    if not last_days.all(ration => ration.is_spare) { continue }
    left = would_be_left
    return if from == own.from { last_days } else { [Ration { ..own, until: from }] + last_days }
  }

  [own]
}

// Feeds a ration's days in date order, from the spares that can be eaten by the day `in_hand_by`.
// The days that they can't feed stay as they were.
fn share_out(
  ration: Ration,
  spares: [Spare],
  edit left: List<Int>,
  in_hand_by: Int,
) -> List<Ration> {
  proved require are_distinct(spares) and left.size == spares.size and left.all(days => days >= 0)
  proved require ration.from < ration.until
    and not ration.is_spare
    and not is_settled(ration.source)
  claim keeps_count(spares, [], old left, result, left)
  claim feed_once(result, ration.from, ration.until) and are_in_order(result)
  claim every piece in result { is_share_of(piece, ration, spares, old left) }
  claim every piece in result {
    if not piece.is_spare and in_hand_by >= ration.until {
      has_no_spare(piece, result, spares, left)
    }
  }

  var pieces = List<Ration>(), from = ration.from
  while from < ration.until {
    invariant ration.from <= from <= ration.until and pieces.all(piece => piece.until <= from)
    invariant keeps_count(spares, [], old left, pieces, left)
    invariant feed_once(pieces, ration.from, from) and are_in_order(pieces)
    invariant every piece in pieces { is_share_of(piece, ration, spares, old left) }
    invariant every piece in pieces {
      if not piece.is_spare and in_hand_by >= ration.until {
        has_no_spare(piece, pieces, spares, left)
      }
    }

    (choice, until) = next_spare(spares, left, in_hand_by, from, ration.until)
    piece = Ration { ..ration, from, until }
    if choice is some(at) {
      left[at] -= until - from
      pieces.push(Ration {
        ..piece,
        source: spares[at].source,
        pickup: spares[at].pickup,
        is_spare: true,
      })
    } else {
      pieces.push(piece)
    }

    from = until
  }

  pieces
}

// Returns which spare feeds a day, if any can, and the first day on which that may change.
fn next_spare(spares: [Spare], left: [Int], in_hand_by: Int, day: Int, limit: Int) -> (Int?, Int) {
  proved require day < limit and left.size == spares.size and left.all(days => days >= 0)
  claim day < result.1 <= limit
  claim if result.0 is some(at) {
    0 <= at < spares.size
      and spares[at].from <= day
      and result.1 <= spares[at].until
      and result.1 - day <= left[at]
  } else {
    every at, spare in spares {
      left[at] == 0 or spare.until <= day or spare.from > in_hand_by or spare.from >= result.1
    }
  }

  var until = limit
  for at, spare in spares {
    if left[at] == 0 or spare.until <= day or spare.from > in_hand_by { continue }
    if spare.from <= day { return (at, min(until, min(spare.until, day + left[at]))) }
    until = min(until, spare.from)
  }

  (none, until)
}

// Before any days are carried on, a box or a record has one ration at most.
proof fn own_days_are_held(
  allotted: [Ration],
  source: Source,
  visit: Visit,
  itinerary: Itinerary,
  book: Book,
) {
  require count_boxes_once(allotted) and is_settled(source) and itinerary.visits.has(visit)
  require every ration in allotted {
    not ration.is_spare and itinerary.visits.has(ration.pickup) and is_in_hand(ration, book)
  }

  claim 0 <= days_eaten(allotted, source, visit.id) <= days_picked_up(source, visit, book)

  if allotted.size > 0 {
    own_days_are_held(allotted[..allotted.size - 1], source, visit, itinerary, book)
  }
}

// Food that's in the pack on a top-up's day began its own days by then, and has no spare ones left.
proof fn pack_is_empty(
  top_up: Ration,
  day: Int,
  rations: [Ration],
  allotted: [Ration],
  spares: [Spare],
  left: [Int],
  itinerary: Itinerary,
  book: Book,
) {
  require top_up.from <= day < top_up.until and itinerary.starts <= day <= itinerary.finishes
  require are_allotted(allotted, itinerary, book) and are_complete(spares, itinerary.visits, book)
  require left.size == spares.size and has_no_spare(top_up, rations, spares, left)
  require every ration in rations {
    ration.is_spare or not is_settled(ration.source) or allotted.has(ration)
  }

  require every at, spare in spares {
    is_as_packed(spare, allotted, itinerary, book)
      and left[at] + days_eaten(rations, spare.source, spare.pickup.id)
        == days_picked_up(spare.source, spare.pickup, book)
  }

  claim is_pack_empty(rations, day, itinerary.visits, book)

  prove every ration in allotted {
    if is_in_pack(ration.source, ration.pickup, day, itinerary.visits, book) { ration.from <= day }
  }

  prove every spare in spares {
    if is_in_pack(spare.source, spare.pickup, day, itinerary.visits, book) {
      days_eaten(rations, spare.source, spare.pickup.id)
          == days_picked_up(spare.source, spare.pickup, book)
        and is_started_by(rations, spare.source, spare.pickup.id, day)
    }
  }
}
