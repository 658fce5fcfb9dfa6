// Carries spare days on, from the food that has them to the days that need them.
import ./book { Book }
import ./itinerary { Itinerary, Visit }
import ./rations { Ration, Source, days_from, days_held, purchase_day, resupply_day }

// The days that some food has beyond its own. They can feed any from `from` up to `until`.
data Spare { source: Source, pickup: Visit, from: Int, until: Int, days: Int }

// Returns the rations in the order that they're eaten. Spare days first feed those that would be
// top-ups, and the rest come off the unsent boxes and the planned purchases.
pub fn carry_on(allotted: [Ration], itinerary: Itinerary, book: Book) -> List<Ration> {
  spares = spares_in_order(allotted, itinerary, book)
  var left = spares.map(spare => spare.days)
  uncut = replace_top_ups(allotted, spares, edit left)
  cut_boxes(uncut, spares, edit left)
}

// Returns the spare days in the order that they're used: boxes and purchases before recorded
// top-ups, and within each kind, the latest stop's first.
fn spares_in_order(allotted: [Ration], itinerary: Itinerary, book: Book) -> List<Spare> {
  visits = itinerary.visits.reversed()
  spares = visits.map(visit => box_spare(allotted, itinerary, book, visit))
    + visits.map(visit => top_up_spare(itinerary, book, visit))
  spares.filter(spare => spare.days > 0)
}

fn box_spare(allotted: [Ration], itinerary: Itinerary, book: Book, visit: Visit) -> Spare {
  source = if book.parcels.has(visit.id) { Source.mailed_box } else { Source.recorded }
  Spare {
    source,
    pickup: visit,
    from: resupply_day(visit, book) + 1,
    until: last_day_carried(itinerary, visit) + 1,
    days: days_held(source, visit, book) - days_from(allotted, source, visit.id),
  }
}

// A box's spare days go as far as the next stop where the hiker leaves spare food.
fn last_day_carried(itinerary: Itinerary, pickup: Visit) -> Int {
  for visit in itinerary.visits {
    if visit.arrives > pickup.arrives and visit.stop.leaves_spare_food { return visit.last_day() }
  }

  itinerary.finishes
}

fn top_up_spare(itinerary: Itinerary, book: Book, visit: Visit) -> Spare {
  Spare {
    source: :recorded_top_up,
    pickup: visit,
    from: purchase_day(visit) + 1,
    until: itinerary.finishes + 1,
    days: book.topped_up_at(visit.id),
  }
}

// `left` has how many days of each spare are still uneaten.
fn replace_top_ups(allotted: [Ration], spares: [Spare], edit left: List<Int>) -> List<Ration> {
  var rations = List<Ration>()
  for ration in allotted {
    if ration.source == :top_up {
      rations += share_out(ration, spares, edit left, in_hand_by: ration.until)
    } else {
      rations.push(ration)
    }
  }

  rations
}

fn cut_boxes(uncut: [Ration], spares: [Spare], edit left: List<Int>) -> List<Ration> {
  var rations = List<Ration>()
  for ration in uncut {
    if ration.source is :unsent_box | :purchase {
      rations += cut(ration, spares, edit left)
    } else {
      rations.push(ration)
    }
  }

  rations
}

// Feeds as many as it can of a box's or a purchase's last days, from food that the hiker has by the
// time that they pick it up.
fn cut(own: Ration, spares: [Spare], edit left: List<Int>) -> List<Ration> {
  var days_in_pack = 0
  for at, spare in spares {
    if spare.from <= own.from < spare.until { days_in_pack += left[at] }
  }

  // The first try only fails if the hiker leaves spare food on the way.
  for from in max(own.from, own.until - days_in_pack)..own.until {
    var would_be_left = copy left
    last_days = share_out(Ration { ..own, from }, spares, edit would_be_left, in_hand_by: own.from)
    if not last_days.all(ration => ration.is_spare) { continue }
    left = would_be_left
    return if from == own.from { last_days } else { [Ration { ..own, until: from }] + last_days }
  }

  [own]
}

// Feeds a ration's days in date order, from the spares that can be eaten by the day `in_hand_by`.
// The days that they can't feed stay as they were.
fn share_out(
  ration: Ration,
  spares: [Spare],
  edit left: List<Int>,
  in_hand_by: Int,
) -> List<Ration> {
  var pieces = List<Ration>(), from = ration.from
  while from < ration.until {
    (choice, until) = next_spare(spares, left, in_hand_by, from, ration.until)
    piece = Ration { ..ration, from, until }
    if choice is some(at) {
      left[at] -= until - from
      pieces.push(Ration {
        ..piece,
        source: spares[at].source,
        pickup: spares[at].pickup,
        is_spare: true,
      })
    } else {
      pieces.push(piece)
    }

    from = until
  }

  pieces
}

// Returns which spare feeds a day, if any can, and the first day on which that may change.
fn next_spare(spares: [Spare], left: [Int], in_hand_by: Int, day: Int, limit: Int) -> (Int?, Int) {
  var until = limit
  for at, spare in spares {
    if left[at] == 0 or spare.until <= day or spare.from > in_hand_by { continue }
    if spare.from <= day { return (at, min(until, min(spare.until, day + left[at]))) }
    until = min(until, spare.from)
  }

  (none, until)
}
