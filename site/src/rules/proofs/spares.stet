// What the steps of carrying food on promise each other, and the lemmas that join them up.
part of spares

spec fn is_as_packed(spare: Spare, allotted: [Ration], itinerary: Itinerary, book: Book) -> Bool {
  held = days_picked_up(spare.source, spare.pickup, book)
  itinerary.visits.has(spare.pickup)
    and spare.days == held - days_eaten(allotted, spare.source, spare.pickup.id)
    and 0 <= spare.days <= held
    and every day in itinerary.starts..itinerary.finishes + 1 {
      is_in_pack(spare.source, spare.pickup, day, itinerary.visits, book)
        == (held > 0 and spare.from <= day < spare.until)
    }
}

spec fn are_complete(spares: [Spare], visits: [Visit], book: Book) -> Bool {
  every visit in visits {
    every source: Source {
      if days_picked_up(source, visit, book) > 0 {
        spares.any(spare => spare.source == source and spare.pickup == visit)
      }
    }
  }
}

spec fn are_distinct(spares: [Spare]) -> Bool {
  spares.all(spare => is_sealed(spare.source)) and every later in 0..spares.size {
    every earlier in 0..later {
      spares[earlier].source != spares[later].source
        or spares[earlier].pickup.id != spares[later].pickup.id
    }
  }
}

// `left` goes down by just the days that `now` takes from each spare, beyond those that `was` did.
spec fn keeps_count(
  spares: [Spare],
  was: [Ration],
  was_left: [Int],
  now: [Ration],
  left: [Int],
) -> Bool {
  left.size == spares.size and was_left.size == spares.size and every at, spare in spares {
    0 <= left[at] <= was_left[at]
      and left[at] + days_eaten(now, spare.source, spare.pickup.id)
        == was_left[at] + days_eaten(was, spare.source, spare.pickup.id)
  }
}

spec fn is_drawn_from(ration: Ration, spares: [Spare], left: [Int]) -> Bool {
  any at in 0..spares.size {
    left[at] > 0
      and ration.source == spares[at].source
      and ration.pickup == spares[at].pickup
      and spares[at].from <= ration.from < ration.until <= spares[at].until
  }
}

// Each spare that could feed any of a ration's days has run out before the first of them.
spec fn has_no_spare(unfed: Ration, rations: [Ration], spares: [Spare], left: [Int]) -> Bool {
  every at, spare in spares {
    if spare.from < unfed.until and unfed.from < spare.until {
      left[at] == 0 and every ration in rations {
        if ration.is_spare
            and ration.source == spare.source
            and ration.pickup.id == spare.pickup.id {
          ration.from <= unfed.from
        }
      }
    }
  }
}

spec fn is_share_of(piece: Ration, whole: Ration, spares: [Spare], left: [Int]) -> Bool {
  piece.after == whole.after
    and whole.from <= piece.from < piece.until <= whole.until
    and if piece.is_spare {
      is_drawn_from(piece, spares, left)
    } else {
      piece.source == whole.source and piece.pickup == whole.pickup
    }
}

spec fn is_cut_from(piece: Ration, uncut: [Ration], spares: [Spare], left: [Int]) -> Bool {
  uncut.any(whole => whole.source is :unsent_box | :purchase and is_piece_of(piece, whole))
    and (not piece.is_spare or is_drawn_from(piece, spares, left))
}

// Before any days are carried on, a box or a record has one ration at most.
proof fn own_days_are_held(
  allotted: [Ration],
  source: Source,
  visit: Visit,
  itinerary: Itinerary,
  book: Book,
) {
  require count_boxes_once(allotted) and is_sealed(source) and itinerary.visits.has(visit)
  require every ration in allotted {
    not ration.is_spare and itinerary.visits.has(ration.pickup) and is_in_hand(ration, book)
  }

  claim 0 <= days_eaten(allotted, source, visit.id) <= days_picked_up(source, visit, book)

  if allotted.size > 0 {
    own_days_are_held(allotted[..allotted.size - 1], source, visit, itinerary, book)
  }
}

// Food that's in the pack on a top-up's day began its own days by then, and has no spare ones left.
proof fn pack_is_empty(
  top_up: Ration,
  day: Int,
  rations: [Ration],
  allotted: [Ration],
  spares: [Spare],
  left: [Int],
  itinerary: Itinerary,
  book: Book,
) {
  require top_up.from <= day < top_up.until and itinerary.starts <= day <= itinerary.finishes
  require are_allotted(allotted, itinerary, book) and are_complete(spares, itinerary.visits, book)
  require left.size == spares.size and has_no_spare(top_up, rations, spares, left)
  require every ration in rations {
    ration.is_spare or not is_sealed(ration.source) or allotted.has(ration)
  }

  require every at, spare in spares {
    is_as_packed(spare, allotted, itinerary, book)
      and left[at] + days_eaten(rations, spare.source, spare.pickup.id)
        == days_picked_up(spare.source, spare.pickup, book)
  }

  claim is_pack_empty(rations, day, itinerary.visits, book)

  prove every spare in spares {
    if is_in_pack(spare.source, spare.pickup, day, itinerary.visits, book) {
      days_eaten(rations, spare.source, spare.pickup.id)
          == days_picked_up(spare.source, spare.pickup, book)
        and is_started_by(rations, spare.source, spare.pickup.id, day)
    }
  }
}
