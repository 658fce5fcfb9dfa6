// All that follows from a book. None of it is saved, so it can't fall behind a change.
import ./book { Book }
import ./boxes {
  all_boxes, has_its_box, has_its_food, has_its_gear, have_own_stops, is_as_mailed, is_as_recorded,
  is_needed, is_ready_to_mail, keeps_its_gear, knows_its_visit,
}
import ./food_box { FoodBox }
import ./gear { holds }
import ./itinerary { Itinerary, Visit }
import ./rations {
  Ration, Source, allot, are_in_sequence, count_boxes_once, days_from, feed_once, is_drawn_on,
  is_from_last_shop, is_in_hand, is_in_turn, is_sealed,
}
import ./spares {
  are_allotted, carry_on, feed_what_they_hold, is_carried, is_pack_empty, is_piece_of,
}
import ./trip { Id, trailhead_id }

part feeding

// `allotted` is what the rations would be if no spare day were carried on. The boxes are in the
// order of the trail.
pub type Plan {
  pub readonly book: Book,
  pub readonly itinerary: Itinerary,
  pub readonly allotted: List<Ration>,
  pub readonly rations: List<Ration>,
  pub readonly boxes: List<FoodBox>,
}
  claim every visit in @itinerary.visits {
    visit.id == trailhead_id or @book.trip.stops.has(visit.id)
  }
  claim feed_once(@rations, @itinerary.starts, @itinerary.finishes + 1)
  claim are_in_sequence(@rations, @itinerary.starts, @itinerary.finishes + 1)
  claim every ration in @rations { @itinerary.visits.has(ration.pickup) }

  // No food feeds a day before the hiker has it, or more days than it holds.
  claim every ration in @rations {
    if ration.is_spare {
      is_carried(ration, @itinerary.visits, @book)
    } else {
      is_in_hand(ration, @book)
    }
  }

  claim feed_what_they_hold(@rations, @book)

  // The hiker is never told to buy a top-up for a day when they have spare food in their pack.
  claim every ration in @rations {
    if ration.source == :top_up {
      every day in ration.from..ration.until {
        is_pack_empty(@rations, day, @itinerary.visits, @book)
      }
    }
  }

  claim every ration in @rations {
    if ration.source == :top_up { is_from_last_shop(ration, @itinerary.visits) }
  }

  claim every ration in @rations {
    ration.is_spare or is_in_turn(ration, @itinerary.visits, @book)
  }
  claim count_boxes_once(@rations)

  // Each resupply is allotted days. A sealed one keeps them, and spare food may take another's.
  claim every visit in @itinerary.visits { is_drawn_on(visit, @allotted, @book) }
  claim are_allotted(@allotted, @itinerary, @book)
  claim every whole in @allotted {
    if is_sealed(whole.source) { @rations.has(whole) }
  }
  claim every piece in @rations { @allotted.any(whole => is_piece_of(piece, whole)) }

  // However the trip has been replanned, each mailed box is still there, just as it was mailed.
  claim every id, _ in @book.parcels { @boxes.any(box => box.id == id) }
  claim every box in @boxes { is_as_mailed(box, @book.parcels) }

  // So is the box from home, just as it was recorded.
  claim if @book.records.has(trailhead_id) { @boxes.any(box => box.id == trailhead_id) }
  claim every box in @boxes { is_as_recorded(box, @book.records) }

  // Each ration that needs a box has one, which is packed for just that many days.
  claim every ration in @rations { has_its_box(ration, @boxes) }
  claim every box in @boxes { is_needed(box, @rations) }

  // A place that has a record has no unsent box, even one with only gear.
  claim every box in @boxes { box.is_sealed() or not @book.records.has(box.id) }

  // A box is only dropped if it has no gear to bring.
  claim every ration in @allotted { keeps_its_gear(ration, @boxes, @book, @itinerary) }

  // A stop has one box at most, which knows of the hiker's visit there.
  claim have_own_stops(@boxes)
  claim every box in @boxes { knows_its_visit(box, @itinerary.visits) }
  claim every box in @boxes { is_ready_to_mail(box, @book.trip) }
  claim every box in @boxes { has_its_gear(box, @book, @itinerary) }
  claim every box in @boxes { has_its_food(box, @book.trip) }

// Gear that's still to be packed is in no other box, sealed or not. So sealing a box never sends a
// piece twice.
pub proof fn gear_is_packed_once(plan: Plan, unsent: FoodBox, other: FoodBox, id: Id) {
  require plan.boxes.has(unsent) and plan.boxes.has(other) and not unsent.is_sealed()
  claim if holds(unsent.contents, id) and holds(other.contents, id) { other == unsent }
}

pub fn Plan.new(book: Book) -> Plan {
  claim result.book == book and result.itinerary == Itinerary(book.trip)

  itinerary = Itinerary(book.trip)
  allotted = allot(itinerary, book)
  rations = carry_on(allotted, itinerary, book)
  Plan { book, itinerary, allotted, rations, boxes: all_boxes(book, itinerary, allotted, rations) }
}

// A stop that's been deleted is known by its mailed box's label.
pub fn Plan.place_name(self, id: Int) -> Text {
  if @book.trip.stops.get(id) is some(stop) { return stop.name }
  if @book.parcels.get(id) is some(parcel) { parcel.to.name } else { @book.trip.trailhead }
}

// The trail screen has a card for the start, for each stop, and for each of the stray boxes.
pub spec fn Plan.has_card(self, id: Int) -> Bool {
  id == trailhead_id
    or @book.trip.stops.has(id)
    or @boxes.any(box => box.id == id and @is_stray(box))
}

// A stray box was mailed to a stop that has since been deleted.
pub fn Plan.is_stray(self, box: FoodBox) -> Bool {
  box.status is :mailed(_) and not @book.trip.stops.has(box.id)
}

pub fn Plan.box_for(self, stop: Int) -> FoodBox? { @boxes.first_where(box => box.id == stop) }

// Returns the unsent boxes, with the one that has to go soonest first.
pub fn Plan.mailing_order(self) -> List<FoodBox> {
  claim is_permutation(result, @boxes.filter(box => box.status is :unsent(_)))
  claim every at in 1..result.size {
    result[at - 1].status is :unsent(earlier)
      and result[at].status is :unsent(later)
      and earlier <= later
  }

  @boxes.filter(box => box.mail_on() is not none).sorted_by(box => box.mail_on() else 0)
}
