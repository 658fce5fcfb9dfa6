// The terms in which boxes.stet and plan.stet say what a plan's boxes have to be.
part of boxes

pub spec fn is_as_mailed(box: FoodBox, parcels: Map<Id, Parcel>) -> Bool {
  parcel = parcels.get(box.id) else return box.status is not :mailed(_)
  box.to == parcel.to
    and box.contents == parcel.contents
    and box.status == :mailed(parcel.mailed_on)
}

pub spec fn is_as_recorded(box: FoodBox, records: Map<Int, Record>) -> Bool {
  if box.id == trailhead_id and records.get(trailhead_id) is some(record) {
    box.status == :recorded and box.contents == record
  } else {
    box.status != :recorded
  }
}

pub spec fn has_its_box(ration: Ration, boxes: [FoodBox]) -> Bool {
  ration.source != :unsent_box
    or boxes.any(
      box => box.id == ration.pickup.id and box.contents.days == ration.until - ration.from
    )
}

pub spec fn keeps_its_gear(
  ration: Ration,
  boxes: [FoodBox],
  book: Book,
  itinerary: Itinerary,
) -> Bool {
  ration.source != :unsent_box
    or boxes.any(box => box.id == ration.pickup.id)
    or every id, gear in book.trip.gear { carrier(book, itinerary, id, gear) != ration.pickup.id }
}

// Nobody is asked to pack food that won't be eaten, or a box with nothing to bring.
pub spec fn is_needed(box: FoodBox, rations: [Ration]) -> Bool {
  box.is_sealed()
    or rations.any(ration => ration.source == :unsent_box and ration.pickup.id == box.id)
    or (box.contents.days == 0 and not box.contents.gear.is_empty())
}

pub spec fn have_own_stops(boxes: [FoodBox]) -> Bool {
  every later in 0..boxes.size {
    every earlier in 0..later { boxes[earlier].id != boxes[later].id }
  }
}

pub spec fn knows_its_visit(box: FoodBox, visits: [Visit]) -> Bool {
  visit = box.visit else return box.status is :mailed(_) and visits.all(other => other.id != box.id)
  visit.id == box.id and visits.has(visit)
}

// Only the box from home is carried. Any other that's unsent has its stop's label and its date.
pub spec fn is_ready_to_mail(box: FoodBox, trip: Trip) -> Bool {
  match box.status {
    :mailed(_) => true
    :carried | :recorded => box.id == trailhead_id
    :unsent(mail_on) => box.id != trailhead_id
      and box.visit is some(visit)
      and box.to
        == Destination { name: visit.stop.name, hiker: trip.hiker, address: visit.stop.address }
      and mail_on == mailing_day(visit, trip.margin_days)
      and is_safe_date(visit, mail_on)
  }
}

// A helper who keeps to the date never finds the post office shut, and never makes the hiker miss
// the box or wait for it.
spec fn is_safe_date(visit: Visit, mail_on: Int) -> Bool {
  weekday(mail_on) != :sunday
    and visit.arrives <= mail_on + visit.stop.transit_days + visit.stop.hold_days
    and if open_day(visit) is some(day) { can_collect(visit, mail_on, day) } else { true }
}

// Until it's sealed, a box has just the gear that it's chosen to carry.
pub spec fn has_its_gear(box: FoodBox, book: Book, itinerary: Itinerary) -> Bool {
  box.is_sealed() or every id: Id {
    holds(box.contents, id)
      == (book.trip.gear.get(id) is some(gear) and carrier(book, itinerary, id, gear) == box.id)
  }
}

// It also has just the food that's packed for its days.
pub spec fn has_its_food(box: FoodBox, trip: Trip) -> Bool {
  box.is_sealed() or box.contents.food == pack_food(trip, box.id, box.contents.days)
}
