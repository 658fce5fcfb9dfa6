// What the steps of finding flags promise each other, and the lemmas that join them up.
part of flags

spec fn has_arrival_flags(plan: Plan, visit: Visit, found: [Flag]) -> Bool {
  stop = visit.stop
  if stop.closed_on.has(weekday(visit.arrives))
      and not found.has(Flag { stop: visit.id, issue: :closed }) {
    return false
  }

  parcel = plan.book.parcels.get(visit.id) else return true
  if visit.arrives > parcel.mailed_on + stop.transit_days + stop.hold_days {
    found.has(Flag { stop: visit.id, issue: :missed(:past_hold) })
  } else {
    is_collected(visit, parcel)
      or found.any(flag => flag.stop == visit.id and flag.issue is :missed(_))
  }
}

spec fn has_purchase_flag(plan: Plan, stop: Int, found: [Flag]) -> Bool {
  plan.boxes.any(box => box.id == stop)
    or not plan.rations.any(ration => ration.source == :top_up and ration.after == stop)
    or explains_top_up(found, stop)
}

// Joining the lists loses none of their flags, so what each one promises holds of the whole.
proof fn parts_add_up(plan: Plan, today: Int, found: [Flag]) {
  require found
    == arrival_flags(plan)
      + off_route_flags(plan)
      + record_flags(plan, today)
      + purchase_flags(plan)
      + packing_flags(plan, today)
      + carry_flags(plan, today)
  claim every flag in found { not is_wrongly_too_late(plan, flag, today) }
  claim every flag in off_route_flags(plan) { found.has(flag) }
  claim every flag in packing_flags(plan, today) { found.has(flag) }
  claim every visit in plan.itinerary.visits { has_arrival_flags(plan, visit, found) }
  claim every box in plan.boxes { has_food_flags(plan, box, found) }
  claim every ration in plan.rations {
    if ration.source == :top_up { explains_top_up(found, ration.after) }
  }

  // Saying this first keeps the search for the rest short.
  prove every flag in arrival_flags(plan) { found.has(flag) }
  prove every ration in plan.rations {
    if ration.source == :top_up { explains_top_up(found, ration.after) }
  } by {
    top_up_is_flagged(plan, ration, found)
  }
}

// A top-up follows a mailed box that's missed, or else a box or a purchase that runs short.
proof fn top_up_is_flagged(plan: Plan, top_up: Ration, found: [Flag]) {
  require plan.rations.has(top_up) and top_up.source == :top_up
  require every visit in plan.itinerary.visits { has_arrival_flags(plan, visit, found) }
  require every box in plan.boxes { has_food_flags(plan, box, found) }
  require every visit in plan.itinerary.visits { has_purchase_flag(plan, visit.id, found) }
  claim explains_top_up(found, top_up.after)

  if plan.boxes.first_where(box => box.id == top_up.after) is some(box) {
    prove box.visit is some(visit) and has_arrival_flags(plan, visit, found)
    prove is_got(box) == runs_short(plan, box)
  }
}

// A place has one kind of box, so the days that it feeds are all of that kind.
proof fn too_light_is_seen(plan: Plan, box: FoodBox) {
  require plan.boxes.has(box)
  claim if is_too_light(plan, box) {
    plan.days_fed_by(box) > 0 and plan.daily_calories(box) < plan.book.trip.menu.calories
  }

  prove every ration in plan.rations {
    if ration.pickup.id == box.id {
      (ration.source is :unsent_box | :mailed_box | :recorded) == (ration.source == box.source())
    }
  }

  prove days_eaten_from(plan, box) == days_eaten(plan.rations, box.source(), box.id)
}
