// The terms in which flags.stet says what has to be flagged, and what must never be.
part of flags

spec fn explains_top_up(found: [Flag], stop: Int) -> Bool {
  found.any(flag => flag.stop == stop and flag.issue is :missed(_) | :runs_short(_))
}

// What a flag speaks of is in the plan, and the alarms for a closed day and a missed box are true.
pub spec fn is_founded(plan: Plan, flag: Flag) -> Bool {
  visits = plan.itinerary.visits
  is_on_plan = visits.any(visit => visit.id == flag.stop) or plan.book.parcels.has(flag.stop)
  is_on_plan and match flag.issue {
    :closed => visits.any(
      visit => visit.id == flag.stop and visit.stop.closed_on.has(weekday(visit.arrives))
    )
    :missed(_) => plan.book.parcels.get(flag.stop) is some(parcel)
      and not visits.any(visit => visit.id == flag.stop and is_collected(visit, parcel))
    :gear_late(id) => plan.book.trip.gear.has(id)
    else => true
  }
}

// It says that it's too late to mail a box which the hiker could still collect.
spec fn is_wrongly_too_late(plan: Plan, flag: Flag, today: Int) -> Bool {
  flag.issue == :too_late_to_mail and not misses_every_post(plan, flag.stop, today)
}

pub spec fn is_collected(visit: Visit, parcel: Parcel) -> Bool {
  collection_day(visit, parcel.mailed_on) is some(day) and can_collect(visit, parcel.mailed_on, day)
}

spec fn has_food_flags(plan: Plan, box: FoodBox, found: [Flag]) -> Bool {
  (not is_too_light(plan, box)
      or found.any(flag => flag.stop == box.id and flag.issue is :low_calories(_)))
    and (not runs_short(plan, box)
      or found.any(flag => flag.stop == box.id and flag.issue is :runs_short(_)))
}

spec fn asks_for_record(plan: Plan, ration: Ration, today: Int, found: [Flag]) -> Bool {
  not (is_taken_on_trust(ration) and plan.itinerary.is_behind(ration.pickup, today))
    or found.any(flag => flag.stop == ration.pickup.id and flag.issue is :not_recorded(_))
}

// The box from home counts even if it only has gear.
spec fn asks_for_home_record(plan: Plan, box: FoodBox, today: Int, found: [Flag]) -> Bool {
  not (box.status == :carried
      and box.visit is some(visit)
      and plan.itinerary.is_behind(visit, today))
    or found.any(flag => flag.stop == box.id and flag.issue is :not_recorded(_))
}

spec fn warns_of_load(plan: Plan, visit: Visit, today: Int, found: [Flag]) -> Bool {
  days = plan.days_carried_from(visit)
  days <= plan.book.trip.max_carry_days
    or plan.itinerary.is_behind(visit, today)
    or found.has(Flag { stop: visit.id, issue: :heavy_carry(days) })
}

// The box has less in it than the menu asks for, on all the days that it feeds.
spec fn is_too_light(plan: Plan, box: FoodBox) -> Bool {
  opaque
  calories = box.contents.food.sum(line => line.servings * line.calories)
  calories < plan.book.trip.menu.calories * days_eaten_from(plan, box)
}

spec fn days_eaten_from(plan: Plan, box: FoodBox) -> Int {
  plan.rations.sum(
    ration => if ration.source is :unsent_box | :mailed_box | :recorded
        and ration.pickup.id == box.id {
      ration.until - ration.from
    } else {
      0
    }
  )
}

// The hiker gets the box, but has to buy more.
spec fn runs_short(plan: Plan, box: FoodBox) -> Bool {
  opaque
  is_got(box) and plan.rations.any(ration => ration.source == :top_up and ration.after == box.id)
}

// The hiker goes to the box's stop, and can collect it there if it's been mailed.
spec fn is_got(box: FoodBox) -> Bool {
  visit = box.visit else return false
  :mailed(on) = box.status else return true
  any day: Int { can_collect(visit, on, day) }
}

spec fn brings(box: FoodBox, id: Id, item: Gear, today: Int) -> Bool {
  is_got(box)
    and holds(box.contents, id)
    and box.visit is some(visit)
    and visit.stop.mile <= item.needed_by
    and (box.status is not :unsent(_) or can_still_send(visit, today))
}

// There's still a day on which the helper can mail a box that the hiker will collect.
spec fn can_still_send(visit: Visit, today: Int) -> Bool {
  any sent: Int { sent >= today and can_send_on(visit, sent) }
}

spec fn misses_every_post(plan: Plan, stop: Int, today: Int) -> Bool {
  opaque
  every visit in plan.itinerary.visits { visit.id != stop or not can_still_send(visit, today) }
}
