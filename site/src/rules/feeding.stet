// What a plan's rations say of each box, place and day.
part of plan

// Returns how many days a box feeds, with the spare ones that it passes on.
pub fn Plan.days_fed_by(self, box: FoodBox) -> Int { days_from(@rations, box.source(), box.id) }

// Returns the rations that are eaten from the spare days of one kind of food from a place.
pub fn Plan.passed_on(self, source: Source, place: Int) -> List<Ration> {
  @rations.filter(
    ration => ration.is_spare and ration.source == source and ration.pickup.id == place
  )
}

// Returns what has to be bought in place of this stop's mailed box or record, or on top of it.
// They're in the order that they're eaten.
pub fn Plan.top_ups_after(self, stop: Int) -> List<Ration> {
  @rations.filter(ration => ration.after == stop and ration.source == :top_up)
}

// Returns how many days a place's mailed box or record falls short by.
pub fn Plan.days_short(self, place: Int) -> Int {
  @top_ups_after(place).sum(top_up => top_up.days())
}

// Returns how many of those days are bought at one shop.
pub fn Plan.top_up_days(self, after: Int, shop: Int) -> Int {
  claim never panics
  claim result
    == @rations.sum(
      ration => if ration.source == :top_up and ration.after == after and ration.pickup.id == shop {
        ration.until - ration.from
      } else {
        0
      }
    )

  var days = 0
  for at, ration in @rations {
    // The days so far all come before this ration, so their sum can't overflow.
    invariant 0 <= days <= if at == 0 { 0 } else { @rations[at - 1].until }

    if ration.source == :top_up and ration.after == after and ration.pickup.id == shop {
      days += ration.days()
    }
  }

  days
}

pub fn Plan.purchases_at(self, stop: Int) -> List<Ration> {
  @rations.filter(ration => ration.pickup.id == stop and ration.source is :purchase | :top_up)
}

pub fn Plan.days_to_buy(self, stop: Int) -> Int { @purchases_at(stop).sum(ration => ration.days()) }

// Returns how many days after a stay are fed by food from that place or an earlier one.
pub fn Plan.days_carried_from(self, visit: Visit) -> Int {
  @rations.sum(ration => if ration.pickup.arrives <= visit.arrives {
    max(0, ration.until - max(ration.from, visit.last_day() + 1))
  } else {
    0
  })
}

pub fn Plan.ration_on(self, day: Int) -> Ration? {
  claim (result is not none) == (@itinerary.starts <= day <= @itinerary.finishes)
  claim if result is some(ration) { @rations.has(ration) and ration.from <= day < ration.until }

  proof count_range(@rations, ration => ration.feeds(day))
  @rations.first_where(ration => ration.feeds(day))
}

// A box's calories are spread over all the days that it feeds now, or else over those it was packed
// for.
pub fn Plan.daily_calories(self, box: FoodBox) -> Int {
  days_fed = @days_fed_by(box)
  box.contents.calories() / max(1, if days_fed > 0 { days_fed } else { box.contents.days })
}
