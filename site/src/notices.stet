// Puts each flag into words, with a way to mend it where there's a simple one.
import ./rules/days { weekday }
import ./rules/flags { Delay, Flag, Miss, flags, is_collected, is_founded }
import ./rules/itinerary { Visit }
import ./rules/plan { Plan }
import ./rules/post { days_to_wait, delivery_day, last_held_day, never_opens, open_day }
import ./rules/rations { is_taken_on_trust }
import ./rules/trip { FlagWords, trailhead_id }
import ./text_lemmas { joining_keeps_parts }
import ./words

// A problem leaves the hiker without something, and a warning might. A note needs nothing done.
pub type Tone = problem | warning | note

pub type Fix = wait(days: Int) | put_back

// Arriving on a closed day or after the holding limit is always flagged, so those `always_show`.
pub data Notice {
  stop: Int,
  tone: Tone,
  title: Text,
  detail: Text,
  fix: Fix? = none,
  always_shows: Bool = false,
}

pub fn Notice.words(self) -> FlagWords { FlagWords { stop: @stop, title: @title, detail: @detail } }

// The notice is on the flag's stop, says what's wrong, and sounds as serious as it is.
spec fn tells(plan: Plan, flag: Flag, notice: Notice) -> Bool {
  is_always_flagged = flag.issue is :closed | :missed(:past_hold)
  notice.stop == flag.stop and notice.always_shows == is_always_flagged and match flag.issue {
    :closed => every visit in plan.itinerary.visits {
      if visit.id == flag.stop { tells_of_closing(plan, visit, notice) }
    }
    :missed(_) => notice.tone == :problem and notice.title == "Mailed box will be missed"
    :low_calories(_) => notice.tone == :warning and notice.title == "Short of calories"
    :not_recorded(_) => notice.tone == :warning and notice.title == "Not recorded yet"
    :heavy_carry(_) => notice.tone == :warning and notice.title == "Heavy carry"
    :gear_late(_) | :too_late_to_mail => notice.tone == :problem
    else => notice.tone == :warning
  }
}

// What the hiker has to be told of a top-up: how much, where, and whether that's behind them.
// The amount is all that they buy at that shop for the same box or purchase.
spec fn advice_on(plan: Plan, after: Int, shop: Visit, today: Int) -> [u8] {
  opaque
  days = plan.rations.sum(
    ration => if ration.source == :top_up
        and ration.after == after
        and ration.pickup.id == shop.id {
      ration.until - ration.from
    } else {
      0
    }
  )
  amount = decimal_with_commas(days) + if days == 1 { " day" } else { " days" }
  place = if shop.id == trailhead_id { "before you start" } else { "at " + shop.stop.name }

  warning = if plan.itinerary.is_behind(shop, today) {
    " That's behind you now, so check that you have it."
  } else {
    ""
  }

  "Buy " + amount + " of food " + place + "." + warning
}

spec fn names_each_top_up(plan: Plan, stop: Int, today: Int, text: [u8]) -> Bool {
  every ration in plan.rations {
    if ration.source == :top_up and ration.after == stop {
      text.contains(advice_on(plan, ration.after, ration.pickup, today))
    }
  }
}

// A closed day is a problem, and no mere note, if the plan counts on food that the hiker can't get.
pub spec fn tells_of_closing(plan: Plan, visit: Visit, notice: Notice) -> Bool {
  is_counted_on = plan.rations.any(ration => ration.pickup == visit)
  notice.stop == visit.id
    and notice.title == "Closed on {weekday(visit.arrives).label}, when you arrive"
    and (notice.tone == :problem or not (is_counted_on and never_opens(visit)))
}

pub spec fn tells_of_miss(notice: Notice, stop: Int) -> Bool {
  notice.stop == stop and notice.tone == :problem and notice.title == "Mailed box will be missed"
}

// Returns all that the page has to warn of.
pub fn notices_for(plan: Plan, today: Int) -> List<Notice> {
  // Each flag becomes one notice.
  claim result.size == flags(plan, today).size
  claim every at, flag in flags(plan, today) { tells(plan, flag, result[at]) }

  // So the hiker is told of each closed day, passed holding limit and box that they won't get.
  claim every visit in plan.itinerary.visits {
    if visit.stop.closed_on.has(weekday(visit.arrives)) {
      result.any(notice => notice.always_shows and tells_of_closing(plan, visit, notice))
    }
  }

  claim every visit in plan.itinerary.visits {
    if plan.book.parcels.get(visit.id) is some(parcel)
        and visit.arrives > parcel.mailed_on + visit.stop.transit_days + visit.stop.hold_days {
      result.any(notice => notice.always_shows and tells_of_miss(notice, visit.id))
    }
  }

  claim every id, parcel in plan.book.parcels {
    plan.itinerary.visits.any(visit => visit.id == id and is_collected(visit, parcel))
      or result.any(notice => tells_of_miss(notice, id))
  }

  // Each top-up is spelled out on the card of the box or purchase that falls short.
  claim every ration in plan.rations {
    if ration.source == :top_up {
      result.any(
        notice => notice.stop == ration.after
          and notice.detail.contains(advice_on(plan, ration.after, ration.pickup, today))
      )
    }
  }

  // The plan never counts in silence on food from a place that the hiker can't go back to.
  claim every ration in plan.rations {
    if is_taken_on_trust(ration) and plan.itinerary.is_behind(ration.pickup, today) {
      result.any(notice => notice.stop == ration.pickup.id and notice.title == "Not recorded yet")
    }
  }

  claim every notice in result { plan.has_card(notice.stop) }

  found = flags(plan, today)
  notices = found.map(flag => explain(plan, flag, today))
  prove every at, flag in found {
    if flag.issue is :missed(_) | :runs_short(_) {
      notices[at].stop == flag.stop
        and names_each_top_up(plan, flag.stop, today, notices[at].detail)
    }
  }

  notices
}

// Returns the notices with the problems first, and the notes last.
pub fn by_urgency(notices: [Notice]) -> List<Notice> {
  claim is_permutation(result, notices)
  claim every at in 1..result.size { Int(result[at - 1].tone) <= Int(result[at].tone) }

  notices.sorted_by(notice => Int(notice.tone))
}

pub fn explain(plan: Plan, flag: Flag, today: Int) -> Notice {
  proved require is_founded(plan, flag)
  claim never panics
  claim terminates
  claim tells(plan, flag, result)
  claim if flag.issue is :missed(_) | :runs_short(_) {
    names_each_top_up(plan, flag.stop, today, result.detail)
  }

  stop = flag.stop
  match flag.issue {
    :closed => Notice { ..closed(plan, visit_to(plan, stop)), always_shows: true }
    :missed(miss) => Notice { ..missed(plan, stop, miss, today), always_shows: miss == :past_hold }
    :gear_late(id) => {
      gear = plan.book.trip.gear[id]
      problem(
        stop,
        "{gear.name} won't reach you in time",
        "No box gets it to you by mile {words.number(gear.needed_by)}.",
      )
    }
    :runs_short(days) => warning(
      stop,
      "{sealed_food_at(plan, stop)} is {words.days(days)} short",
      top_up_advice(plan, stop, today),
    )
    :not_recorded(days) => not_recorded(plan, stop, days)
    :heavy_carry(days) => warning(
      stop,
      "Heavy carry",
      "You'd leave with {words.days(days)} of food, and the most that you can carry is {plan.book.trip.max_carry_days}.",
    )
    :address_changed => warning(
      stop,
      "Mailed to a different label",
      "A name or the address has changed since. The box still goes where it was sent.",
    )
    :check_in_too_early => warning(
      stop,
      "Check-in doesn't fit",
      "The plan still has you at an earlier stop that day. Check the start date, and the dates and rest days before this.",
    )
    :low_calories(a_day) => warning(
      stop,
      "Short of calories",
      "The box has {a_day.with_commas()} a day, and you need {plan.book.trip.menu.calories.with_commas()}.",
    )
    :no_address => warning(stop, "No address", "Add one to this stop before its box is mailed.")
    :overdue(due, delay) => warning(stop, "Mailing is overdue", overdue_detail(due, delay))
    :too_late_to_mail => problem(
      stop,
      "Too late to mail",
      "A box mailed now would get there after you. Buy food instead, or mark it as mailed if it's gone.",
    )
  }
}

fn problem(stop: Int, title: Str, detail: Str, fix: Fix? = none) -> Notice {
  Notice { stop, tone: :problem, title, detail, fix }
}

fn warning(stop: Int, title: Str, detail: Str) -> Notice {
  Notice { stop, tone: :warning, title, detail }
}

fn sealed_food_at(plan: Plan, stop: Int) -> Text {
  if stop == trailhead_id { return "Box from home" }
  if plan.book.parcels.has(stop) { "Mailed box" } else { "Purchase" }
}

fn visit_to(plan: Plan, stop: Int) -> Visit {
  plan.itinerary.visit_to(stop) else panic("this flag is only raised at a stop that's visited")
}

fn closed(plan: Plan, visit: Visit) -> Notice {
  proved require plan.itinerary.visits.has(visit)
  claim tells_of_closing(plan, visit, result)

  title = "Closed on {weekday(visit.arrives).label}, when you arrive"
  note = Notice { stop: visit.id, tone: :note, title, detail: "You pick nothing up here." }
  is_mailed = plan.book.parcels.has(visit.id)
  is_counted_on = plan.rations.any(ration => ration.pickup.id == visit.id)
  if visit.stop.supply == :nothing and not is_mailed and not is_counted_on { return note }
  if open_day(visit) is some(day) {
    return Notice { ..note, detail: "It opens on {words.date(day)}, while you're resting here." }
  }

  // A mailed box's own notice offers the wait, which also depends on when that box is there.
  fix = if is_mailed { none } else { wait_for(visit, none) }
  problem(visit.id, title, "You'd leave before it opens.", fix)
}

fn not_recorded(plan: Plan, stop: Int, days: Int) -> Notice {
  var taken: List<Text> = ["{words.days(days)} of food"]
  if plan.box_for(stop) is some(box) { taken += box.contents.gear.map(line => line.name) }
  warning(
    stop,
    "Not recorded yet",
    "The plan counts on what you took from here: {taken.join(", ")}.",
  )
}

fn overdue_detail(due: Int, delay: Delay?) -> Text {
  wait = delay else return "It was due on {words.date(due)}, but can still get there first."
  opening: Text = if wait.later_post is some(day) {
    "The next post wouldn't work, so mail it on {words.date(day)}. You'd"
  } else {
    "If it goes by the next post, you'd"
  }

  longer = wait.more_days.with_noun("more day", "more days")
  "It was due on {words.date(due)}. {opening} collect it on {words.date(wait.collected_on)}, so your earlier food has to last {longer}."
}

fn missed(plan: Plan, stop: Int, miss: Miss, today: Int) -> Notice {
  claim names_each_top_up(plan, stop, today, result.detail)

  title = "Mailed box will be missed"
  visit = plan.itinerary.visit_to(stop) else {
    (reason, fix) = off_route(plan, stop)
    return problem(stop, title, "{reason} Call to have the box forwarded or sent home.", fix)
  }

  mailed_on = plan.book.parcels[stop].mailed_on
  reason = why(miss, visit, mailed_on)
  advice = top_up_advice(plan, stop, today)
  detail = if advice.is_empty() { reason } else { "{reason} {advice}" }
  problem(stop, title, detail, wait_for(visit, mailed_on))
}

pub fn why(miss: Miss, visit: Visit, mailed_on: Int) -> Text {
  match miss {
    :past_hold => "The holding limit ends on {words.date(last_held_day(visit.stop, mailed_on))}."
    :not_there_yet => "It isn't due there until {words.date(delivery_day(visit.stop, mailed_on))}."
    :never_open => "The stop is closed for your whole stay."
    :off_route => "You don't stop there."
  }
}

fn off_route(plan: Plan, id: Int) -> (Text, Fix?) {
  stop = plan.book.trip.stops.get(id) else return ("Its stop has been deleted.", none)
  if stop.mile >= plan.book.trip.length { return ("This stop is past your finish.", none) }
  ("You're skipping this stop.", Fix.put_back)
}

fn wait_for(visit: Visit, mailed_on: Int?) -> Fix? { Fix.wait(try days_to_wait(visit, mailed_on)) }

fn top_up_advice(plan: Plan, stop: Int, today: Int) -> Text {
  claim names_each_top_up(plan, stop, today, result)

  // Spare days can split what's bought at one shop, which still gets just one sentence.
  top_ups = plan.top_ups_after(stop)
  shops = plan.itinerary.visits.filter(shop => top_ups.any(top_up => top_up.pickup == shop))
  sentences = shops.map(shop => shop_advice(plan, stop, shop, today))
  prove every top_up in top_ups { shops.has(top_up.pickup) }
  prove every top_up in top_ups {
    sentences.any(sentence => sentence == advice_on(plan, stop, top_up.pickup, today))
  }

  proof joining_keeps_parts(sentences, " ")
  sentences.join(" ")
}

fn shop_advice(plan: Plan, after: Int, shop: Visit, today: Int) -> Text {
  proved require plan.itinerary.visits.has(shop)
  claim result == advice_on(plan, after, shop, today)

  place = if shop.is_trailhead() { "before you start" } else { "at {shop.stop.name}" }

  days = plan.top_up_days(after, shop.id)
  advice = "Buy {words.days(days)} of food {place}."
  if plan.itinerary.has_left(shop, today) {
    "{advice} That's behind you now, so check that you have it."
  } else {
    advice
  }
}
