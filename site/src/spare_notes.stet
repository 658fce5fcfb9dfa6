// Says what becomes of spare days: which a place passes on, and what they take off its own food.
import ./rules/plan { Plan }
import ./rules/rations { Ration, days_held, own_days, own_ration }
import ./words

// Returns a sentence about a place's box or purchase, if it's been cut or has days to spare.
pub fn resupply_note(plan: Plan, place: Int) -> Text? {
  own = try own_ration(plan.allotted, place)
  is_bought = own.source is :purchase | :recorded and not own.pickup.is_trailhead()
  what = if is_bought { "purchase" } else { "box" }
  if own.source is :mailed_box | :recorded {
    spare = days_held(own.source, own.pickup, plan.book) - own.days()
    return passes_on(what, spare, plan.passed_on(own.source, place))
  }

  days = own_days(plan.rations, place)
  if days == own.days() { return none }
  cut = "Spare food cuts the {what} by {words.days(own.days() - days)}"
  if days == 0 and plan.box_for(place) is none { "{cut}, so none is needed." } else { "{cut}." }
}

pub fn top_up_note(plan: Plan, place: Int) -> Text? {
  if plan.itinerary.visit_to(place) is none { return none }
  passes_on("top-up", plan.book.topped_up_at(place), plan.passed_on(:recorded_top_up, place))
}

fn passes_on(what: Str, spare: Int, eaten: [Ration]) -> Text? {
  if spare == 0 { return none }
  all = spare.with_noun("spare day", "spare days")
  days = eaten.sum(ration => ration.days())
  if days == 0 { return "The {what} has {all}, and passes on none." }
  amount = if days == spare { all } else { "{days} of its {all}" }
  "The {what} passes on {amount}, for {dates(eaten)}."
}

// Rations that follow each other are written as one span.
fn dates(rations: [Ration]) -> Text {
  var spans = List<Text>(), first = rations[0].from
  for at, ration in rations {
    next = rations.get(at + 1)?.from
    if next == ration.until { continue }
    spans.push(words.span(first, ration.until - 1))
    if next is some(day) { first = day }
  }

  spans.join(" and ")
}
