// The mailing list as plain text, for a helper who doesn't have the book.
import ./notices { Notice }
import ./rules/food_box { FoodBox }
import ./rules/plan { Plan }
import ./words

pub fn letter(plan: Plan, notices: [Notice], today: Int) -> Text {
  heading = "Boxes to mail for {plan.book.trip.name}, as of {words.date(today)}. This replaces any earlier list."
  boxes = plan.mailing_order().map(box => paragraph(box, notices))
  ([heading] + if boxes.is_empty() { ["There's nothing left to mail."] } else { boxes }).join(
    "\n\n"
  )
}

fn paragraph(box: FoodBox, notices: [Notice]) -> Text {
  mail_on = box.mail_on() else panic("only unsent boxes are listed")
  visit = box.visit else panic("an unsent box is for a stop that's visited")
  label = ([box.to.hiker] + box.to.address.lines().map(line => Text(line))).filter(
    line => not line.is_blank()
  )
  food =
    box.contents.food.filter(line => line.servings > 0).map(line => "{line.servings} × {line.name}")

  var lines: List<Text> = [
    "{words.date(mail_on)}: mail to {box.to.name} ({words.days(box.contents.days)}, {words.weight(box.contents.ounces())})",
    "Label: {(label + ["Hold for hiker, due {words.short_date(visit.arrives)}"]).join(" / ")}",
    "Pack: {(food + box.contents.gear.map(line => line.name)).join(", ")}",
  ]
  for notice in notices {
    if notice.stop == box.id and notice.tone != :note { lines.push("Ask me first: {notice.title}") }
  }

  lines.join("\n")
}
