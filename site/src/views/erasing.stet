// Asks before sealed food is erased, since Undo can't bring it back.
import widgets/dialog
import widgets/toasts
import ../rules/book { Sealed }
import ../state

data Question { title: Text, detail: Text, accept: Text = "Erase it" }

pub action ask_to_erase(place: Int, seen: Sealed) {
  skip if running

  question = question_about(seen, state.plan.place_name(place))
  is_sure = await dialog.confirm(
    question.title,
    detail: question.detail,
    accept: question.accept,
    is_destructive: true,
  )
  if is_sure and not state.erase(place, seen) {
    what = if seen is :mailed_box(_) { "box" } else { "record" }
    toasts.show("That {what} has changed in another tab, so nothing was erased.")
  }
}

fn question_about(food: Sealed, place: Str) -> Question {
  match food {
    :mailed_box(parcel) => Question {
      title: "Was the box to {parcel.to.name} never mailed?",
      detail: "The record of what went in it will be erased, and it will follow the plan again.",
      accept: "Make it unsent",
    }
    :record(_) => Question {
      title: "Erase the record of what you took at {place}?",
      detail: "The food there will follow the plan again, and Undo won't bring the record back.",
    }
    :top_up(_) => Question {
      title: "Erase the record of your top-up at {place}?",
      detail: "The plan will no longer count on that food, and Undo won't bring the record back.",
    }
  }
}
