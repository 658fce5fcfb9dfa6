import ./book { Book }
import ./days { Weekday }
import ./examples {
  alder, axe, axe_id, bar, birch, cedar, mail, monday, recorded, replanned, small_trip, town_trip,
}
import ./trip { RestDays, Trip, trailhead_id }

const long_before = monday - 30

fn found(book: Book, today: Int = long_before) -> List<(Int, Issue)> {
  flags(Plan(book), today).map(flag => (flag.stop, flag.issue))
}

fn after_mailing(stop: Id, change: fn(edit Trip)) -> List<(Int, Issue)> {
  var book = Book(small_trip())
  mail(edit book, stop)
  found(replanned(book, change))
}

test "a sound plan has no flags" {
  expect found(Book(small_trip())).is_empty()
  expect after_mailing(birch, _ => {}).is_empty()
}

test "a closed day is flagged, even if a rest day waits it out or there's no box" {
  book = replanned(Book(small_trip()), trip => trip.stops[alder].rest_days = 1)
  expect found(book) == [(birch, :closed)]
  expect found(replanned(book, trip => trip.stops[birch].rest_days = 2)) == [(birch, :closed)]
  expect found(replanned(book, trip => trip.stops[birch].supply = :nothing)) == [(birch, :closed)]
}

test "the holding limit is flagged from the day after it ends" {
  // Cedar's box comes five days early, which is all that Cedar will hold it for.
  expect after_mailing(cedar, _ => {}).is_empty()
  expect after_mailing(cedar, trip => trip.stops[birch].rest_days = 1)
    == [(cedar, :missed(:past_hold))]
}

test "each other way to miss a box is told apart" {
  expect after_mailing(birch, trip => trip.stops[birch].is_skipped = true)
    == [(birch, :missed(:off_route))]
  expect after_mailing(birch, trip => _ = trip.stops.swap_remove(birch))
    == [(birch, :missed(:off_route))]
  expect after_mailing(cedar, trip => trip.length = 80) == [(cedar, :missed(:off_route))]
  expect after_mailing(birch, trip => trip.starts -= 7) == [(birch, :missed(:not_there_yet))]
  expect after_mailing(birch, trip => trip.starts += 1)
    == [(birch, :closed), (birch, :missed(:never_open))]
}

test "a box that's sent back while the hiker waits for the stop to open is past its hold" {
  issues = after_mailing(cedar, trip => {
    trip.stops[cedar].closed_on = [:tuesday]
    trip.stops[cedar].rest_days = 1
  })

  expect issues == [(cedar, :closed), (cedar, :missed(:past_hold))]
}

test "a mailed box is flagged if it runs short, or if its stop's address changes" {
  expect after_mailing(birch, trip => trip.stops[cedar].is_skipped = true)
    == [(birch, :runs_short(2))]
  expect after_mailing(birch, trip => trip.stops[birch].address = "Inn")
    == [(birch, :address_changed)]
}

test "a box is flagged if it's even one calorie a day short" {
  book = replanned(Book(small_trip()), trip => trip.menu.calories = 2_400)
  expect found(book) == []
  expect found(replanned(book, trip => trip.extras[(birch, bar)] = -1))
    == [(birch, :low_calories(2_337))]
  expect found(replanned(book, trip => trip.menu.calories = 2_401)).size == 3
}

test "an unsent box is overdue, and then too late" {
  book = Book(small_trip())
  expect found(book, today: monday - 7).is_empty()
  expect found(book, today: monday - 6) == [(alder, :overdue(monday - 7, none))]
  expect found(book, today: monday - 3)[0] == (alder, :overdue(monday - 7, none))
  expect found(book, today: monday - 2)[0] == (alder, :too_late_to_mail)

  // Sunday would be just in time for Birch, if mail went then.
  expect found(book, today: monday - 1)[1] == (birch, :too_late_to_mail)
}

test "the wait for an overdue box counts from the day that its stop opens, to an open day" {
  // The hiker is at Birch from Saturday (+5) to the Monday after next (+14). It opens on +7.
  book = replanned(Book(small_trip()), trip => {
    trip.stops[alder].rest_days = 1
    trip.stops[birch].rest_days = 9
  })

  due = monday - 2
  on_tuesday = Delay { collected_on: monday + 8, more_days: 1 }
  a_week_late = Delay { collected_on: monday + 14, more_days: 7 }
  expect found(book, today: monday + 2).has((birch, :overdue(due, none)))
  expect found(book, today: monday + 3).has((birch, :overdue(due, on_tuesday)))

  // Sunday's mail goes on Monday, and so comes when Birch is closed for the weekend.
  expect found(book, today: monday + 6).has((birch, :overdue(due, a_week_late)))
  expect found(book, today: monday + 9).has((birch, :overdue(due, a_week_late)))
  expect found(book, today: monday + 10).has((birch, :too_late_to_mail))
}

type Brief = Int where 1 <= it <= 3

test "an overdue box's flag goes by the first post that works, found a day at a time" (
  closed_on: Set<Weekday>,
  rest_days: RestDays,
  hold_days: Brief,
  transit_days: Brief,
) {
  set_time_limit(120s)
  plan = Plan(replanned(Book(small_trip()), trip => {
    edit stop = trip.stops[alder]
    stop.closed_on = Weekday.all.filter(day => closed_on.has(day))
    (stop.rest_days, stop.hold_days, stop.transit_days) = (rest_days, hold_days, transit_days)
    trip.gear[axe_id] = axe(needed_by: 30)
  }))

  var open_days = List<Int>()
  for day in monday + 2..=monday + 2 + rest_days {
    if not closed_on.has(weekday(day)) { open_days.push(day) }
  }

  opens = open_days.first() else return
  due = plan.box_for(alder)?.mail_on() else panic("Alder's box is unsent")
  for today in due + 1..=monday + 3 + rest_days {
    // Each day that has a post, with the day on which its box would be collected.
    var posts = List<(Int, Int?)>()
    for sent in today..today + 30 {
      if weekday(sent) == :sunday { continue }
      posts.push((sent, open_days.first_where(day => 0 <= day - sent - transit_days <= hold_days)))
    }

    expected: List<Issue> = match posts.first_where(post => post.1 is not none) {
      some((_, some(day))) if day == opens => [:overdue(due, none)]
      some((sent, some(day))) if sent == posts[0].0 => [
        :overdue(due, Delay { collected_on: day, more_days: day - opens }),
      ]
      some((sent, some(day))) => [
        :overdue(due, Delay { collected_on: day, more_days: day - opens, later_post: sent }),
      ]
      else => [:too_late_to_mail, :gear_late(axe_id)]
    }

    at_alder = flags(plan, today).filter(flag => flag.stop == alder).map(flag => flag.issue)
    expect at_alder.filter(issue => issue is not :closed | :low_calories(_)) == expected
  }
}

test "a missing address and an impossible check-in are flagged" {
  book = Book(small_trip())
  expect found(replanned(book, trip => trip.stops[alder].address = " ")) == [(alder, :no_address)]
  expect found(replanned(book, trip => trip.stops[cedar].checked_in = monday))
    == [(cedar, :check_in_too_early), (trailhead_id, :not_recorded(3))]
}

test "gear is flagged if its box is missed, comes too late, or went without it" {
  var book = replanned(Book(small_trip()), trip => trip.gear[axe_id] = axe(needed_by: 50))
  mail(edit book, birch)
  expect found(book).is_empty()
  expect found(replanned(book, trip => trip.gear[axe_id].needed_by = 49))
    == [(birch, :gear_late(axe_id))]
  expect found(replanned(book, trip => trip.stops[birch].is_skipped = true))
    .has((birch, :gear_late(axe_id)))
  expect after_mailing(alder, trip => trip.gear[axe_id] = axe(needed_by: 40))
    == [(alder, :gear_late(axe_id))]
}

test "a record is flagged for the days that it's short, and an empty one for nothing else" {
  book = Book(town_trip())
  expect found(recorded(book, [(trailhead_id, 3), (alder, 2), (birch, 8)]), today: monday + 5) == []
  expect found(recorded(book, [(trailhead_id, 0), (birch, 6)]))
    == [(birch, :runs_short(1)), (trailhead_id, :runs_short(3))]
}

test "the recorded box from home still has its calories checked" {
  book = recorded(Book(town_trip()), [(trailhead_id, 3)])
  expect found(replanned(book, trip => trip.menu.calories = 2_500))
    == [(trailhead_id, :low_calories(2_433))]
}

test "gear that was left at home is flagged, unless another box brings it" {
  book = replanned(Book(small_trip()), trip => trip.gear[axe_id] = axe(needed_by: 20))
  expect found(recorded(book, [(trailhead_id, 3)], gear: [axe_id])).is_empty()
  without = recorded(book, [(trailhead_id, 3)])
  expect found(without) == [(trailhead_id, :gear_late(axe_id))]
  expect found(replanned(without, trip => trip.gear[axe_id].needed_by = 30)).is_empty()
}
