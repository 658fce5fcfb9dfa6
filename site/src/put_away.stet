// Parts the flags that the page shows from those that the hiker has put away.
import ./notices { Notice, notices_for }
import ./rules/plan { Plan }
import ./rules/trip { Trip }

pub data Sifted { shown: List<Notice>, away: List<Notice> }

pub fn sift(plan: Plan, today: Int) -> Sifted {
  all = notices_for(plan, today)
  Sifted {
    shown: all.filter(notice => not is_away(plan.book.trip, notice)),
    away: all.filter(notice => is_away(plan.book.trip, notice)),
  }
}

fn is_away(trip: Trip, notice: Notice) -> Bool {
  not notice.always_shows and trip.put_away.has(notice.words())
}
