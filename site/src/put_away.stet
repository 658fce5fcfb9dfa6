// Parts the flags that the page shows from those that the hiker has put away.
import ./notices { Notice, notices_for, tells_of_closing, tells_of_miss }
import ./rules/days { weekday }
import ./rules/plan { Plan }
import ./rules/trip { Trip }

pub data Sifted { shown: List<Notice>, away: List<Notice> }

// The hiker has put away these very words at this very place, and they're not always flagged.
spec fn is_accepted(plan: Plan, notice: Notice) -> Bool {
  not notice.always_shows and any flag in plan.book.trip.put_away {
    flag.stop == notice.stop and flag.title == notice.title and flag.detail == notice.detail
  }
}

pub fn sift(plan: Plan, today: Int) -> Sifted {
  // Each notice is either away, or else shown unchanged and in its turn.
  claim result.shown == notices_for(plan, today).filter(notice => not is_accepted(plan, notice))
  claim result.away == notices_for(plan, today).filter(notice => is_accepted(plan, notice))

  // Whatever is put away, the hiker is told of each closed day and passed holding limit.
  claim every visit in plan.itinerary.visits {
    if visit.stop.closed_on.has(weekday(visit.arrives)) {
      result.shown.any(notice => tells_of_closing(plan, visit, notice))
    }
  }

  claim every visit in plan.itinerary.visits {
    if plan.book.parcels.get(visit.id) is some(parcel)
        and visit.arrives > parcel.mailed_on + visit.stop.transit_days + visit.stop.hold_days {
      result.shown.any(notice => tells_of_miss(notice, visit.id))
    }
  }

  all = notices_for(plan, today)
  Sifted {
    shown: all.filter(notice => not is_away(plan.book.trip, notice)),
    away: all.filter(notice => is_away(plan.book.trip, notice)),
  }
}

fn is_away(trip: Trip, notice: Notice) -> Bool {
  not notice.always_shows and trip.put_away.has(notice.words())
}
