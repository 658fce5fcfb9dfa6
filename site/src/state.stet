// The book, as it's saved in the browser, and what follows from it.
import locale
import storage
import ./rules/days { Day, day_of }
import ./rules/plan { Plan }
import ./rules/sample { sample_book }

pub var today = local_day()

var sample = sample_book(local_day())
live store = storage.slot("book", @sample)

pub live trip = @store.value.trip
pub live plan = Plan(@store.value)

fn local_day() -> Day {
  date = locale.local_date(Clock.now()) else panic("the device's clock has no date")
  day_of(date) else panic("the device's clock isn't in this century")
}

// The page may be left open overnight.
task follow_the_date {
  loop {
    await sleep(1m)
    @today = local_day()
  }
}
