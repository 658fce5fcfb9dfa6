// How days, distances and weights are written.
import time
import ./rules/days { date_of, weekday }
import ./rules/trip { Tenths }

// The calendar repeats every 400 years, so even a day that's past a Date's range can be written.
const days_in_400_years = 146_097

pub fn short_date(day: Int) -> Text {
  claim never panics

  date = date_of(day.floor_mod(days_in_400_years))
  "{time.month_names[date.month - 1].first_bytes(3)} {date.day}"
}

pub fn date(day: Int) -> Text { "{weekday(day).short}, {short_date(day)}" }

pub fn span(first: Int, last: Int) -> Text {
  if first == last { short_date(first) } else { "{short_date(first)} to {short_date(last)}" }
}

pub fn days(count: Int) -> Text { count.with_noun("day", "days") }

pub fn from_today(day: Int, today: Int) -> Text {
  match day - today {
    0 => "today"
    1 => "tomorrow"
    -1 => "yesterday"
    else => if day > today { "in {days(day - today)}" } else { "{days(today - day)} ago" }
  }
}

// A whole number has no ".0".
pub fn number(amount: Tenths) -> Text {
  whole = (amount.units / 10).with_commas()
  if amount.units % 10 == 0 { whole } else { "{whole}.{amount.units % 10}" }
}

pub fn weight(ounces: Tenths) -> Text {
  if ounces < 16 { "{number(ounces)} oz" } else { "{number(ounces.div(16, :half_up))} lb" }
}

expect date(20_878) == "Mon, Mar 1"

// These are December 31, 1969, February 29, 2400, and the day after December 31, 9999.
expect [-1, 157_113, 2_932_897].map(date) == ["Wed, Dec 31", "Tue, Feb 29", "Sat, Jan 1"]

expect [4, 5, 6, 7, 2].map(day => from_today(day, 5))
  == ["yesterday", "today", "tomorrow", "in 2 days", "3 days ago"]

expect number(1_204) == "1,204" and number(58.5) == "58.5"
expect weight(15.9) == "15.9 oz" and weight(16) == "1 lb" and weight(58.5) == "3.7 lb"
