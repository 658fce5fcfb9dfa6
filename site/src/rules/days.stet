// The plan counts in whole days from January 1, 1970, so that its sums are plain arithmetic.
import time

// A day that someone has entered, from the year 2000 to 2099.
pub type Day = Int where 10_957 <= it <= 47_481

pub table Weekday | label: Str  | short: Str {
  monday          | "Monday"    | "Mon"
  tuesday         | "Tuesday"   | "Tue"
  wednesday       | "Wednesday" | "Wed"
  thursday        | "Thursday"  | "Thu"
  friday          | "Friday"    | "Fri"
  saturday        | "Saturday"  | "Sat"
  sunday          | "Sunday"    | "Sun"
}

const week: [Weekday] = [:monday, :tuesday, :wednesday, :thursday, :friday, :saturday, :sunday]

// Day 0 was a Thursday.
pub fn weekday(day: Int) -> Weekday {
  // It's the weekday that std's calendar gives, which counts from 1 for Monday.
  claim if time.DayNumber.of(day) is some(number) {
    result == week[time.Date.from_day_number(number).weekday() - 1]
  }

  match day.floor_mod(7) {
    0 => :thursday
    1 => :friday
    2 => :saturday
    3 => :sunday
    4 => :monday
    5 => :tuesday
    else => :wednesday
  }
}

pub fn date_of(day: Int) -> time.Date { time.Date.from_day_number(day) }

pub fn day_of(date: time.Date) -> Day? { Day.of(date.day_number()) }

test "weekdays agree with the calendar's" (day: Day) {
  expect Int(weekday(day)) + 1 == date_of(day).weekday()
  expect day_of(date_of(day)) == day
}

expect "{date_of(10_957)} {date_of(47_481)}" == "2000-01-01 2099-12-31"

expect week.map(day => day.label).join(" ")
  == "Monday Tuesday Wednesday Thursday Friday Saturday Sunday"

expect week.all(day => day.short == day.label.first_bytes(3))
