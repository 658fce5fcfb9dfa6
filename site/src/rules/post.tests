import ./examples { monday }
import ./trip { HoldDays, RestDays }

const friday = monday + 4
const saturday = monday + 5

// The stop is closed at weekends, and mail takes five days to get there.
fn visit(arrives: Int, rest_days: RestDays = 0, hold_days: HoldDays = 10) -> Visit {
  stop = Stop { name: "Birch", mile: 50, closed_on: [:saturday, :sunday], rest_days, hold_days }
  Visit { id: 1, stop, arrives }
}

test "a box is mailed in time for the journey and the margin" {
  expect mailing_day(visit(friday), 4) == friday - 9
}

test "the margin is cut to what the stop will hold" {
  expect mailing_day(visit(friday, hold_days: 2), 4) == friday - 7
}

test "a Sunday's mail goes on Saturday, or on Monday if the box would be held too long" {
  expect mailing_day(visit(friday), 0) == monday - 2
  expect mailing_day(visit(friday, hold_days: 7), 7) == monday - 7
}

test "a box can be collected from the day it comes to the last day that it's held" {
  expect collection_day(visit(friday), friday - 4) is none
  expect collection_day(visit(friday), friday - 5) == friday
  expect collection_day(visit(friday), friday - 15) == friday
  expect collection_day(visit(friday), friday - 16) is none
}

test "rest days wait out a weekend, unless the box is sent back meanwhile" {
  expect collection_day(visit(saturday, rest_days: 1), monday - 4) is none
  expect collection_day(visit(saturday, rest_days: 2), monday - 4) == monday + 7
  expect collection_day(visit(saturday, rest_days: 2), saturday - 15) is none
}

test "the wait that's offered is the shortest that works" {
  expect days_to_wait(visit(saturday), none) == 2
  expect days_to_wait(visit(saturday, rest_days: 1), none) == 1
  expect days_to_wait(visit(saturday), friday) == 4
  expect days_to_wait(visit(saturday), saturday - 15) is none
}
