import ./examples { monday }
import ./flags { flags }

test "the sample has the same flags, on whichever day it's first seen" {
  for today in monday..monday + 14 {
    expect flags(Plan(sample_book(today)), today).map(flag => flag.issue)
      == [:closed, :not_recorded(3)]
  }
}
