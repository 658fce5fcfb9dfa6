import ./examples { monday }
import ./flags { flags }

test "the sample has just one flag, on whichever day it's first seen" {
  for today in monday..monday + 14 {
    expect flags(Plan(sample_book(today)), today).map(flag => flag.issue) == [:closed]
  }
}
