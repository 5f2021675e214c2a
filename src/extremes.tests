test "cells are compared as numbers, and not as text" {
  expect Extremes.of(["72.4", "9.5", "10.2", "100.0"]) == Extremes { low: 1, high: 3 }
}

test "the first cell wins a tie, for the low and for the high" {
  expect Extremes.of(["1", "0.50", "2", "+0.5", "2.0"]) == Extremes { low: 1, high: 2 }
  expect Extremes.of(["0", "-0.0", "+0"]) == Extremes { low: 0, high: 0 }
}

test "neither a blank nor a damaged cell is a value" {
  other = each("", "7#.4")
  expect Extremes.of([other, "5", other]) == Extremes { low: 1, high: 1 }
  expect Extremes.of([other, "-5", other]) == Extremes { low: 1, high: 1 }
  expect Extremes.of([other]) is none
  expect Extremes.of([]) is none
}
