// Finds the low and the high among a column's cells, as the sheet prints them.
import ./number { Number, is_less, is_number }

// The positions of the two cells.
pub data Extremes { low: Size, high: Size }

// No number is lower, and each earlier one is higher.
pub spec fn is_low(cells: [Text], at: Int) -> Bool {
  0 <= at < cells.size and is_number(cells[at]) and every index, cell in cells {
    if is_number(cell) {
      if index < at { is_less(cells[at], cell) } else { not is_less(cell, cells[at]) }
    }
  }
}

// No number is higher, and each earlier one is lower.
pub spec fn is_high(cells: [Text], at: Int) -> Bool {
  0 <= at < cells.size and is_number(cells[at]) and every index, cell in cells {
    if is_number(cell) {
      if index < at { is_less(cell, cells[at]) } else { not is_less(cells[at], cell) }
    }
  }
}

// Returns none if no cell has a number. On a tie, the first cell wins.
pub fn Extremes.of(cells: [Text]) -> Extremes? {
  claim (result is none) == every cell in cells { not is_number(cell) }
  claim if result is some(found) { is_low(cells, found.low) and is_high(cells, found.high) }

  var low: (Size, Number)? = none, high: (Size, Number)? = none
  for index, cell in cells {
    invariant if low is some((at, lowest)) {
      is_low(cells[..index], at) and lowest.is_written_as(cells[at])
    }

    invariant if high is some((at, highest)) {
      is_high(cells[..index], at) and highest.is_written_as(cells[at])
    }

    invariant if low is none or high is none {
      every done in cells[..index] { not is_number(done) }
    }

    value = Number.parse(cell) else continue
    if low.map(((_, lowest)) => value.is_below(lowest)) else true { low = (index, value) }
    if high.map(((_, highest)) => highest.is_below(value)) else true { high = (index, value) }
  }

  Extremes { low: (try low).0, high: (try high).0 }
}
