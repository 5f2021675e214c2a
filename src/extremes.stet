// Finds the low and the high among a column's cells, as the sheet prints them.
import ./number { Number }

// The positions of the two cells.
pub data Extremes { low: Size, high: Size }

// Returns none if no cell has a number. On a tie, the first cell wins.
pub fn Extremes.of(cells: [Text]) -> Extremes? {
  var low: (Size, Number)? = none, high: (Size, Number)? = none
  for index, cell in cells {
    value = Number.parse(cell) else continue
    if low.map(((_, lowest)) => value.is_below(lowest)) else true { low = (index, value) }
    if high.map(((_, highest)) => highest.is_below(value)) else true { high = (index, value) }
  }

  Extremes { low: (try low).0, high: (try high).0 }
}
