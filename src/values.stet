// The day's values, from the rounds and by hand, as READINGS shows them.
import ./events { Column, HandReading }
import ./rounds { Row, Table }

// It has a cell for each column, which is empty if there's no value.
pub data ValueRow { at: Moment, is_by_hand: Bool, cells: List<Text> }

pub data Values { columns: List<Column>, rows: List<ValueRow> }

// Readings by hand join the rounds only here, so they can't fill a round or make a gap.
pub fn Values.of(table: Table, by_hand: [(Moment, HandReading)]) -> Values {
  var columns = copy table.columns
  for (_, reading) in by_hand { columns.push_unique(reading.column) }

  var rows = table.rows.map(row => round_row(row, columns))
  for (at, reading) in by_hand { rows.push(hand_row(at, reading, columns)) }

  // A round begins a moment after it's due, and should still tie with an entry for that time.
  rows.sort_by(row => row.at.seconds())
  Values { columns, rows }
}

fn round_row(row: Row, columns: [Column]) -> ValueRow {
  var cells = row.cells.map(cell => if cell is :value(value) { copy value } else { "" })
  cells.grow_to(columns.size, "")
  ValueRow { at: row.at, is_by_hand: false, cells }
}

fn hand_row(at: Moment, reading: HandReading, columns: [Column]) -> ValueRow {
  // It's marked, and has its value in its own column alone.
  claim result.is_by_hand and result.cells.size == columns.size
  claim every index, column in columns {
    result.cells.get(index) == if column == reading.column { reading.value } else { "" }
  }

  cells = columns.map(column => if column == reading.column { copy reading.value } else { "" })
  ValueRow { at, is_by_hand: true, cells }
}
