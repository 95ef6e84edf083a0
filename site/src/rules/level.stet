// A level is a place on the way from the mouth to the crown. Designs are kept in levels and not in
// rows, so that a band stays where it is when the number of rows changes.
import json { Json }
import ./grid { Row, RowCount }

pub const top_level = 999
pub type Level = Int where 0 <= it <= top_level

pub data Span { low: Level = 0, high: Level = top_level } where low <= high
Span is Json

pub fn row_at(level: Level, rows: RowCount) -> Row {
  claim result < rows

  level * rows / (top_level + 1)
}

// The lowest and highest rows stand for the very ends, and any other row for its middle.
pub fn level_of(row: Row, rows: RowCount) -> Level {
  require row < rows
  claim row_at(result, rows) == row

  if row == 0 { return 0 }
  if row == rows - 1 { return top_level }
  (2 * row + 1) * (top_level + 1) / (2 * rows)
}

pub fn Span.of_rows(first: Row, last: Row, rows: RowCount) -> Span {
  Span { low: level_of(first, rows), high: level_of(last, rows) }
}

expect Span.of_rows(0, 5, 6) == Span {}
expect row_at(level_of(4, 8), 24) == 13
