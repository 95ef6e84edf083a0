// A balloon is a grid of panels. Its upright segments go round it from left to right, as seen from
// outside, and its rows go up from the mouth to the crown. The code counts both from 0.
import json { Json }

pub const min_segments = 8
pub const max_segments = 72
pub const min_rows = 6
pub const max_rows = 24

pub type SegmentCount = Int where min_segments <= it <= max_segments
pub type RowCount = Int where min_rows <= it <= max_rows
pub type Segment = Int where 0 <= it < max_segments
pub type Row = Int where 0 <= it < max_rows

pub data Panel { row: Row, segment: Segment }
Panel is Json

// I and O are left out, since they would be taken for digits in a label such as O10.
const row_letters = "ABCDEFGHJKLMNPQRSTUVWXYZ"

pub fn row_letter(row: Row) -> Text { row_letters[row..row + 1] }

pub fn Panel.label(self) -> Text { "{row_letter(@row)}{@segment + 1}" }

// The rows of one piece. A single panel has one, and a strip has several.
pub data Run { first: Row, last: Row } where first <= last

pub fn Run.has(self, row: Int) -> Bool { @first <= row <= @last }
pub fn Run.row_count(self) -> Int { @last - @first + 1 }
pub fn Run.is_strip(self) -> Bool { @first < @last }

pub fn Run.label(self) -> Text {
  if @is_strip() { "{row_letter(@first)}–{row_letter(@last)}" } else { row_letter(@first) }
}

// The first and last of each streak of numbers that follow one another.
pub fn streaks(numbers: [Int]) -> List<(Int, Int)> {
  var found = List<(Int, Int)>()
  for number in numbers {
    if found.last() is some((first, last)) and last + 1 == number {
      found[found.size - 1] = (first, number)
    } else {
      found.push((number, number))
    }
  }

  found
}

expect streaks([0, 1, 2, 4, 6, 7]) == [(0, 2), (4, 4), (6, 7)]
expect Run { first: 7, last: 13 }.label() == "H–P" and Run { first: 8, last: 8 }.label() == "J"
expect Panel { row: 0, segment: 0 }.label() == "A1"
expect Panel { row: 8, segment: 9 }.label() == "J10"
expect Panel { row: max_rows - 1, segment: max_segments - 1 }.label() == "Z72"

test "no two rows have the same letter" {
  expect Set.of(List.filled_by(max_rows, row => row_letter(row))).size == max_rows
}
