// Places a message on the panels, and says whether it can be read there.
import json { Json }
import ./font { Column, letter_rows }
import ./grid { Row, RowCount, SegmentCount }
import ./level { Level, row_at }
import ./repeat
import ./tissue { Tissue }

// Someone looking at a balloon sees half of it, but its edges are too foreshortened to read.
pub const readable_degrees = 150

// Copies of a message have to be at least as far apart as its words are.
const gap_between_copies = 3

pub const max_copies = 4
pub const max_bytes = 120

pub type Copies = Int where 1 <= it <= max_copies
pub type Words = Text where it.size <= max_bytes

pub data Message {
  words: Words = "",
  ink: Tissue = :navy,
  banner: Tissue? = none,
  level: Level = 520,
  copies: Copies = 1,
}

Message is Json

// The row that the letters stand on. They're kept whole, however high or low the level is.
pub fn Message.first_row(self, rows: RowCount) -> Row {
  claim result + letter_rows <= rows

  // Where there's room, their middle is at the level.
  spec wanted = row_at(@level, rows)
  claim if 2 <= wanted < rows - 2 { result + 2 == wanted }
  claim result <= wanted < result + letter_rows

  (row_at(@level, rows) - letter_rows / 2).clamp(0, rows - letter_rows)
}

// A message as it lies on the balloon. Each column takes one segment, and each copy is centered in
// its own `period` of segments, so none crosses the closing seam.
pub data Lettering { columns: List<Column>, first_row: Row, segments: SegmentCount, period: Int }
  where 1 <= period <= segments

// Each column that was spelled comes `stroke` times over, in order, and there are no others.
pub spec fn is_spread(columns: [Column], spelled: [Column], stroke: Int) -> Bool {
  columns.size == spelled.size * stroke
    and every x in 0..columns.size { columns[x] == spelled[x / stroke] }
}

// `stroke` is how many segments each column of the alphabet is spread over.
pub fn Message.lay_out(self, segments: SegmentCount, rows: RowCount, stroke: Size) -> Lettering {
  claim is_spread(result.columns, font.spell(@words).columns, stroke)
  claim result.segments == segments and result.first_row == @first_row(rows)
  claim result.copies() == repeat.snap(@copies, segments)
  claim result.copies() * result.period == segments

  Lettering {
    columns: spread(font.spell(@words).columns, stroke),
    first_row: @first_row(rows),
    segments,
    period: repeat.period(@copies, segments),
  }
}

fn spread(spelled: [Column], stroke: Size) -> List<Column> {
  claim is_spread(result, spelled, stroke)

  spelled.flat_map(column => List.filled(stroke, column))
}

pub fn Lettering.width(self) -> Size { @columns.size }
pub fn Lettering.copies(self) -> Int { @segments / @period }

// The most segments that a readable message can take.
pub fn Lettering.room(self) -> Int {
  max(0, min(@segments_in_view(), @period - gap_between_copies))
}

pub fn Lettering.is_limited_by_copies(self) -> Bool { @room() < @segments_in_view() }

fn Lettering.segments_in_view(self) -> Int { @segments * readable_degrees / 360 }

pub fn Lettering.is_too_wide(self) -> Bool {
  spec wraps_out_of_sight = @columns.size * 360 > 150 * @segments
  spec crowds_next_copy = @columns.size > 0 and @columns.size + 3 > @period
  claim result == (wraps_out_of_sight or crowds_next_copy)

  @width() > @room()
}

// A copy that's wider than its period loses its end.
pub fn Lettering.is_cut_off(self) -> Bool {
  // So nobody prints such a message with no warning.
  claim if result { @is_too_wide() }

  @width() > @period
}

// The segment where the first copy begins.
pub fn Lettering.start(self) -> Size {
  spec right_margin = @period - result - @columns.size
  claim if @columns.size <= @period { result <= right_margin <= result + 1 } else { result == 0 }

  max(0, (@period - @width()) / 2)
}

// The segment that has column `x` of one copy.
pub spec fn segment_of(lettering: Lettering, copy_number: Int, x: Int) -> Int {
  copy_number * lettering.period + lettering.start() + x
}

pub fn Lettering.has_ink(self, row: Row, segment: Size) -> Bool {
  // There's ink on the squares of the letters, and nowhere else.
  spec x = segment - segment_of(self, segment / @period, 0)
  spec y = row - @first_row
  claim result == (0 <= x < @columns.size and 0 <= y < letter_rows and @columns[x][y])

  column = @columns.get(segment % @period - @start()) else return false
  column.get(row - @first_row) else false
}

// No piece is missing from any copy, unless the message is said to be cut off.
pub proof fn is_whole_unless_cut_off(lettering: Lettering, copy_number: Size, x: Size) {
  require not lettering.is_cut_off(), copy_number < lettering.copies(), x < lettering.columns.size

  spec segment = segment_of(lettering, copy_number, x)
  claim 0 <= segment < lettering.segments
  claim every row: Row {
    y = row - lettering.first_row
    if 0 <= y < letter_rows { lettering.has_ink(row, segment) == lettering.columns[x][y] }
  }
}

// The banner goes all the way round, with a row to spare above and below the letters.
pub fn Lettering.has_banner(self, row: Row) -> Bool {
  spec middle_row = @first_row + 2
  claim result == (@columns.size > 0 and (row - middle_row).abs() <= 3)

  @width() > 0 and @first_row - 1 <= row <= @first_row + letter_rows
}
