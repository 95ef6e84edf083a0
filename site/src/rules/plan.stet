// A plan divides a balloon into pieces. A piece is one panel, or a strip of several up a segment,
// and is cut whole. The cap isn't one of them.
import ./balloon { Balloon }
import ./form { Form }
import ./grid { Panel, Row, Run }
import ./stencil { Extent, Stencil, cutting_box, segment_stencil, stencils }
import ./template { Template, outline_of, whole_segment }
import ./tissue { SheetSize }

// `flat` is a whole segment. `runs` has the rows of each panel's piece, by segment and then by row.
pub type Plan {
  pub readonly balloon: Balloon,
  pub readonly sheet: SheetSize,
  pub readonly flat: List<Template>,
  pub readonly runs: List<List<Run>>,
}
  claim @flat.size == @balloon.envelope.rows and @runs.size == @balloon.envelope.segments
  claim every segment, column in @runs {
    column.size == @balloon.envelope.rows and is_divided(column, @balloon, segment)
  }

// Each panel of the segment is in a piece, whose other panels agree on that and have its tissue.
spec fn is_divided(column: [Run], balloon: Balloon, segment: Int) -> Bool {
  column.size <= balloon.envelope.rows and every row, run in column {
    run.has(row) and run.last < column.size and every other in run.first..=run.last {
      column[other] == run and balloon.tissues[other][segment] == balloon.tissues[row][segment]
    }
  }
}

pub fn box_of(flat: [Template], run: Run) -> Extent {
  cutting_box(outline_of(flat[run.first..=run.last]))
}

// A piece is never turned, since tissue has a grain.
pub fn fits(box: Extent, sheet: SheetSize) -> Bool {
  claim result
    == (box.width.ceil_div(10) <= sheet.width_cm and box.height.ceil_div(10) <= sheet.length_cm)

  box.width <= 10 * sheet.width_cm and box.height <= 10 * sheet.length_cm
}

fn can_cut(flat: [Template], first: Row, last: Row, sheet: SheetSize) -> Bool {
  fits(box_of(flat, Run { first, last }), sheet)
}

pub fn Plan.new(take balloon: Balloon, cuts_strips: Bool, sheet: SheetSize) -> Plan {
  claim identical(result.balloon, balloon) and result.sheet == sheet
  claim result.flat == whole_segment(balloon.envelope)

  // A piece has taken in just those panels that the rule gives it.
  claim every column in result.runs {
    every run in column {
      every last: Row {
        if run.first < last <= run.last {
          cuts_strips and can_cut(result.flat, run.first, last, sheet)
        }
      }
    }
  }

  claim every segment, column in result.runs {
    every run in column {
      next = run.last + 1
      if cuts_strips and next < column.size {
        balloon.tissues[next][segment] != balloon.tissues[run.last][segment]
          or not can_cut(result.flat, run.first, next, sheet)
      }
    }
  }

  // No strip is ever too large for the tissue.
  claim every column in result.runs {
    every run in column {
      box = box_of(result.flat, run)
      if run.first < run.last {
        box.width <= 10 * sheet.width_cm and box.height <= 10 * sheet.length_cm
      }
    }
  }

  flat = whole_segment(balloon.envelope)

  // Every segment has the same shape, so the strips are measured just once.
  highest: List<Row> = List.filled_by(balloon.envelope.rows, first => {
    if cuts_strips { highest_reach(flat, first, sheet) } else { first }
  })

  runs = List.filled_by(balloon.envelope.segments, segment => divide(balloon, segment, highest))
  Plan { balloon, sheet, flat, runs }
}

// The row at which a piece that starts at `first` has to stop, whatever its tissue.
fn highest_reach(flat: [Template], first: Row, sheet: SheetSize) -> Row {
  require first < flat.size
  claim first <= result < flat.size
  claim every last: Row {
    if first < last <= result { can_cut(flat, first, last, sheet) }
  }

  claim every next: Row {
    if next == result + 1 and next < flat.size { not can_cut(flat, first, next, sheet) }
  }

  var last = first
  while last + 1 < flat.size and can_cut(flat, first, last + 1, sheet) { last += 1 }

  last
}

fn divide(balloon: Balloon, segment: Int, highest: [Row]) -> List<Run> {
  proved require 0 <= segment < balloon.envelope.segments and highest.size == balloon.envelope.rows
  proved require every first, last in highest { first <= last < highest.size }
  claim result.size == highest.size and is_divided(result, balloon, segment)
  claim every run in result { ends_rightly(run, balloon, segment, highest) }

  var column = List<Run>()
  while column.size < highest.size {
    first = column.size
    tissue = balloon.tissues[first][segment]
    var last = first
    while last < highest[first] and balloon.tissues[last + 1][segment] == tissue { last += 1 }

    column.grow_by(last - first + 1, Run { first, last })
  }

  column
}

spec fn ends_rightly(run: Run, balloon: Balloon, segment: Int, highest: [Row]) -> Bool {
  run.last < highest.size
    and run.last <= highest[run.first]
    and if run.last < highest[run.first] {
      run.last + 1 < highest.size
        and balloon.tissues[run.last + 1][segment] != balloon.tissues[run.last][segment]
    }
}

pub fn Plan.run_of(self, panel: Panel) -> Run { @runs[panel.segment][panel.row] }

// The pieces of one segment, from the mouth up.
pub fn Plan.pieces_of(self, segment: Int) -> List<Run> {
  var pieces = List<Run>()
  for row, run in @runs[segment] {
    if run.first == row { pieces.push(run) }
  }

  pieces
}

pub fn Plan.piece_count(self) -> Int {
  var count = 0
  for segment in 0..@runs.size { count += @pieces_of(segment).size }

  count
}

pub fn Plan.has_strips(self) -> Bool { @runs.any(column => column.any(run => run.is_strip())) }

// How many of the row's panels aren't in strips.
pub fn Plan.singles_in(self, row: Row) -> Int { @runs.count(column => not column[row].is_strip()) }

pub fn Plan.needed_stencils(self) -> List<Stencil> {
  // Every piece has a template to be cut with, and so has the cap. No other is printed.
  claim every row: Row {
    has_singles = row < @flat.size and any column in @runs { column[row].first == column[row].last }
    result.any(it => it.form == Form.single(row)) == has_singles
  }

  claim result.any(it => it.form.is_strip()) == any column in @runs {
    any run in column { run.first < run.last }
  }

  claim result.any(it => it.form == :cap)

  // The strips' template is of the whole segment.
  claim every it in result {
    if it.form is :piece(rows) and rows.is_strip() { rows.row_count() == @flat.size }
  }

  envelope = @balloon.envelope
  singles =
    stencils(envelope).filter(it => not (it.form is :piece(rows) and @singles_in(rows.first) == 0))
  if @has_strips() { [segment_stencil(envelope)] + singles } else { singles }
}
