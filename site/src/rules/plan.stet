// A plan divides a balloon into pieces. A piece is one panel, or a strip of several up a segment,
// and is cut whole. The cap isn't one of them.
import ./balloon { Balloon }
import ./grid { Panel, Row, Run }
import ./stencil { Extent, Stencil, cutting_box, segment_stencil, stencils }
import ./template { Template, outline_of, whole_segment }
import ./tissue { SheetSize }

// `flat` is a whole segment. `runs` has the rows of each panel's piece, by segment and then by row.
pub type Plan {
  pub readonly balloon: Balloon,
  pub readonly sheet: SheetSize,
  pub readonly flat: List<Template>,
  pub readonly runs: List<List<Run>>,
}
  claim @flat.size == @balloon.envelope.rows and @runs.size == @balloon.envelope.segments
  claim every segment, column in @runs { is_divided(column, @balloon, segment) }

// Each panel of the segment is in a piece, whose other panels agree on that and have its tissue.
spec fn is_divided(column: [Run], balloon: Balloon, segment: Int) -> Bool {
  column.size == balloon.envelope.rows and every row, run in column {
    run.has(row) and run.last < column.size and every other in run.first..=run.last {
      column[other] == run and balloon.tissues[other][segment] == balloon.tissues[row][segment]
    }
  }
}

pub fn box_of(flat: [Template], run: Run) -> Extent {
  cutting_box(outline_of(flat[run.first..=run.last]))
}

// A piece is never turned, since tissue has a grain.
pub fn fits(box: Extent, sheet: SheetSize) -> Bool {
  box.width <= 10 * sheet.width_cm and box.height <= 10 * sheet.length_cm
}

pub fn Plan.new(take balloon: Balloon, cuts_strips: Bool, sheet: SheetSize) -> Plan {
  flat = whole_segment(balloon.envelope)

  // Every segment has the same shape, so the strips are measured just once.
  highest: List<Row> = List.filled_by(balloon.envelope.rows, first => {
    if cuts_strips { highest_reach(flat, first, sheet) } else { first }
  })

  runs = List.filled_by(balloon.envelope.segments, segment => divide(balloon, segment, highest))
  Plan { balloon, sheet, flat, runs }
}

// The row at which a piece that starts at `first` has to stop, whatever its tissue.
fn highest_reach(flat: [Template], first: Row, sheet: SheetSize) -> Row {
  var last = first
  while last + 1 < flat.size and fits(box_of(flat, Run { first, last: last + 1 }), sheet) {
    last += 1
  }

  last
}

fn divide(balloon: Balloon, segment: Int, highest: [Row]) -> List<Run> {
  var column = List<Run>()
  while column.size < highest.size {
    first = column.size
    tissue = balloon.tissues[first][segment]
    var last = first
    while last < highest[first] and balloon.tissues[last + 1][segment] == tissue { last += 1 }
    column.grow_by(last - first + 1, Run { first, last })
  }

  column
}

pub fn Plan.run_of(self, panel: Panel) -> Run { @runs[panel.segment][panel.row] }

// The pieces of one segment, from the mouth up.
pub fn Plan.pieces_of(self, segment: Int) -> List<Run> {
  var pieces = List<Run>()
  for row, run in @runs[segment] {
    if run.first == row { pieces.push(run) }
  }

  pieces
}

pub fn Plan.piece_count(self) -> Int {
  var count = 0
  for segment in 0..@runs.size { count += @pieces_of(segment).size }

  count
}

pub fn Plan.has_strips(self) -> Bool { @runs.any(column => column.any(run => run.is_strip())) }

// How many of the row's panels aren't in strips.
pub fn Plan.singles_in(self, row: Row) -> Int { @runs.count(column => not column[row].is_strip()) }

pub fn Plan.needed_stencils(self) -> List<Stencil> {
  envelope = @balloon.envelope
  singles = stencils(envelope).filter(it => not (it.subject is :row(row) and @singles_in(row) == 0))
  if @has_strips() { [segment_stencil(envelope)] + singles } else { singles }
}
