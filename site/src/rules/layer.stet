// A layer is one color rule. It gives some panels a tissue, and lets the rest show what's beneath.
import json { Json }
import ./grid { Row, RowCount, Segment, SegmentCount }
import ./level { Span, row_at }
import ./repeat { Repeats }
import ./tissue { Tissue }

pub table Motif | label: Str | has_repeats: Bool | has_lean: Bool | has_gap: Bool {
  spiral        | "Spiral"   | true              | true           | false
  chevrons      | "Chevrons" | true              | true           | true
  diamonds      | "Diamonds" | true              | true           | false
  stripes       | "Stripes"  | true              | false          | false
  checks        | "Checks"   | true              | false          | false
  bands         | "Bands"    | false             | false          | true
}

Motif is Json

pub const max_tissues = 6
pub const max_thickness = 8
pub const max_gap = 24
pub const max_lean = 4

pub type Tissues = List<Tissue> where 1 <= it.size <= max_tissues
pub type Thickness = Int where 1 <= it <= max_thickness
pub type Gap = Int where 0 <= it <= max_gap

// How far a pattern moves sideways across the widest row, in halves of a segment.
pub type Lean = Int where 1 <= it <= max_lean

pub data Layer {
  key id: u8 = 0,
  motif: Motif,
  tissues: Tissues,
  // This is the count that was asked for. It's snapped as it's used, so it isn't lost by a pass
  // through some awkward number of segments.
  repeats: Repeats = 4,
  thickness: Thickness = 1,
  gap: Gap = 0,
  lean: Lean = 2,
  is_flipped: Bool = false,
  span: Span = Span {},
}

Layer is Json

// What a layer needs to know of the balloon. `heights` has one for each row (see narrowing.stet).
pub data Cloth { segments: SegmentCount, rows: RowCount, heights: List<F64> }
  where heights.size == rows

fn Cloth.row_height(self, row: Row) -> F64 {
  (below, above) = (max(row - 1, 0), min(row + 1, @rows - 1))
  (@heights[above] - @heights[below]) / F64(above - below)
}

spec fn covers(layer: Layer, cloth: Cloth, row: Row) -> Bool {
  row_at(layer.span.low, cloth.rows) <= row <= row_at(layer.span.high, cloth.rows)
}

spec fn repeat_width(layer: Layer, cloth: Cloth) -> Int {
  cloth.segments / repeat.snap(layer.repeats, cloth.segments)
}

pub fn Layer.tissue_at(self, cloth: Cloth, row: Row, segment: Size) -> Tissue? {
  // A layer uses only its own tissues, on its own rows.
  claim if result is some(tissue) { @tissues.has(tissue) and covers(self, cloth, row) }

  // Every motif is drawn in a repeat of just the width that the snapped count gives.
  spec width = repeat_width(self, cloth)
  claim before Layer.color_number(_, at) { at.period == width and at.across == segment % width }

  first_row = row_at(@span.low, cloth.rows)
  if row < first_row or row > row_at(@span.high, cloth.rows) { return none }

  period = repeat.period(@repeats, cloth.segments)
  cell = RepeatCell {
    period,
    across: segment % period,
    up: row - first_row,
    shift: @sideways(cloth, row) - @sideways(cloth, first_row),
    stride: cloth.row_height(row) * @slant(),
  }

  @tissues.get(@color_number(cell))
}

fn Layer.slant(self) -> F64 { F64(@lean) / 2.0 }

// How many segments a slanting line has moved on this row, since the widest one.
fn Layer.sideways(self, cloth: Cloth, row: Row) -> Int { whole(cloth.heights[row] * @slant()) }

// The tissues that get no panel, because the repeats are too narrow or the rows too few.
pub fn Layer.crowded_out(self, cloth: Cloth) -> List<Tissue> {
  var unplaced = Set.of(@tissues).keys()
  for row in 0..cloth.rows {
    for segment in 0..repeat.period(@repeats, cloth.segments) {
      placed = @tissue_at(cloth, row, segment)
      unplaced.retain(tissue => tissue != placed)
    }
  }

  unplaced
}

// Whether the layer is meant to repeat, but each of its rows is one color all the way round.
pub fn Layer.has_unseen_repeats(self, cloth: Cloth) -> Bool {
  // A bare panel has no tissue, so it counts as a color of its own.
  spec is_plain = every row in 0..cloth.rows {
    every segment in 0..cloth.segments {
      @tissue_at(cloth, row, segment) == @tissue_at(cloth, row, 0)
    }
  }

  claim result == (@motif != :bands and is_plain)

  if not @motif.has_repeats { return false }
  for row in 0..cloth.rows {
    if not @is_one_color(cloth, row) { return false }
  }

  true
}

fn Layer.is_one_color(self, cloth: Cloth, row: Row) -> Bool {
  claim result == every segment in 0..cloth.segments {
    @tissue_at(cloth, row, segment) == @tissue_at(cloth, row, 0)
  }

  first = @tissue_at(cloth, row, 0)
  for segment in 1..cloth.segments {
    if @tissue_at(cloth, row, segment) != first { return false }
  }

  true
}

// Both rows of each step where a spiral moves more than half a repeat, from the mouth up. The eye
// joins each stripe to the nearest one on the next row, which there is the wrong one.
pub fn Layer.backward_rows(self, cloth: Cloth) -> List<Row> {
  claim every row in result { covers(self, cloth, row) }
  claim if @motif != :spiral or @has_unseen_repeats(cloth) { result.is_empty() }

  var rows = List<Row>()
  if @motif != :spiral or @has_unseen_repeats(cloth) { return rows }
  period = repeat.period(@repeats, cloth.segments)
  for row in row_at(@span.low, cloth.rows)..row_at(@span.high, cloth.rows) {
    step = @sideways(cloth, row + 1) - @sideways(cloth, row)
    if 2 * step.abs() > period {
      if rows.last() != row { rows.push(row) }
      rows.push(row + 1)
    }
  }

  rows
}

// Carried on past the closing seam, a pattern would give each panel the color that it already has.
// So that seam never shows as a break.
pub proof fn meets_itself(layer: Layer, cloth: Cloth, row: Row, segment: u8) {
  claim layer.tissue_at(cloth, row, segment + cloth.segments)
    == layer.tissue_at(cloth, row, segment)
}

// All of the snapped count of repeats look alike, so there are no fewer than that.
pub proof fn repeats_are_alike(layer: Layer, cloth: Cloth, row: Row, one: Segment, next: Segment) {
  require next == one + repeat_width(layer, cloth)

  claim layer.tissue_at(cloth, row, next) == layer.tissue_at(cloth, row, one)
}

// Nor are there more. A thin spiral or stripe crosses a row only once in each repeat.
pub proof fn crosses_once_in_a_repeat(
  layer: Layer,
  cloth: Cloth,
  row: Row,
  one: Segment,
  other: Segment,
) {
  require layer.motif is :spiral | :stripes, layer.tissues.size == 1, layer.thickness == 1
  require one < other < one + repeat_width(layer, cloth)

  claim layer.tissue_at(cloth, row, one) is none or layer.tissue_at(cloth, row, other) is none
}

// Where a panel is in one repeat. A slanting line has moved `shift` segments sideways since the
// layer's first row, and moves `stride` segments in crossing this one.
data RepeatCell { period: Int, across: Int, up: Int, shift: Int, stride: F64 }

// How many rows a zigzag has climbed from its lowest point. Zigzags are flattened on narrow rows
// and not hurried along as a spiral is, which would skip whole bands of color.
fn RepeatCell.climb(self) -> Int { whole(F64(zigzag(@across, @period)) / @stride) }

// This rounds a little off center. Half steps would otherwise fall on the very point of rounding,
// and make uneven stairs.
fn whole(steps: F64) -> Int {
  (steps + 0.4).floor().to_int() else panic("a row has no height")
}

// Which of the layer's tissues goes here. A number past the last leaves the panel bare.
fn Layer.color_number(self, cell: RepeatCell) -> Int {
  RepeatCell { period, across, up, shift, .. } = cell
  direction = if @is_flipped { -1 } else { 1 }
  cycle = @tissues.size * @thickness + @gap
  match @motif {
    :spiral => (across - direction * shift).floor_mod(period) / @thickness
    :chevrons => (up - cell.climb()).floor_mod(cycle) / @thickness
    :diamonds => {
      rows_apart = max(1, period * 2 / @lean)
      (cell.climb() + zigzag(up - @diamond_reach(), rows_apart)) / @thickness
    }
    :stripes => across / @thickness
    :bands => up % cycle / @thickness
    :checks => {
      colors = max(2, @tissues.size)
      (across * colors / period + up / @thickness) % colors
    }
  }
}

// How far a diamond's tip is from its center.
fn Layer.diamond_reach(self) -> Int { @tissues.size * @thickness - 1 }

// The distance to the nearest multiple of `period`.
fn zigzag(position: Int, period: Int) -> Int {
  past = position.floor_mod(period)
  min(past, period - past)
}
