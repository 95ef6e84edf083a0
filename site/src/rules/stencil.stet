// A stencil is a template as it's printed, with a line to cut on outside the line to join on.
import vectors { vec2 }
import ./envelope { Envelope, steps_per_row }
import ./form { Form }
import ./grid { Row, Run }
import ./shape { Point }
import ./template { cap_outline, outline_of, templates, whole_segment }

pub const allowance_mm = 5

// A stencil's box has room for a caption above it.
const caption_size = vec2(24.0, 6.0)

// A length of just 58 mm can be worked out as a little more, and mustn't be rounded up to 59.
const float_error = 0.000000001

pub type Outline = List<Point>
pub data Extent { width: Size, height: Size } where width > 0 and height > 0

// Points are in millimeters, right and down from the corner of the stencil's box.
pub data Stencil { form: Form, seam: Outline, cut: Outline, notches: List<Point>, box: Extent }

pub data Line { left: Point, right: Point }

// One row of the whole segment's stencil. A strip that starts with this row is cut at `start`, and
// one that ends with it is cut at `end`.
pub data Stretch { bottom: Line, top: Line, start: Line, end: Line }

// Returns a stencil for each row from the mouth up, and then the cap.
pub fn stencils(envelope: Envelope) -> List<Stencil> {
  claim result.size == envelope.rows + 1 and result[envelope.rows].form == :cap
  claim every row: Row {
    if row < envelope.rows { result[row].form == Form.single(row) }
  }

  var all = List<Stencil>()
  for row, template in templates(envelope) {
    notches = template.notches().map(spot => spot.point())
    all.push(on_paper(Form.single(row), outline_of([template]), notches))
  }

  all.push(on_paper(:cap, cap_outline(envelope), []))
  all
}

// Every strip is traced from this one, which is the longest that there could be.
pub fn segment_stencil(envelope: Envelope) -> Stencil {
  panels = whole_segment(envelope)
  notches = panels.flat_map(panel => panel.notches().map(spot => spot.point()))
  on_paper(:piece(Run { first: 0, last: envelope.rows - 1 }), outline_of(panels), notches)
}

// The rows from the mouth up. A strip's ends are just those that its end panels would have alone.
pub fn Stencil.stretches(self) -> List<Stretch> {
  require @form.is_strip()

  half = @seam.size / 2
  (right, left) = (@seam[..half], @seam[half..].reversed())
  List.filled_by(half / steps_per_row, row => {
    (low, high) = (row * steps_per_row, (row + 1) * steps_per_row)

    // Paper is measured downward, so this way round is the counterclockwise one.
    cut = with_allowance(left[low..=high] + right[low..=high].reversed())
    Stretch {
      bottom: Line { left: left[low], right: right[low] },
      top: Line { left: left[high], right: right[high] },
      start: Line { left: cut[0], right: cut[cut.size - 1] },
      end: Line { left: cut[steps_per_row], right: cut[steps_per_row + 1] },
    }
  })
}

pub fn Stencil.center(self) -> Point {
  (low, high) = bounds(@seam)
  low.mix(high, 0.5)
}

// The smallest upright rectangle round the cutting line for this seam line. Unlike a stencil's box,
// it has no room for a caption.
pub fn cutting_box(seam: [Point]) -> Extent {
  (low, high) = bounds(with_allowance(seam))
  size = high - low
  Extent { width: rounded_up(size.x - float_error), height: rounded_up(size.y - float_error) }
}

fn on_paper(form: Form, seam: [Point], notches: [Point]) -> Stencil {
  cut = with_allowance(seam)
  (low, high) = bounds(cut)
  size = vec2(max(high.x - low.x, caption_size.x), high.y - low.y + caption_size.y)
  origin = vec2((size.x - low.x - high.x) / 2.0, caption_size.y + high.y)
  Stencil {
    form,
    seam: flipped_onto(origin, seam),
    cut: flipped_onto(origin, cut),
    notches: flipped_onto(origin, notches),
    box: Extent { width: rounded_up(size.x), height: rounded_up(size.y) },
  }
}

fn flipped_onto(origin: Point, points: [Point]) -> List<Point> {
  points.map(point => origin + vec2(point.x, -point.y))
}

fn rounded_up(length: F64) -> Int { length.ceil().to_int() else panic("a stencil has no size") }

// Moves each edge of a counterclockwise outline outward, and finds where the moved edges meet.
fn with_allowance(outline: [Point]) -> Outline {
  List.filled_by(outline.size, i => {
    before = outward(outline[(i - 1).floor_mod(outline.size)], outline[i])
    after = outward(outline[i], outline[(i + 1) % outline.size])
    outline[i] + (before + after) * (F64(allowance_mm) / (1.0 + before.dot(after)))
  })
}

fn outward(from: Point, to: Point) -> Point {
  vec2(to.y - from.y, from.x - to.x).normalize_or_zero()
}

fn bounds(points: [Point]) -> (Point, Point) {
  var low = points[0], high = points[0]
  for point in points { (low, high) = (low.min(point), high.max(point)) }

  (low, high)
}
