// Lays the panels flat. A segment bends only from mouth to crown, as a strip of paper can, so it
// unrolls without stretching. All the panels of a row have one shape, which is that row's template.
import vectors { vec2 }
import ./envelope { Envelope, steps_per_row }
import ./shape { Point }

// Lengths are rounded to whole micrometers once, so that two edges can be exactly equal.
const longest = 10_000_000
type Micrometers = Int where -longest <= it <= longest
pub data Spot { x: Micrometers, y: Micrometers }

// The seam lines down each side of a panel. Both run upward, and the middle of the bottom edge is
// at the origin, or above it if the panel is part of a whole segment.
pub data Template { left: List<Spot>, right: List<Spot> }
  where left.size == steps_per_row + 1 and right.size == left.size

pub fn Template.bottom(self) -> [Spot; 2] { [@left[0], @right[0]] }
pub fn Template.top(self) -> [Spot; 2] { [@left[steps_per_row], @right[steps_per_row]] }

// The notch in the left edge, and then the one in the right.
pub fn Template.notches(self) -> [Spot; 2] {
  // Both are the same number of steps up on every panel. So they meet when edges that match are
  // joined, whether those are a strip's or a single panel's.
  claim result[0] == @left[4] and result[1] == @right[4]

  middle = steps_per_row / 2
  [@left[middle], @right[middle]]
}

// Two edges match if each step of one is as long as that step of the other. So they have the same
// length in all, and also as far as any notch.
spec fn edges_match(one: [Spot], other: [Spot]) -> Bool {
  one.size == other.size and every i in 1..one.size {
    squared_distance(one[i - 1], one[i]) == squared_distance(other[i - 1], other[i])
  }
}

spec fn squared_distance(a: Spot, b: Spot) -> Int {
  (a.x - b.x) * (a.x - b.x) + (a.y - b.y) * (a.y - b.y)
}

// `joined` is a panel of a strip, and `single` is one of the same row that's cut by itself.
spec fn joins_alike(joined: Template, single: Template) -> Bool {
  edges_match(joined.right, single.left)
    and edges_match(single.right, joined.left)
    and edges_match(joined.top(), single.top())
    and edges_match(joined.bottom(), single.bottom())
}

// Returns each row's template, from the mouth up.
pub fn templates(envelope: Envelope) -> List<Template> {
  claim result.size == envelope.rows

  // A panel's right edge joins the left edge of the next panel in its row.
  claim every template in result { edges_match(template.right, template.left) }

  // Its top edge joins the bottom edge of the panel above.
  claim every row in 1..result.size { edges_match(result[row - 1].top(), result[row].bottom()) }

  // It makes no difference to a seam if the panel on its other side is in a strip.
  spec joined = whole_segment(envelope)
  claim every row, single in result { joins_alike(joined[row], single) }

  whole_segment(envelope).map(lowered)
}

fn lowered(joined: Template) -> Template {
  claim edges_match(result.left, joined.left) and edges_match(result.right, joined.right)
  claim edges_match(result.top(), joined.top()) and edges_match(result.bottom(), joined.bottom())

  floor = joined.right[0].y
  Template {
    left: joined.left.map(spot => Spot { x: spot.x, y: spot.y - floor }),
    right: joined.right.map(spot => Spot { x: spot.x, y: spot.y - floor }),
  }
}

// Returns the templates as they lie in a whole segment. A strip is several of these in a row.
pub fn whole_segment(envelope: Envelope) -> List<Template> {
  claim result.size == envelope.rows

  // Two strips match along each row that they share.
  claim every panel in result { edges_match(panel.right, panel.left) }

  // Each panel stands on the one below, with no allowance between them.
  claim every row in 1..result.size { result[row - 1].top() == result[row].bottom() }

  edge = unrolled_edge(envelope)
  List.filled_by(
    envelope.rows,
    row => mirrored(edge[row * steps_per_row..=(row + 1) * steps_per_row]),
  )
}

fn mirrored(take right: List<Spot>) -> Template {
  Template { left: right.map(spot => Spot { x: -spot.x, y: spot.y }), right }
}

// The right edge of a whole segment that lies flat, measured from its center line.
fn unrolled_edge(envelope: Envelope) -> List<Spot> {
  // The center line is nearer to the axis than the seams are, since the paper is straight across.
  inset = vec2(envelope.half_angle().cos(), 1.0)
  var edge = List<Spot>(), along = 0.0, previous = envelope.mouth()
  for point in envelope.seam {
    along += (point - previous).times(inset).length()
    previous = point
    edge.push(Spot { x: micrometers(point.x * envelope.half_angle().sin()), y: micrometers(along) })
  }

  edge
}

fn micrometers(millimeters: F64) -> Micrometers {
  (millimeters * 1000.0).round().to_int(0, longest) else panic("no balloon is this large")
}

// From here on, lengths are in millimeters.
pub fn Spot.point(self) -> Point { vec2(F64(@x), F64(@y)) / 1000.0 }

pub fn edge_length(edge: [Spot]) -> F64 {
  var length = 0.0
  for i in 1..edge.size { length += (edge[i].point() - edge[i - 1].point()).length() }

  length
}

// The seam line round panels that stand on one another, counterclockwise from the bottom right.
pub fn outline_of(panels: [Template]) -> List<Point> {
  right = panels[0].right[..1] + panels.flat_map(panel => panel.right[1..])
  left = panels[0].left[..1] + panels.flat_map(panel => panel.left[1..])
  (right + left.reversed()).map(spot => spot.point())
}

// The cap closes the crown. It has a side for the top edge of each segment.
pub fn cap_outline(envelope: Envelope) -> List<Point> {
  List.filled_by(envelope.segments, corner => {
    angle = envelope.half_angle() * F64(2 * corner + 1)
    vec2(angle.cos(), angle.sin()) * envelope.crown().x
  })
}
