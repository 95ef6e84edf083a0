// Works out where each panel shows on the screen, for a balloon that is whole, laid flat or
// anywhere between. It comes apart as paper would: first the segments straighten, and then they
// unroll.
import math { pi }
import vectors { Vec3, vec2, vec3 }
import ../rules/envelope { Envelope, steps_per_row }
import ../rules/grid { Panel }
import ../rules/plan { Plan }
import ../rules/shape { Point }

pub type Direction = Vec3<F64>

// `front` is how far round the balloon the viewer stands, and `flatness` is how far it has been
// laid flat. Both go from 0 to 1. It's drawn as large as will fit in `size`, about `center`.
pub data Pose { front: F64, flatness: F64 = 0.0, center: Point, size: Point }

// A line across a panel, with the way that the paper faces there. `rise` is how far up the balloon
// it is, from 0 to 1.
pub data Rung { left: Point, right: Point, facing: Direction, rise: F64 }

// A panel, or the part of one that shows the same side to the viewer.
pub data Face { panel: Panel, rungs: List<Rung>, is_outside: Bool }

// The faces are in the order to paint them. `scale` is in pixels to a millimeter. Where strips are
// shown, `pieces` are painted in place of the faces, and each has its lowest panel.
pub data Figure { faces: List<Face>, pieces: List<Face>?, mouth: Point, scale: F64 }

// The viewer looks up at the balloon by this many radians.
pub const full_tilt = 0.2

// A segment seen from its side. `at` is measured outward and upward from its widest point.
data Rib { at: Point, lean: Point, half_width: F64, rise: F64 }

// Where a segment's widest point is, and the ways across it, out of it and up it, all as the viewer
// sees them.
data Hinge { origin: Direction, across: Direction, outward: Direction, upward: Direction }

pub fn ease(from: F64, to: F64, progress: F64) -> F64 {
  t = ((progress - from) / (to - from)).clamp(0.0, 1.0)
  t * t * (3.0 - 2.0 * t)
}

fn Pose.curl(self) -> F64 { 1.0 - ease(0.0, 0.6, @flatness) }

// This never quite reaches 0, where the ring of segments would have an endless radius.
fn Pose.wrap(self) -> F64 { max(1.0 - ease(0.35, 1.0, @flatness), 0.00001) }

// Flat panels are drawn a little apart, so that each can be seen.
fn Pose.spread(self) -> F64 { 1.0 + 0.1 * ease(0.7, 1.0, @flatness) }

// With `strips`, the rows aren't spread. So a strip keeps its shape, and no panel moves from under
// the brush when one is divided.
pub fn Pose.figure(self, envelope: Envelope, strips: Plan? = none) -> Figure {
  ribs = @ribs(envelope)
  radius = envelope.radius() * envelope.half_angle().sin() * @spread()
    / (envelope.half_angle() * @wrap()).tan()
  (low, high) = (ribs[0].at.y, ribs[ribs.size - 1].at.y)
  width = 2.0 * radius * min(pi * @wrap(), pi / 2.0).sin()
  scale = min(@size.x / width, @size.y / ((high - low) * @spread()))
  row_spread = if strips is none { @spread() } else { 1.0 }
  row_gap = (high - low) * (row_spread - 1.0) / F64(envelope.rows - 1)
  hinges = List.filled_by(envelope.segments, segment => @hinge(envelope, segment, radius))

  var inside = List<Face>(), outside = List<Face>()
  for row in reverse 0..envelope.rows {
    lift = row_gap * (F64(row) - F64(envelope.rows - 1) / 2.0) - (low + high) / 2.0
    row_ribs = ribs[row * steps_per_row..=(row + 1) * steps_per_row]

    // Through the mouth of a whole balloon, only the lowest part of the inside can be seen.
    shows_inside = @flatness > 0.0 or row_ribs[0].rise < 0.25
    for segment, hinge in hinges {
      rungs = row_ribs.map(rib => @rung(hinge, rib, lift, scale))
      for face in take split_by_side(Panel { row, segment }, rungs) {
        if face.is_outside { outside.push(face) } else if shows_inside { inside.push(face) }
      }
    }
  }

  inside.append(outside)
  mouth = @center + vec2(0.0, (high - low) / 2.0 * scale * full_tilt.cos())
  pieces = if strips is some(plan) and @curl() == 0.0 { some(joined(inside, plan)) } else { none }
  Figure { faces: inside, pieces, mouth, scale }
}

// Once the segments are straight, each panel has one face, and a piece's faces all show one side.
fn joined(faces: [Face], plan: Plan) -> List<Face> {
  var pieces = List<Face>(), above = List.filled(plan.runs.size, List<Rung>())
  for face in faces {
    (row, segment) = (face.panel.row, face.panel.segment)
    run = plan.run_of(face.panel)
    above[segment] = if row == run.last { face.rungs } else { face.rungs + above[segment][1..] }
    if row == run.first { pieces.push(Face { ..face, rungs: parted(above[segment]) }) }
  }

  pieces
}

// Takes a pixel off each end of a piece, to leave a gap between it and the next.
fn parted(take rungs: List<Rung>) -> List<Rung> {
  for (end, next) in [(0, 1), (rungs.size - 1, rungs.size - 2)] {
    (from, to) = (rungs[end], rungs[next])
    share = min(1.0 / (to.left.y - from.left.y).abs(), 1.0)
    rungs[end] = Rung {
      ..from,
      left: from.left.mix(to.left, share),
      right: from.right.mix(to.right, share),
    }
  }

  rungs
}

fn Pose.ribs(self, envelope: Envelope) -> List<Rib> {
  inset = vec2(envelope.half_angle().cos(), 1.0)
  var ribs = List<Rib>(), at = vec2(0.0, 0.0)
  for i, point in envelope.seam {
    step = (envelope.seam[max(i, 1)] - envelope.seam[max(i, 1) - 1]).times(inset)
    angle = step.x.atan2(step.y) * @curl()
    lean = vec2(angle.sin(), angle.cos())
    if i > 0 { at += lean * step.length() }
    half_width = point.x * envelope.half_angle().sin()
    ribs.push(Rib { at, lean, half_width, rise: point.y / envelope.crown().y })
  }

  widest = ribs[envelope.widest_step()].at
  ribs.map(rib => Rib { ..rib, at: rib.at - widest })
}

// As the balloon comes apart, it turns its closing seam to the back.
fn Pose.hinge(self, envelope: Envelope, segment: Int, radius: F64) -> Hinge {
  front = @front + (0.5 - @front) * ease(0.0, 0.45, @flatness)
  angle = ((F64(segment) + 0.5) / F64(envelope.segments) - front) * 2.0 * pi * @wrap()
  outward = vec3(angle.sin(), 0.0, angle.cos())
  axis = vec3(0.0, 0.0, radius * (@wrap() * @wrap() - 1.0))
  Hinge {
    origin: @tilted(axis + outward * radius),
    across: @tilted(vec3(outward.z, 0.0, -outward.x)),
    outward: @tilted(outward),
    upward: @tilted(vec3(0.0, 1.0, 0.0)),
  }
}

fn Pose.tilted(self, v: Direction) -> Direction {
  tilt = full_tilt * @wrap()
  vec3(v.x, v.y * tilt.cos() + v.z * tilt.sin(), v.z * tilt.cos() - v.y * tilt.sin())
}

fn Pose.rung(self, hinge: Hinge, rib: Rib, lift: F64, scale: F64) -> Rung {
  middle = hinge.origin + hinge.outward * rib.at.x + hinge.upward * (rib.at.y + lift)
  to_screen = vec2(scale, -scale)
  reach = hinge.across.xy().times(to_screen) * rib.half_width
  center = @center + middle.xy().times(to_screen)
  facing = hinge.outward * rib.lean.y - hinge.upward * rib.lean.x
  Rung { left: center - reach, right: center + reach, facing, rise: rib.rise }
}

// A panel on the balloon's outline curves out of sight partway up.
fn split_by_side(panel: Panel, rungs: [Rung]) -> List<Face> {
  var faces = List<Face>(), first = 0
  for i in 1..rungs.size {
    is_outside = rungs[i].facing.z > 0.0
    if i == rungs.size - 1 or (rungs[i + 1].facing.z > 0.0) != is_outside {
      faces.push(Face { panel, rungs: rungs[first..=i], is_outside })
      first = i
    }
  }

  faces
}

// The panel whose outside shows at this point of the screen.
pub fn Figure.panel_at(self, point: Point) -> Panel? {
  @faces.last_where(face => face.is_outside and face.covers(point))?.panel
}

// The panels that a straight stroke crosses. It's sampled every two pixels.
pub fn Figure.panels_along(self, from: Point, to: Point) -> List<Panel> {
  steps = ((to - from).length() / 2.0).ceil().to_int_clamped(1, 1000)
  var crossed = List<Panel>()
  for step in 0..=steps {
    panel = @panel_at(from.mix(to, F64(step) / F64(steps))) else continue
    if crossed.last() != panel { crossed.push(panel) }
  }

  crossed
}

fn Face.covers(self, point: Point) -> Bool {
  for i in 1..@rungs.size {
    (low, high) = (@rungs[i - 1], @rungs[i])
    if is_left_of(point, low.left, low.right)
        and is_left_of(point, low.right, high.right)
        and is_left_of(point, high.right, high.left)
        and is_left_of(point, high.left, low.left) {
      return true
    }
  }

  false
}

fn is_left_of(point: Point, from: Point, to: Point) -> Bool {
  (to - from).cross(point - from) <= 0.0
}

pub fn Face.middle(self) -> Point {
  rung = @rungs[@rungs.size / 2]
  rung.left.mix(rung.right, 0.5)
}
