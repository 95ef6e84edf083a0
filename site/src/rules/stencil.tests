import ./envelope { HeightCm }
import ./gallery { fiesta }
import ./grid { RowCount, SegmentCount }
import ./shape { Shape }
import ./template { whole_segment }

fn check_stencils(envelope: Envelope) {
  for stencil in stencils(envelope) + [segment_stencil(envelope)] {
    for i, from in stencil.seam {
      next = (i + 1) % stencil.seam.size
      along = (stencil.seam[next] - from).normalize_or_zero()

      // Each cut edge runs the same way as its seam, 5 mm outside it, and within the box.
      expect (stencil.cut[i] - from).cross(along).is_near(-5.0, 0.001)
      expect (stencil.cut[next] - from).cross(along).is_near(-5.0, 0.001)
      expect (stencil.cut[next] - stencil.cut[i]).dot(along) > 0.0
      expect -0.001 < stencil.cut[i].x < F64(stencil.box.width) + 0.001
      expect 0.0 < stencil.cut[i].y < F64(stencil.box.height) + 0.001
    }
  }
}

test "every stencil has an even allowance" (
  shape: Shape,
  height_cm: HeightCm,
  segments: SegmentCount,
  rows: RowCount,
) {
  check_stencils(Envelope(shape, height_cm, segments, rows))
}

test "so do the stencils of the smallest and most sharply curved balloons" {
  shape = Shape { width: each(0, 100), belly: each(0, 100), shoulders: 0, waist: 0, mouth: 0 }
  check_stencils(Envelope(shape, 30, 8, 24))
}

test "a stencil is printed with its top toward the top of the page" {
  lowest = stencils(Envelope(Shape {}, 40, 8, 6))[0]
  (bottom_right, top_right) = (lowest.seam[0], lowest.seam[steps_per_row])
  expect top_right.y < bottom_right.y and top_right.x > bottom_right.x
}

fn length_of(line: [Point]) -> F64 {
  var length = 0.0
  for i in 1..line.size { length += (line[i] - line[i - 1]).length() }

  length
}

// A panel's left and right edges, each from the bottom up. They're found by looking at the paper.
fn sides_of(stencil: Stencil) -> (Outline, Outline) {
  upward = stencil.seam.sorted_by(point => -point.y)
  middle = stencil.center().x
  (upward.filter(point => point.x < middle), upward.filter(point => point.x > middle))
}

fn length_to_notch(side: [Point], notches: [Point]) -> F64 {
  notch = side.find_where(point => notches.has(point)) else panic("a side has no notch")
  length_of(side[..=notch])
}

test "on paper, edges that join are equally long, and their notches meet" (
  shape: Shape,
  height_cm: HeightCm,
  segments: SegmentCount,
  rows: RowCount,
) {
  envelope = Envelope(shape, height_cm, segments, rows)
  printed = stencils(envelope)
  var edge_below = envelope.girth(envelope.mouth().x) / F64(segments)
  for row in 0..rows {
    (left, right) = sides_of(printed[row])
    on_balloon = length_of(envelope.seam[row * steps_per_row..=(row + 1) * steps_per_row])
    expect length_of(left).is_near(length_of(right), 0.001)
    expect length_of(left).is_near(on_balloon, 0.01)

    notches = printed[row].notches
    expect notches.size == 2
    expect length_to_notch(left, notches).is_near(length_to_notch(right, notches), 0.001)

    expect length_of([left[0], right[0]]).is_near(edge_below, 0.002)
    edge_below = length_of([left[steps_per_row], right[steps_per_row]])
  }

  cap = printed[rows].seam
  expect cap.size == segments
  for i, corner in cap {
    expect length_of([corner, cap[(i + 1) % segments]]).is_near(edge_below, 0.002)
  }
}

test "a strip's box has the allowance only round its outside" {
  segment = whole_segment(Envelope(fiesta.shape, 80, 48, 20))
  expect cutting_box(outline_of(segment[7..=13])) == Extent { width: 58, height: 479 }
  expect cutting_box(outline_of(segment[7..=11])).height == 347
  expect cutting_box(outline_of(segment[7..=10])).height == 278
  expect cutting_box(outline_of(segment[11..=13])).height == 212
}

test "a box is rounded up, unless it's a whole number of millimeters already" {
  for corner in 0..1000 {
    for (height, expected) in [(48.0, 58), (48.001, 59)] {
      seam = [vec2(10.0, 0.0), vec2(7.3, height), vec2(-7.3, height), vec2(-10.0, 0.0)]
      moved = seam.map(point => point + vec2(0.0, F64(corner) * 0.137))
      expect cutting_box(moved).height == expected
    }
  }
}

test "a single panel's box is the least that holds its printed cutting line" (
  shape: Shape,
  height_cm: HeightCm,
  segments: SegmentCount,
  rows: RowCount,
) {
  envelope = Envelope(shape, height_cm, segments, rows)
  printed = stencils(envelope)
  for row, panel in whole_segment(envelope) {
    box = cutting_box(outline_of([panel]))
    (low, high) = bounds(printed[row].cut)
    expect -0.000001 < F64(box.width) - (high.x - low.x) < 1.0
    expect -0.000001 < F64(box.height) - (high.y - low.y) < 1.0
  }
}

fn lengths_to_notches(side: [Point], notches: [Point]) -> List<F64> {
  var lengths = List<F64>()
  for i, point in side {
    if notches.has(point) { lengths.push(length_of(side[..=i])) }
  }

  lengths
}

test "on paper, the whole segment's seams, notches and marks are those of the single panels" (
  shape: Shape,
  height_cm: HeightCm,
  segments: SegmentCount,
  rows: RowCount,
) {
  envelope = Envelope(shape, height_cm, segments, rows)
  (whole, singles) = (segment_stencil(envelope), stencils(envelope))
  (left, right) = sides_of(whole)
  expect whole.stretches().size == rows and whole.notches.size == 2 * rows

  var reached = 0.0
  for row, stretch in whole.stretches() {
    single = singles[row]
    side = sides_of(single).0
    for edge in [left, right] {
      to_notch = reached + length_to_notch(side, single.notches)
      expect lengths_to_notches(edge, whole.notches)[row].is_near(to_notch, 0.001)
    }

    reached += length_of(side)
    for (edge, corner) in [(left, stretch.top.left), (right, stretch.top.right)] {
      expect lengths_to_notches(edge, [corner])[0].is_near(reached, 0.001)
    }

    // The single panel's stencil can be laid on this row, so that their corners all meet.
    shift = stretch.bottom.right - single.seam[0]
    for (point, expected) in [
      (stretch.bottom.left, single.seam[17]),
      (stretch.start.right, single.cut[0]),
      (stretch.end.right, single.cut[8]),
      (stretch.end.left, single.cut[9]),
      (stretch.start.left, single.cut[17]),
    ] {
      expect (point - shift - expected).length() < 0.001
    }
  }
}
