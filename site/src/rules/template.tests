import math { tau }
import vectors { Vec3, vec3 }
import ./envelope { HeightCm }
import ./grid { RowCount, SegmentCount }
import ./shape { Shape }

// Where a point of a seam is in space, worked out without laying anything flat.
fn in_space(envelope: Envelope, seam: Int, step: Int) -> Vec3<F64> {
  angle = tau * F64(seam) / F64(envelope.segments)
  point = envelope.seam[step]
  vec3(point.x * angle.cos(), point.y, point.x * angle.sin())
}

test "a flat panel has the sides and diagonals that it has on the balloon" (
  shape: Shape,
  height_cm: HeightCm,
  segments: SegmentCount,
  rows: RowCount,
) {
  envelope = Envelope(shape, height_cm, segments, rows)
  for row, template in templates(envelope) {
    for i in 0..steps_per_row {
      step = row * steps_per_row + i
      corner = in_space(envelope, 0, step)
      for (spot, place) in [
        (template.right[i], in_space(envelope, 1, step)),
        (template.left[i + 1], in_space(envelope, 0, step + 1)),
        (template.right[i + 1], in_space(envelope, 1, step + 1)),
      ] {
        expect edge_length([template.left[i], spot]).is_near((place - corner).length(), 0.002)
      }
    }
  }
}

test "each side of the cap matches the top of a segment" (
  shape: Shape,
  height_cm: HeightCm,
  segments: SegmentCount,
  rows: RowCount,
) {
  envelope = Envelope(shape, height_cm, segments, rows)
  top = edge_length(templates(envelope)[rows - 1].top())
  cap = cap_outline(envelope)
  expect cap.size == segments
  for i, corner in cap {
    expect (cap[(i + 1) % cap.size] - corner).length().is_near(top, 0.002)
  }
}

test "eight segments make a mouth that is a regular octagon" {
  // The mouth's radius is 80.6 mm, and a side of an octagon is 0.76537 of its radius.
  lowest = templates(Envelope(Shape { width: 0, mouth: 100 }, 50, 8, 6))[0]
  expect edge_length(lowest.bottom()).is_near(61.689, 0.002)
}
