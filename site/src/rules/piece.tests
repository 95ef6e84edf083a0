import ./envelope { HeightCm }
import ./grid { RowCount, SegmentCount }
import ./shape { Shape }

fn check_pieces(envelope: Envelope) {
  for piece in pieces(envelope) {
    for i, from in piece.seam {
      next = (i + 1) % piece.seam.size
      along = (piece.seam[next] - from).normalize_or_zero()

      // Each cut edge runs the same way as its seam, 5 mm outside it, and within the box.
      expect (piece.cut[i] - from).cross(along).is_near(-5.0, 0.001)
      expect (piece.cut[next] - from).cross(along).is_near(-5.0, 0.001)
      expect (piece.cut[next] - piece.cut[i]).dot(along) > 0.0
      expect -0.001 < piece.cut[i].x < F64(piece.box.width) + 0.001
      expect 0.0 < piece.cut[i].y < F64(piece.box.height) + 0.001
    }
  }
}

test "every piece has an even allowance" (
  shape: Shape,
  height_cm: HeightCm,
  segments: SegmentCount,
  rows: RowCount,
) {
  check_pieces(Envelope(shape, height_cm, segments, rows))
}

test "so do the pieces of the smallest and most sharply curved balloons" {
  shape = Shape { width: each(0, 100), belly: each(0, 100), shoulders: 0, waist: 0, mouth: 0 }
  check_pieces(Envelope(shape, 30, 8, 24))
}

test "a piece is printed with its top toward the top of the sheet" {
  lowest = pieces(Envelope(Shape {}, 40, 8, 6))[0]
  (bottom_right, top_right) = (lowest.seam[0], lowest.seam[steps_per_row])
  expect top_right.y < bottom_right.y and top_right.x > bottom_right.x
}
