test "the envelope has the size that was asked for" {
  envelope = Envelope(Shape { width: 0, mouth: 100 }, 50, 12, 10)
  expect envelope.crown().y.is_near(500.0, 0.001)
  expect envelope.radius().is_near(130.0, 0.05)
  expect envelope.mouth().x.is_near(130.0 * 0.62, 0.001)
}

test "every shape rises all the way from its mouth, and keeps clear of its axis" (
  shape: Shape,
  height_cm: HeightCm,
  rows: RowCount,
) {
  seam = Envelope(shape, height_cm, 8, rows).seam
  expect seam[0].y == 0.0
  for step in 1..seam.size {
    expect seam[step].y > seam[step - 1].y
    expect seam[step].x > 10.0
  }
}

test "a row at the mouth is about half as tall as one that is four times as wide" {
  envelope = Envelope(Shape { mouth: 23 }, 100, 24, 12)
  seam = envelope.seam
  widest = envelope.widest_step()
  expect (envelope.radius() / envelope.mouth().x).is_near(4.0, 0.02)
  expect ((seam[widest + 1] - seam[widest]).length() / (seam[1] - seam[0]).length()).is_near(
    2.0,
    0.05,
  )
}
