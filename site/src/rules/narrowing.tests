import ./grid { RowCount }
import ./shape { Shape }
import ./template { edge_length, templates }

test "a line on the map keeps its slant on the paper, from the mouth to the crown" {
  envelope = Envelope(Shape {}, 80, 48, 18)
  heights = mercator_heights(envelope)
  flat = templates(envelope)

  // Between the middles of two rows, this is how far the line goes sideways for each step upward.
  slants = List.filled_by(17, row => {
    sideways = (heights[row + 1] - heights[row]) * edge_length(flat[row].top())
    sideways / ((edge_length(flat[row].left) + edge_length(flat[row + 1].left)) / 2.0)
  })

  for slant in slants { expect (slant / slants[8]).is_near(1.0, 0.04) }
  expect heights[1] - heights[0] > 1.7
}

test "on any shape, the rows climb, and one of them is at 0" (shape: Shape, rows: RowCount) {
  heights = mercator_heights(Envelope(shape, 80, 24, rows))
  expect heights.has(0.0)
  for row in 1..rows { expect heights[row] - heights[row - 1] > 0.999999 }
}

test "a row that has the widest point but is pinched below it isn't the widest row" {
  envelope = Envelope(Shape { width: 0, belly: 0, shoulders: 59, waist: 4, mouth: 0 }, 80, 24, 7)
  expect envelope.widest_step() / steps_per_row == 2
  expect mercator_heights(envelope)[3] == 0.0
}

// The layers' lemmas rely on this, since a row with no height would panic.
test "each row has a height on the most extreme shapes too, with any number of rows" {
  shape = Shape {
    width: each(0, 100),
    belly: each(0, 100),
    shoulders: each(0, 100),
    waist: each(0, 100),
    mouth: each(0, 100),
  }

  for rows in grid.min_rows..=grid.max_rows {
    heights = mercator_heights(Envelope(shape, 30, 8, rows))
    for row in 1..rows { expect 0.999999 < heights[row] - heights[row - 1] < 100.0 }
  }
}
