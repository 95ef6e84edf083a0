// Rows narrow toward the mouth and the crown. A stripe that moved one segment sideways on every row
// would stand up straighter and straighter there. This measures by how much, so that patterns can
// make up for it.
import ./envelope { Envelope, steps_per_row }

// How high the middle of each row is on a Mercator map of the balloon, which keeps angles true. So
// a straight line on that map crosses every seam at one slant. The widest row is at 0 and is 1
// tall.
pub fn mercator_heights(envelope: Envelope) -> List<F64> {
  claim result.size == envelope.rows

  var middles = List<F64>(), below = 0.0
  for row in 0..envelope.rows {
    middles.push(below + slenderness(envelope, row) / 2.0)
    below += slenderness(envelope, row)
  }

  widest = widest_row(envelope)
  middles.map(middle => (middle - middles[widest]) / slenderness(envelope, widest))
}

// The same heights, as they would be if no row were narrower than another.
pub fn plain_heights(envelope: Envelope) -> List<F64> {
  widest = widest_row(envelope)
  List.filled_by(envelope.rows, row => F64(row - widest))
}

// How many times narrower a row is than the widest part of the balloon.
pub fn pinch(envelope: Envelope, row: Int) -> F64 {
  envelope.radius() / envelope.seam[row * steps_per_row + steps_per_row / 2].x
}

// This goes by the whole of each row. The one with the widest point may narrow sharply beside it.
fn widest_row(envelope: Envelope) -> Int {
  var widest = 0
  for row in 1..envelope.rows {
    if slenderness(envelope, row) < slenderness(envelope, widest) { widest = row }
  }

  widest
}

// A row's height, divided by its radius.
fn slenderness(envelope: Envelope, row: Int) -> F64 {
  var total = 0.0
  for step in row * steps_per_row..(row + 1) * steps_per_row {
    (low, high) = (envelope.seam[step], envelope.seam[step + 1])
    total += (high - low).length() / low.mix(high, 0.5).x
  }

  total
}
