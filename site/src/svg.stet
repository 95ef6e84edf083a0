// What the drawings share, on the screen and on paper.
import ./rules/shape { Point }

// The value of a polygon's or a polyline's `points`.
pub fn svg_points(points: [Point]) -> Text {
  points.map(point => "{point.x.to_fixed(2)},{point.y.to_fixed(2)}").join(" ")
}
