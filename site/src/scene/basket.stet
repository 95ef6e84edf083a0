// Paints the basket and its ropes.
import browser
import vectors { vec2 }
import ../rules/envelope { Envelope }
import ./pen { Pen, paint_glow, trace_line }
import ./pose { Figure, full_tilt }

// Here, lengths are in hundredths of the balloon's height, from the middle of its mouth.
const burner = 6.4
const rim = 12.5
const floor = 19.0

// `flame` is how high the burner is turned up, from 0 to 1.
pub fn paint_basket(pen: Pen, figure: Figure, envelope: Envelope, flame: F64) {
  unit = envelope.crown().y / 100.0
  pen.save()
  pen.translate(figure.mouth.x, figure.mouth.y)
  pen.scale(unit * figure.scale, unit * figure.scale)
  paint_ropes(pen, envelope.mouth().x / unit)
  paint_wicker(pen)
  if flame > 0.0 { paint_flame(pen, flame) }
  pen.restore()
}

fn paint_ropes(pen: Pen, mouth_radius: F64) {
  pen.stroke_style = "#4a3327"
  pen.line_width = 0.25
  for side in [-0.92, -0.36, 0.36, 0.92] {
    // Seen from below, the mouth's near edge is an arch.
    knot = vec2(side, -(1.0 - side * side).sqrt() * full_tilt.sin()) * mouth_radius
    trace_line(pen, [knot, vec2(side * 2.6, 8.0), vec2(side * 4.4, rim)])
    pen.stroke()
  }

  pen.fill_style = "#55525c"
  pen.fill_rect(-2.7, 7.6, 5.4, 0.7)
  pen.fill_rect(-1.1, burner, 2.2, 1.5)
}

fn paint_wicker(pen: Pen) {
  wicker = pen.create_linear_gradient(-4.5, 0, 4.5, 0)
  wicker.add_color_stop(0, "#d09a55")
  wicker.add_color_stop(1, "#80502a")
  pen.fill_style = wicker
  trace_line(pen, [vec2(-4.5, rim), vec2(4.5, rim), vec2(3.8, floor), vec2(-3.8, floor)])
  pen.fill()

  pen.stroke_style = "rgb(70 38 14 / 0.45)"
  pen.line_width = 0.4
  pen.set_line_dash([0.8, 0.8])
  for course in 1..8 {
    (reach, y) = (4.5 - 0.09 * F64(course), rim + 0.85 * F64(course))
    pen.line_dash_offset = 0.7 * F64(course)
    trace_line(pen, [vec2(-reach, y), vec2(reach, y)])
    pen.stroke()
  }

  pen.fill_style = "#5d3420"
  pen.begin_path()
  pen.round_rect(-4.9, rim - 0.5, 9.8, 1.2, 0.6)
  pen.fill()
}

fn paint_flame(pen: Pen, flame: F64) {
  paint_glow(pen, vec2(0.0, burner - 3.0), 13.0, "255 180 80", 0.7 * flame)
  for (color, size) in [("#ff9a2e", flame), ("#fff3c4", 0.62 * flame)] {
    pen.fill_style = color
    pen.begin_path()
    pen.move_to(0, burner)
    pen.quadratic_curve_to(-3.6 * size, burner - 3.0 * size, 0, burner - 13.0 * size)
    pen.quadratic_curve_to(3.6 * size, burner - 3.0 * size, 0, burner)
    pen.fill()
  }
}
