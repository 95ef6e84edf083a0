// Paints the sky and the hills behind the balloon.
import browser
import random
import vectors { vec2 }
import ../rules/shape { Point }
import ./pen { Pen, paint_glow, trace_line }

const dawn_air = ["#5f9bd8", "#a9cdea", "#fbe0c4", "#f9b98c"]
const dawn_hills = ["#c9a9b8", "#9f92b4", "#6f779f", "#47597f"]
const night_air = ["#060920", "#111742", "#2e2759", "#6b3d5e"]
const night_hills = ["#2d2550", "#201d43", "#161634", "#0c0e24"]

// Each is a place as a share of the sky's width and height, and a size.
const clouds = [
  (0.12, 0.2, 0.9), (0.55, 0.1, 0.6), (0.86, 0.36, 1.1), (0.3, 0.58, 0.7), (0.7, 0.68, 0.5),
]

const far_balloons = [
  (vec2(0.11, 0.56), 0.032, "#e2686b"),
  (vec2(0.2, 0.72), 0.017, "#eeb04f"),
  (vec2(0.88, 0.62), 0.024, "#58aeb0"),
  (vec2(0.79, 0.75), 0.012, "#a783c6"),
]

pub fn paint_dawn(pen: Pen, size: Point, seconds: F64) {
  paint_air(pen, size, dawn_air)
  paint_glow(pen, size.times(vec2(0.14, 0.84)), size.y * 0.5, "255 244 205", 0.9)
  for (x, y, bulk) in clouds {
    drifted = (x + 0.25 + seconds * bulk * 0.006).floor_mod(1.5) - 0.25
    paint_cloud(pen, size.times(vec2(drifted, y)), bulk * size.x * 0.04)
  }

  paint_far_balloons(pen, size, seconds)
  for nearness, color in dawn_hills { paint_ridge(pen, size, F64(nearness), color) }
}

pub fn paint_night(pen: Pen, size: Point, seconds: F64) {
  paint_air(pen, size, night_air)
  var scatter = random.new(7)
  for star in 0..140 {
    place = vec2(scatter.float(), scatter.float() * 0.8)
    twinkle = 0.75 + 0.25 * (seconds * 1.5 + F64(star)).sin()
    width = 0.8 + 1.2 * scatter.float()
    pen.fill_style = "rgb(255 250 235 / {twinkle * (1.0 - place.y)})"
    pen.fill_rect(place.x * size.x, place.y * size.y, width, width)
  }

  paint_far_balloons(pen, size, seconds)
  for nearness, color in night_hills { paint_ridge(pen, size, F64(nearness), color) }
}

fn paint_air(pen: Pen, size: Point, colors: [Str; 4]) {
  air = pen.create_linear_gradient(0, 0, 0, size.y)
  for i, color in colors { air.add_color_stop([0.0, 0.42, 0.72, 0.9][i], color) }
  pen.fill_style = air
  pen.fill_rect(0, 0, size.x, size.y)
}

fn paint_far_balloons(pen: Pen, size: Point, seconds: F64) {
  for i, (place, radius, color) in far_balloons {
    center = size.times(place + vec2(0.0, (seconds * 0.2 + F64(i) * 2.0).sin() * 0.012))
    paint_glow(pen, center, size.y * radius * 2.6, "255 200 130", 0.25)
    paint_far_balloon(pen, center, size.y * radius, color)
  }
}

fn paint_cloud(pen: Pen, center: Point, radius: F64) {
  pen.save()
  pen.translate(center.x, center.y)
  pen.scale(radius * 2.2, radius * 0.8)
  for puff in [vec2(-0.9, 0.25), vec2(-0.25, -0.2), vec2(0.3, 0.1), vec2(1.0, 0.35)] {
    paint_glow(pen, puff, 1.0, "255 250 245", 0.55)
  }

  pen.restore()
}

fn paint_far_balloon(pen: Pen, center: Point, radius: F64, color: Str) {
  pen.save()
  pen.translate(center.x, center.y)
  pen.scale(radius, radius)

  // Each narrower outline covers the middle of the last, which leaves stripes.
  for i, width in [1.0, 0.68, 0.26] {
    pen.fill_style = if i == 1 { "#fbe9d4" } else { color }
    pen.begin_path()
    pen.move_to(-0.2 * width, 1.3)
    pen.bezier_curve_to(-1.3 * width, 0.1, -1.2 * width, -1, 0, -1)
    pen.bezier_curve_to(1.2 * width, -1, 1.3 * width, 0.1, 0.2 * width, 1.3)
    pen.fill()
  }

  pen.fill_style = "#7c6468"
  pen.fill_rect(-0.12, 1.48, 0.24, 0.2)
  pen.restore()
}

fn paint_ridge(pen: Pen, size: Point, nearness: F64, color: Str) {
  var ridge = List.filled_by(81, step => {
    x = size.x * F64(step) / 80.0
    phase = x / size.y * (5.0 - nearness * 0.7) + nearness * 2.3
    roll = phase.sin() + 0.5 * (phase * 2.3 + 1.0).sin() + 0.15 * (phase * 5.9).sin()
    vec2(x, size.y * (0.85 + 0.04 * nearness + 0.016 * roll))
  })

  ridge.extend([size, vec2(0.0, size.y)])
  pen.fill_style = color
  trace_line(pen, ridge)
  pen.fill()
}
