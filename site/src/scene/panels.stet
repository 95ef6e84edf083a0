// Paints the panels of a balloon.
import browser
import vectors { Vec3, vec3 }
import ../rules/balloon { Balloon }
import ../rules/grid { Panel }
import ../rules/tissue { Tissue }
import ./mat { is_lost_on_mat }
import ./pen { Pen, faded }
import ./pose { Face, Figure, Rung, ease }

type Rgb = Vec3<F64>

const toward_sun = vec3(-0.52, 0.25, 0.82)
const in_sun = vec3(1.06, 1.04, 1.0)
const in_firelight = vec3(1.1, 0.94, 0.76)
const in_shade = vec3(0.56, 0.55, 0.68)

const tissue_colors: List<Rgb> = Tissue.all.map(tissue => {
  color = tissue.color()
  vec3(F64(color.red()), F64(color.green()), F64(color.blue()))
})

// The light fades as the balloon is laid flat, to leave each tissue its own color.
pub data Light { flatness: F64 = 0.0, darkness: F64 = 0.0, flame: F64 = 1.0 }

pub type Side = inside | outside

pub fn paint_panels(pen: Pen, figure: Figure, balloon: Balloon, light: Light, side: Side) {
  faces = figure.pieces else figure.faces
  pen.line_join = :round
  if side == :outside {
    faded(pen, ease(0.8, 1.0, light.flatness), () => paint_rims(pen, faces, balloon, figure.scale))
  }

  pen.line_width = min(0.8, figure.scale * balloon.envelope.radius() / 200.0)

  // On the mat, a dark edge wouldn't show.
  pen.stroke_style = if light.flatness > 0.8 {
    "rgb(255 255 255 / 0.3)"
  } else {
    "rgb(45 25 45 / 0.4)"
  }

  for face in faces {
    if face.is_outside != (side == :outside) { continue }
    color = tissue_colors[Int(balloon.tissue_of(face.panel))]
    (low, high) = (face.rungs[0], face.rungs[face.rungs.size - 1])
    shading = pen.create_linear_gradient(low.left.x, low.left.y, high.left.x, high.left.y)
    shading.add_color_stop(0, css_color(light.falling_on(color, low)))
    shading.add_color_stop(1, css_color(light.falling_on(color, high)))
    pen.fill_style = shading
    trace_face(pen, face)
    pen.fill()
    pen.stroke()
  }
}

// A pale rim makes a dark piece stand out on the mat. It's painted first, so it hides no tissue,
// and it's greenish, so that it isn't taken for one.
fn paint_rims(pen: Pen, faces: [Face], balloon: Balloon, scale: F64) {
  pen.stroke_style = "#b5d8cb"
  pen.line_width = min(2.4, scale * balloon.envelope.radius() / 50.0)
  for face in faces {
    if not is_lost_on_mat[Int(balloon.tissue_of(face.panel))] { continue }
    trace_face(pen, face)
    pen.stroke()
  }
}

pub fn outline_panel(pen: Pen, figure: Figure, panel: Panel) {
  face = figure.faces.last_where(face => face.is_outside and face.panel == panel) else return
  trace_face(pen, face)
  for (color, width) in [("#1c1420", 4.0), ("white", 2.0)] {
    pen.stroke_style = color
    pen.line_width = width
    pen.stroke()
  }
}

fn trace_face(pen: Pen, face: Face) {
  pen.begin_path()
  for rung in face.rungs { pen.line_to(rung.left.x, rung.left.y) }
  for rung in reverse face.rungs { pen.line_to(rung.right.x, rung.right.y) }
  pen.close_path()
}

fn Light.falling_on(self, color: Rgb, rung: Rung) -> Rgb {
  sunlit(color, rung).mix(firelit(color, rung, @flame), @darkness).mix(color, @flatness)
}

// The glow is brightest just above the flame, and where the viewer looks straight through the
// paper.
fn firelit(color: Rgb, rung: Rung, flame: F64) -> Rgb {
  distance = rung.rise - 0.25
  glow = flame * (1.0 - distance * distance) * (0.3 + 0.7 * rung.facing.z.abs())

  // Even a dark tissue shines with its own hue.
  backlit = color * (255.0 / color.max_abs_component()).sqrt()
  backlit.times(in_firelight) * (0.2 + glow)
}

fn sunlit(color: Rgb, rung: Rung) -> Rgb {
  // Tissue lets light through, so the shade comes on gently.
  sun = ((rung.facing.dot(toward_sun) + 0.35) / 1.35).clamp(0.0, 1.0)
  sheen = vec3(26.0, 22.0, 16.0) * sun.powi(8)
  color.times(in_shade.mix(in_sun, sun)) + sheen
}

fn css_color(color: Rgb) -> Text {
  channels = [color.x, color.y, color.z].map(channel => channel.round().to_int_clamped(0, 255))
  "rgb({channels[0]},{channels[1]},{channels[2]})"
}
