// Puts whole pictures together.
import browser
import vectors { vec2 }
import ../rules/balloon { Balloon }
import ./basket { paint_basket }
import ./mat { paint_labels, paint_mat }
import ./panels { Light, paint_panels }
import ./pen { Pen, faded, paint_glow }
import ./pose { Figure, ease }
import ./scene { Scene }
import ./sky { paint_dawn, paint_night }

pub fn paint_scene(pen: Pen, scene: Scene, figure: Figure, balloon: Balloon) {
  flatness = scene.flatness
  if flatness < 1.0 { paint_sky(pen, scene) }
  faded(pen, ease(0.15, 0.8, flatness), () => paint_mat(pen, scene.size))
  light = Light { flatness, darkness: scene.darkness, flame: scene.flame() }
  paint_balloon(pen, figure, balloon, light)
  faded(pen, ease(0.9, 1.0, flatness), () => paint_labels(pen, figure, balloon.envelope))
}

// The ropes and the flame go up into the mouth, so they're painted between the two sides.
fn paint_balloon(pen: Pen, figure: Figure, balloon: Balloon, light: Light) {
  paint_panels(pen, figure, balloon, light, :inside)
  faded(pen, 1.0 - ease(0.0, 0.12, light.flatness), () => {
    paint_basket(pen, figure, balloon.envelope, light.darkness * light.flame)
  })

  paint_panels(pen, figure, balloon, light, :outside)
}

fn paint_sky(pen: Pen, scene: Scene) {
  if scene.darkness < 1.0 { paint_dawn(pen, scene.size, scene.seconds) }
  faded(pen, scene.darkness, () => {
    paint_night(pen, scene.size, scene.seconds)
    paint_glow(pen, scene.size / 2.0, scene.size.y * 0.6, "255 150 70", 0.42 * scene.flame())
  })
}

// Paints just the balloon, at the canvas's own size. That needn't be on the screen.
pub fn paint_portrait(canvas: HTMLCanvasElement, balloon: Balloon) {
  pen = canvas.get_context("2d") else return
  size = vec2(F64(canvas.width), F64(canvas.height))
  figure = Scene { size }.figure(balloon)
  pen.clear_rect(0, 0, size.x, size.y)
  paint_balloon(pen, figure, balloon, Light {})
}
