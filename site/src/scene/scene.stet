// Puts the whole picture together.
import browser
import vectors { vec2 }
import ../rules/balloon { Balloon }
import ../rules/shape { Point }
import ./basket { paint_basket }
import ./panels { Light, paint_panels }
import ./pen { Pen }
import ./pose { Pose }
import ./sky { paint_sky }

// All that a picture depends on, apart from the balloon. `turn` is how far the viewer has gone
// round from the message, in whole turns.
pub data Scene { size: Point = vec2(1.0, 1.0), seconds: F64 = 0.0, turn: F64 = 0.0 }

pub fn Scene.pose(self, balloon: Balloon) -> Pose {
  message_middle = 0.5 / F64(balloon.lettering.copies())
  bob = 0.008 * (@seconds * 0.7).sin()
  Pose {
    front: (message_middle + @turn).floor_mod(1.0),
    center: @size.times(vec2(0.5, 0.43 + bob)),
    size: @size.times(vec2(0.86, 0.7)),
  }
}

pub fn Scene.paint(self, pen: Pen, balloon: Balloon) {
  figure = @pose(balloon).figure(balloon.envelope)
  paint_sky(pen, @size, @seconds)
  paint_basket(pen, figure, balloon.envelope)
  paint_panels(pen, figure, balloon, Light {})
}

// Paints just the balloon, at the canvas's own size. That needn't be on the screen.
pub fn paint_portrait(canvas: HTMLCanvasElement, balloon: Balloon) {
  pen = canvas.get_context("2d") else return
  size = vec2(F64(canvas.width), F64(canvas.height))
  figure = Scene { size }.pose(balloon).figure(balloon.envelope)
  pen.clear_rect(0, 0, size.x, size.y)
  paint_basket(pen, figure, balloon.envelope)
  paint_panels(pen, figure, balloon, Light {})
}
