// A drawing of the balloon's outline, with handles to pull it by.
import vectors { vec2 }
import ../rules/envelope { Envelope, steps_per_row }
import ../rules/shape { Handle, Point }
import ../studio
import ../svg { svg_points }

const width = 340.0
const height = 220.0
const balloon_height = 190.0
const mouth = vec2(width / 2.0, 204.0)

fn to_drawing(point: Point) -> Point { mouth + vec2(point.x, -point.y) * balloon_height }

fn under_pointer(event: PointerEvent) -> Point {
  offset = (vec2(event.x, event.y) * (width / event.width) - mouth) / balloon_height
  vec2(offset.x, -offset.y)
}

// `side` is 1 for the right of the outline, -1 for the left, and between for a seam in front.
fn seam_points(envelope: Envelope, side: F64) -> List<Point> {
  envelope.seam.map(point => to_drawing(vec2(point.x * side, point.y) / envelope.crown().y))
}

pub view Outline() {
  var held: Handle? = none
  live envelope = studio.balloon.envelope
  live left = seam_points(@envelope, -1.0)
  live right = seam_points(@envelope, 1.0)

  fn follow(event: PointerEvent) {
    handle = @held else return
    studio.adjust(design => design.shape.pull(handle, under_pointer(event)))
  }

  fn let_go() {
    @held = none
    studio.settle()
  }

  <svg
    id="outline"
    viewBox="0 0 {width} {height}"
    role="img"
    aria-label="The balloon's outline"
    on.pointermove={follow(event)}
    on.pointerup={let_go()}
    on.pointercancel={let_go()}
  >
    <polygon class="skin" points={svg_points(@right + @left.reversed())}/>
    for seam in 1..(@envelope.segments + 1) / 2 {
      side = (2.0 * @envelope.half_angle() * F64(seam)).cos()
      <polyline class="seam" points={svg_points(seam_points(@envelope, side))}/>
    }
    for row in 1..@envelope.rows {
      step = row * steps_per_row
      <polyline class="seam" points={svg_points([@left[step], @right[step]])}/>
    }
    for handle in Handle.all {
      at = to_drawing(studio.design.shape.position_of(handle))
      <circle
        class="handle"
        cx={at.x}
        cy={at.y}
        r="6"
        on.pointerdown={if event.button == 0 { @held = handle }}
        on.pointermove={}
      />
    }
    <text x="12" y={height - 12.0}>"Pull the pins"</text>
  </svg>
}
