// A still picture of a balloon, with nothing behind it.
import browser
import ../rules/balloon { Balloon }
import ../scene/picture { paint_portrait }

// `pixels` is how many the canvas has across. It's shown as wide as its parent.
pub view Portrait(balloon: Balloon, pixels: Int) {
  var mounted: HTMLCanvasElement? = none

  task paint {
    restart on balloon, @mounted is none

    canvas = @mounted else return
    paint_portrait(canvas, balloon)
  }

  <canvas
    width={pixels}
    height={pixels * 8 / 7}
    aria-hidden="true"
    style.width="100%"
    on.mount={@mounted = element}
  ></canvas>
}
