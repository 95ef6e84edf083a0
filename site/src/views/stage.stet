// The canvas that shows the balloon, and what a person can do to it there.
import browser
import ../scene/pen { pen_for, size_of }
import ../scene/scene { Scene }
import ../studio

const seconds_per_turn = 50.0

var scene = Scene {}

fn animate(canvas: HTMLCanvasElement) {
  var last_frame = await Window.next_frame()
  loop {
    now = await Window.next_frame()

    // A hidden tab gets no frames, so a long gap counts as a short one.
    seconds = min(now - last_frame, 250.0) / 1000.0
    last_frame = now
    @scene.seconds += seconds
    @scene.turn += seconds / seconds_per_turn
    @scene.size = size_of(canvas)
    if pen_for(canvas) is some(pen) { @scene.paint(pen, studio.balloon) }
  }
}

pub view Stage() {
  <canvas
    id="stage"
    role="img"
    aria-label="Your balloon"
    on.mount={await animate(element)}
  ></canvas>
}
